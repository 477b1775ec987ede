// What the claims mean by a window's sum. Its arithmetic is exact, and none of it is built.
//
// A line has what each cell adds to a window, along one channel or along one time.

import ./tile { Window, full_scale }

// A flagged cell adds what it takes off the limit, and its score plays no part.
pub spec fn worth(score: Int, is_in_run: Bool, is_flagged: Bool, threshold: Int) -> Int {
  if is_flagged { threshold / 2 } else if is_in_run { threshold } else { score }
}

// The sum of the cells before `end`. Any that are past the line's end add nothing.
pub spec fn sum_to(line: [Int], end: Int) -> Int {
  if end <= 0 { 0 } else { sum_to(line, end - 1) + (line.get(end - 1) else 0) }
}

pub spec fn sum_of(line: [Int], start: Int, length: Int) -> Int {
  sum_to(line, start + length) - sum_to(line, start)
}

pub spec fn is_over(line: [Int], start: Int, window: Window) -> Bool {
  sum_of(line, start, window.length) > window.length * window.threshold
}

pub spec fn are_scores(line: [Int]) -> Bool {
  every value in line { -full_scale <= value <= full_scale + 1 }
}

pub proof fn sum_is_bounded(line: [Int], start: Int, length: Int) {
  require are_scores(line), length >= 0
  claim -full_scale * length <= sum_of(line, start, length) <= (full_scale + 1) * length

  if length > 0 { sum_is_bounded(line, start, length - 1) }
}

// Any four cells in a row add up to something that fits in 16 bits.
pub spec fn fours_fit(line: [Int]) -> Bool {
  every start in 0..line.size { sum_of(line, start, 4) <= 32_767 }
}

// How far each cell is over a floor, if it is.
pub spec fn heights(line: [Int], floor: Int) -> List<Int> {
  line.map(value => max(value - floor, 0))
}

// Each octet, or 8 cells in a row, has a bound, in units of 64, on how far its cells are over the
// floor. The bounds are small enough for 17 of them to fit in 16 bits.
pub spec fn are_bounds(octets: [Int], line: [Int], floor: Int) -> Bool {
  line.size == 8 * octets.size and every at, bound in octets {
    0 <= bound <= 3800 and sum_of(heights(line, floor), 8 * at, 8) <= 64 * bound
  }
}

// A window adds up to no more than the octets that it touches allow.
pub proof fn octets_bound_a_window(
  octets: [Int],
  line: [Int],
  floor: Int,
  start: Int,
  length: Int,
  first: Int,
  count: Int,
) {
  require are_bounds(octets, line, floor), 0 <= start <= start + length <= line.size
  require 8 * first <= start, start + length <= 8 * (first + count)
  claim sum_of(line, start, length) - length * floor <= 64 * sum_of(octets, first, count)

  over = heights(line, floor)
  prove every size in 0..length + 1 {
    sum_of(line, start, size) - size * floor <= sum_of(over, start, size)
  }

  prove every size in 0..count + 1 {
    sum_of(over, 8 * first, 8 * size) <= 64 * sum_of(octets, first, size)
  }

  sum_is_at_least_0(over, 8 * first, start - 8 * first)
}

pub proof fn eight_cells(line: [Int], start: Int) {
  claim sum_of(line, start, 8) == sum_of_8(at => line.get(start + at) else 0)
}

pub spec fn sum_of_8(term: fn(Int) -> Int) -> Int {
  term(0) + term(1) + term(2) + term(3) + term(4) + term(5) + term(6) + term(7)
}

pub proof fn sum_is_at_least_0(line: [Int], start: Int, length: Int) {
  require length >= 0, every value in line { value >= 0 }
  claim sum_of(line, start, length) >= 0

  if length > 0 { sum_is_at_least_0(line, start, length - 1) }
}

pub proof fn sum_is_at_most(line: [Int], start: Int, length: Int, most: Int) {
  require length >= 0, most >= 0, every value in line { value <= most }
  claim sum_of(line, start, length) <= length * most

  if length > 0 { sum_is_at_most(line, start, length - 1, most) }
}
