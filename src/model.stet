// What the claims mean by a window's sum. Its arithmetic is exact, and none of it is built.
//
// A line has what each cell adds to a window, along one channel or along one time.

import ./tile { Window, full_scale }

// A flagged cell adds what it takes off the limit, and its score plays no part.
pub spec fn worth(score: Int, is_in_run: Bool, is_flagged: Bool, threshold: Int) -> Int {
  if is_flagged { threshold / 2 } else if is_in_run { threshold } else { score }
}

// The sum of the cells before `end`. Any that are past the line's end add nothing.
pub spec fn sum_to(line: [Int], end: Int) -> Int {
  if end <= 0 { 0 } else { sum_to(line, end - 1) + (line.get(end - 1) else 0) }
}

pub spec fn sum_of(line: [Int], start: Int, length: Int) -> Int {
  sum_to(line, start + length) - sum_to(line, start)
}

pub spec fn is_over(line: [Int], start: Int, window: Window) -> Bool {
  sum_of(line, start, window.length) > window.length * window.threshold
}

pub spec fn are_scores(line: [Int]) -> Bool {
  every value in line { -full_scale <= value <= full_scale + 1 }
}

pub proof fn sum_is_bounded(line: [Int], start: Int, length: Int) {
  require are_scores(line), length >= 0
  claim -full_scale * length <= sum_of(line, start, length) <= (full_scale + 1) * length

  if length > 0 { sum_is_bounded(line, start, length - 1) }
}

// Any four cells in a row add up to something that fits in 16 bits.
pub spec fn fours_fit(line: [Int]) -> Bool {
  every start in 0..line.size { sum_of(line, start, 4) <= 32_767 }
}
