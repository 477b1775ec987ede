// Takes 32 medians side by side, with networks of comparisons.

import masks
import ./lanes { Half, Lanes, greater, lesser, missing }
import ./networks { Comparison }
import ./strips { has_lane, width }

// Returns space for `count` values in each lane, with some rows to spare.
pub fn scratch(count: Size) -> List<Lanes> {
  claim result.size == padded(count)

  List.filled(padded(count), [missing; width])
}

// Returns the size of the network that takes this many values. It's always even.
pub fn padded(count: Size) -> Size {
  claim result >= max(count, 2)

  if count <= 2 { return 2 }
  count.round_up(if count <= 32 { 8 } else if count <= 64 { 4 } else { 2 })
}

// Returns each lane's median over the first `count` rows, or NaN for a lane with no values. The
// rows are scratch space, and are left in no useful state.
pub simd fn of_rows(edit rows: [Lanes], count: Size) -> Lanes {
  proved require padded(count) <= rows.size

  edit used = rows[..padded(count)]
  used[count..].fill([missing; width])

  // Missing values go to the bottom and the top in turn, which keeps the median in the middle.
  var filler = [-F32.infinity(); width]
  for edit row in used {
    for k in 0..width {
      is_present = row[k].is_finite()
      row[k] = if is_present { row[k] } else { filler[k] }
      filler[k] = if is_present { filler[k] } else { -filler[k] }
    }
  }

  middle = middle_of(used)
  var medians = [missing; width]
  for k in 0..width {
    is_count_odd = filler[k] > 0.0
    medians[k] = if is_count_odd {
      middle.above[k]
    } else {
      0.5 * middle.below[k] + 0.5 * middle.above[k]
    }
  }

  medians
}

// The values that a median is to skip: a word for each row, with a bit for each lane. The empty
// lanes have nothing but gaps. Gaps in any other lane are scattered.
pub type Gaps {
  pub readonly words: [u32],
  pub readonly empty_lanes: u32,
  pub readonly are_scattered: Bool,
}

pub inline fn Gaps.of(words: [u32]) -> Gaps {
  var in_all = u32.max_value(), in_any: u32 = 0
  for word in words {
    in_all &= word
    in_any |= word
  }

  Gaps { words, empty_lanes: in_all, are_scattered: in_any != in_all }
}

// Visits the rows that have scattered gaps.
pub inline fn Gaps.each_scattered(self, visit: fn(Size, u32)) {
  if not @are_scattered { return }
  for step, word in @words {
    if word != @empty_lanes { visit(step, word) }
  }
}

// Like `of_rows`, for a caller who knows which values to skip, and that the others are finite. It
// leaves those as they are, and puts an infinity in each gap of a lane that isn't empty.
pub inline fn without(edit rows: [Lanes], gaps: Gaps) -> Lanes {
  proved require padded(gaps.words.size) <= rows.size

  middle_without(edit rows, gaps).median(gaps)
}

// The greatest of the lower half of each lane's values, and the least of the upper half.
pub data Middle { below: Lanes, above: Lanes }

// The same, with the lanes that have an odd count of values, whose median is `above`.
pub data Split { below: Lanes, above: Lanes, odd_lanes: u32 }

pub inline fn Split.median(self, gaps: Gaps) -> Lanes {
  var medians = [missing; width]
  for k in 0..width {
    found = if has_lane(@odd_lanes, k) { @above[k] } else { 0.5 * @below[k] + 0.5 * @above[k] }
    medians[k] = if has_lane(gaps.empty_lanes, k) { missing } else { found }
  }

  medians
}

pub simd fn middle_without(edit rows: [Lanes], gaps: Gaps) -> Split {
  proved require padded(gaps.words.size) <= rows.size

  edit used = rows[..padded(gaps.words.size)]
  var odd_lanes: u32 = 0
  for edit row in used[gaps.words.size..] {
    row = [if odd_lanes == 0 { -F32.infinity() } else { F32.infinity() }; width]
    odd_lanes = ~odd_lanes
  }

  gaps.each_scattered((step, word) => {
    for k in 0..width {
      filler = if has_lane(odd_lanes, k) { F32.infinity() } else { -F32.infinity() }
      used[step][k] = if has_lane(word, k) { filler } else { used[step][k] }
    }

    odd_lanes ^= word
  })

  middle = middle_of(used)
  Split { below: middle.below, above: middle.above, odd_lanes }
}

// The number of rows is one that `padded` returns. A lane with a NaN gets no useful answer.
pub simd fn middle_of(rows: [Lanes]) -> Middle {
  middle = match rows.size {
    2 => by_network<2>(rows, networks.for_2)
    8 => by_network<8>(rows, networks.for_8)
    16 => by_network<16>(rows, networks.for_16)
    24 => by_network<24>(rows, networks.for_24)
    32 => by_network<32>(rows, networks.for_32)
    36 => by_network<36>(rows, networks.for_36)
    40 => by_network<40>(rows, networks.for_40)
    44 => by_network<44>(rows, networks.for_44)
    48 => by_network<48>(rows, networks.for_48)
    52 => by_network<52>(rows, networks.for_52)
    56 => by_network<56>(rows, networks.for_56)
    60 => by_network<60>(rows, networks.for_60)
    64 => by_network<64>(rows, networks.for_64)
    else => return by_sorting(rows)
  }

  is_split = masks.bitmask_x32(k => middle.below[k] > middle.above[k]) == 0
  if is_split { middle } else { by_sorting(rows) }
}

// The answer is right unless `below` is over `above`, which shows that the halves overlap.
inline fn by_network<n>(rows: [Lanes], network: [Comparison]) -> Middle {
  require rows.size == n

  var middle = Middle { below: [missing; width], above: [missing; width] }
  for side in 0..2 {
    var held = [[missing; 16]; n], below = [-F32.infinity(); 16], above = [F32.infinity(); 16]

    // Every index has to be a constant, and the compiler unrolls at most 64 passes of a loop.
    for at in min(0, network.size)..min(64, network.size) {
      compare(rows, side, network[at], edit held, edit below, edit above)
    }

    for at in min(64, network.size)..min(128, network.size) {
      compare(rows, side, network[at], edit held, edit below, edit above)
    }

    for at in min(128, network.size)..min(192, network.size) {
      compare(rows, side, network[at], edit held, edit below, edit above)
    }

    for at in min(192, network.size)..min(256, network.size) {
      compare(rows, side, network[at], edit held, edit below, edit above)
    }

    for at in min(256, network.size)..min(320, network.size) {
      compare(rows, side, network[at], edit held, edit below, edit above)
    }

    for k in 0..16 { middle.below[16 * side + k] = below[k] }
    for k in 0..16 { middle.above[16 * side + k] = above[k] }
  }

  middle
}

inline fn compare<n>(
  rows: [Lanes],
  side: Int,
  pair: Comparison,
  edit held: [Half; n],
  edit below: Half,
  edit above: Half,
) {
  require rows.size == n, 0 <= side < 2

  (low, high) = (Int(pair.low), Int(pair.high))
  for k in 0..16 {
    a = if pair.starts_low { rows[low][16 * side + k] } else { held[low][k] }
    b = if pair.starts_high { rows[high][16 * side + k] } else { held[high][k] }
    held[low][k] = lesser(a, b)
    held[high][k] = greater(a, b)
  }

  if pair.ends_low { finish(held[low], low < n / 2, edit below, edit above) }
  if pair.ends_high { finish(held[high], high < n / 2, edit below, edit above) }
}

inline fn finish(values: Half, is_lower: Bool, edit below: Half, edit above: Half) {
  if is_lower {
    for k in 0..16 { below[k] = greater(below[k], values[k]) }
  } else {
    for k in 0..16 { above[k] = lesser(above[k], values[k]) }
  }
}

simd fn by_sorting(unsorted: [Lanes]) -> Middle {
  var rows = copy unsorted
  half = rows.size / 2
  for part in 0..2 {
    edit values = rows.chunk(part, half)
    each_pair(half, (low, high) => order(edit values, low, high))
  }

  // With one sorted half laid backward along the other, the lesser of each pair are the lower half
  // of all the values, and the greater are the upper half.
  var below = [-F32.infinity(); width], above = [F32.infinity(); width]
  for at in 0..half {
    a = rows[at]
    b = rows[2 * half - 1 - at]
    for k in 0..width {
      below[k] = greater(below[k], lesser(a[k], b[k]))
      above[k] = lesser(above[k], greater(a[k], b[k]))
    }
  }

  Middle { below, above }
}

// Visits the pairs that Batcher's merge exchange puts in order, which sorts a list of any size.
// This is Knuth's algorithm 5.2.2M, with his letters.
pub inline fn each_pair(size: Size, visit: fn(Int, Int)) {
  if size < 2 { return }
  t = u64(size - 1).bit_width()
  for low_bit in reverse 0..t {
    p = 1 << low_bit
    each_pair_apart(size, p, p, 0, visit)
    for q_bit in reverse low_bit + 1..t { each_pair_apart(size, (1 << q_bit) - p, p, p, visit) }
  }
}

// Visits i and i + d, wherever i & p is r.
inline fn each_pair_apart(size: Size, d: Size, p: Size, r: Size, visit: fn(Int, Int)) {
  require p > 0

  for run in r..size - d by 2 * p {
    for i in run..min(run + p, size - d) { visit(i, i + d) }
  }
}

inline fn order(edit rows: [Lanes], low: Int, high: Int) {
  require 0 <= low < high < rows.size

  a = rows[low]
  b = rows[high]
  for k in 0..width { rows[low][k] = lesser(a[k], b[k]) }
  for k in 0..width { rows[high][k] = greater(a[k], b[k]) }
}
