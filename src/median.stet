// Takes 32 medians side by side, with a sorting network, so that no branch depends on the data.

import ./strips { width }

// A value for each lane. One that isn't finite stands for a missing value.
pub type Lanes = [F32; width]

pub const missing = F32.nan()

// Returns space for `count` values in each lane, with some rows to spare.
pub fn scratch(count: Size) -> List<Lanes> { List.filled(2 * half_size(count), [missing; width]) }

// The values are sorted in two halves. Halves of 32 are over twice as fast as other sizes, so
// somewhat smaller ones are padded to that.
fn half_size(count: Size) -> Size {
  if 40 < count <= 64 { 32 } else { count.ceil_div(2) }
}

// Returns each lane's median over the first `count` rows, or NaN for a lane with no values. The
// rows are scratch space, and are left in no useful state.
pub simd fn of_rows(edit rows: [Lanes], count: Size) -> Lanes {
  half = half_size(count)
  rows[count..2 * half].fill([missing; width])

  // Missing values go to the bottom and the top in turn, which keeps the median in the middle.
  var filler = [-F32.infinity(); width]
  for edit row in rows[..2 * half] {
    for k in 0..width {
      is_present = row[k].is_finite()
      row[k] = if is_present { row[k] } else { filler[k] }
      filler[k] = if is_present { filler[k] } else { -filler[k] }
    }
  }

  for part in 0..2 {
    edit values = rows.chunk(part, half)
    if half == 32 {
      sort_32(edit values)
    } else {
      each_pair(half, (low, high) => order(edit values, low, high))
    }
  }

  // With one sorted half laid backward along the other, the lesser of each pair are the lower half
  // of all the values, and the greater are the upper half.
  var below = [-F32.infinity(); width], above = [F32.infinity(); width]
  for at in 0..half {
    a = rows[at]
    b = rows[2 * half - 1 - at]
    for k in 0..width {
      below[k] = greater(below[k], lesser(a[k], b[k]))
      above[k] = lesser(above[k], greater(a[k], b[k]))
    }
  }

  var medians = [missing; width]
  for k in 0..width {
    is_count_odd = filler[k] > 0.0
    medians[k] = if is_count_odd { above[k] } else { 0.5 * below[k] + 0.5 * above[k] }
  }

  medians
}

// Visits the pairs that Batcher's merge exchange puts in order, which sorts a list of any size.
// This is Knuth's algorithm 5.2.2M, with his letters.
inline fn each_pair(size: Size, visit: fn(Int, Int)) {
  if size < 2 { return }
  t = u64(size - 1).bit_width()
  for low_bit in reverse 0..t {
    p = 1 << low_bit
    each_pair_apart(size, p, p, 0, visit)
    for q_bit in reverse low_bit + 1..t { each_pair_apart(size, (1 << q_bit) - p, p, p, visit) }
  }
}

// Visits i and i + d, wherever i & p is r.
inline fn each_pair_apart(size: Size, d: Size, p: Size, r: Size, visit: fn(Int, Int)) {
  require p > 0

  for run in r..size - d by 2 * p {
    for i in run..min(run + p, size - d) { visit(i, i + d) }
  }
}

inline fn order(edit rows: [Lanes], low: Int, high: Int) {
  require 0 <= low < high < rows.size

  a = rows[low]
  b = rows[high]
  for k in 0..width { rows[low][k] = lesser(a[k], b[k]) }
  for k in 0..width { rows[high][k] = greater(a[k], b[k]) }
}

fn pairs_for(size: Size) -> List<(Int, Int)> {
  var pairs = List<(Int, Int)>()
  each_pair(size, (low, high) => pairs.push((low, high)))
  pairs
}

const pairs_for_32 = pairs_for(32)

// Sorts 16 lanes at a time, in registers. That needs every index to be a constant, and the compiler
// unrolls at most 64 passes of a loop, so there are three loops.
inline fn sort_32(edit rows: [Lanes]) {
  require rows.size == 32

  for side in 0..2 {
    var held = [[F32(0); 16]; 32]
    for at in 0..32 {
      for k in 0..16 { held[at][k] = rows[at][16 * side + k] }
    }

    for at in 0..64 {
      order_held(edit held, pairs_for_32[at].0, pairs_for_32[at].1)
    }

    for at in 64..128 {
      order_held(edit held, pairs_for_32[at].0, pairs_for_32[at].1)
    }

    for at in 128..pairs_for_32.size {
      order_held(edit held, pairs_for_32[at].0, pairs_for_32[at].1)
    }

    for at in 0..32 {
      for k in 0..16 { rows[at][16 * side + k] = held[at][k] }
    }
  }
}

inline fn order_held(edit held: [[F32; 16]; 32], low: Int, high: Int) {
  for k in 0..16 {
    a = held[low][k]
    b = held[high][k]
    held[low][k] = lesser(a, b)
    held[high][k] = greater(a, b)
  }
}

// Each of these is one instruction, which a min or max that looks out for NaN isn't.
inline fn lesser(a: F32, b: F32) -> F32 {
  if a < b { a } else { b }
}

inline fn greater(a: F32, b: F32) -> F32 {
  if a > b { a } else { b }
}
