// Takes 32 medians side by side, with a sorting network, so that no branch depends on the data.

import ./strips { width }

// A value for each lane. One that isn't finite stands for a missing value.
pub type Lanes = [F32; width]

pub const missing = F32.nan()

// Returns space for `count` values in each lane. It may have a row to spare.
pub fn scratch(count: Size) -> List<Lanes> { List.filled(count.round_up(2), [missing; width]) }

// Returns each lane's median over the first `count` rows, or NaN for a lane with no values. The
// rows are scratch space, and are left in no useful state.
pub simd fn of_rows(edit rows: [Lanes], count: Size) -> Lanes {
  half = count.ceil_div(2)
  if count < 2 * half { rows[count] = [missing; width] }

  // Missing values go to the bottom and the top in turn, which keeps the median in the middle.
  var filler = [-F32.infinity(); width]
  for edit row in rows[..2 * half] {
    for k in 0..width {
      is_present = row[k].is_finite()
      row[k] = if is_present { row[k] } else { filler[k] }
      filler[k] = if is_present { filler[k] } else { -filler[k] }
    }
  }

  sort_both(edit rows[..half], edit rows[half..2 * half])

  // With one sorted half laid backward along the other, the lesser of each pair are the lower half
  // of all the values, and the greater are the upper half.
  var below = [-F32.infinity(); width], above = [F32.infinity(); width]
  for at in 0..half {
    a = rows[at]
    b = rows[2 * half - 1 - at]
    for k in 0..width {
      below[k] = greater(below[k], lesser(a[k], b[k]))
      above[k] = lesser(above[k], greater(a[k], b[k]))
    }
  }

  var medians = [missing; width]
  for k in 0..width {
    is_count_odd = filler[k] > 0.0
    medians[k] = if is_count_odd { above[k] } else { 0.5 * below[k] + 0.5 * above[k] }
  }

  medians
}

// Sorts each lane of both lists by Batcher's merge exchange (Knuth's algorithm 5.2.2M, with his
// letters), which works for any size.
inline fn sort_both(edit first: [Lanes], edit second: [Lanes]) {
  require first.size == second.size

  if first.size < 2 { return }
  top = 1 << (u64(first.size - 1).bit_width() - 1)
  var p = top
  while p > 0 {
    var q = top, r = 0, d = p
    loop {
      var i = r
      while i + d < first.size {
        order(edit first, i, i + d)
        order(edit second, i, i + d)
        i += 1
        i += (i & p) ^ r  // This skips to the next i for which i & p is r.
      }

      if q == p { break }
      (d, q, r) = (q - p, q / 2, p)
    }

    p /= 2
  }
}

inline fn order(edit rows: [Lanes], low: Int, high: Int) {
  require 0 <= low < high < rows.size

  a = rows[low]
  b = rows[high]
  for k in 0..width { rows[low][k] = lesser(a[k], b[k]) }
  for k in 0..width { rows[high][k] = greater(a[k], b[k]) }
}

// Each of these is one instruction, which a min or max that looks out for NaN isn't.
inline fn lesser(a: F32, b: F32) -> F32 {
  if a < b { a } else { b }
}

inline fn greater(a: F32, b: F32) -> F32 {
  if a > b { a } else { b }
}
