// Running medians of 63 values, in which neighboring windows share nearly all of their sorting.
//
// The 32 windows of a strip have 32 values in common, and those are sorted once. Each half of the
// windows then has 16 more in common. Merging them in rules out the 16 least and the 16 greatest,
// which are too far from the middle. That's repeated for quarters, eighths and so on, until each
// window has one value left. It takes 48 operations a median, where a network takes 594.

import masks
import ./lanes { Half, greater, lesser }
import ./median
import ./strips { width }

pub const reach = 31

// Each lane has the values that one strip's windows cover. Window i starts at value i.
pub const span = width + 2 * reach
pub type Inputs = [Half; span]
pub type Outputs = [Half; width]

// Each window's two middle values, which are the same one if it has an odd count.
pub data Middles {
  below: Outputs = [[0.0; 16]; width],
  above: Outputs = [[0.0; 16]; width],
  counts_are_odd: [u16; width] = [0; width],
}

// Returns the median of a window, once its middle values have been passed through `adjust`.
pub inline fn Middles.median(self, window: Int, adjust: fn(F32, Int) -> F32) -> Half {
  require 0 <= window < width

  is_odd = @counts_are_odd[window]
  var medians = [F32(0); 16]
  for k in 0..16 {
    (below, above) = (adjust(@below[window][k], k), adjust(@above[window][k], k))
    medians[k] = if ((is_odd >> k) & 1) != 0 { above } else { 0.5 * below + 0.5 * above }
  }

  medians
}

// Values that aren't finite are left out. The inputs are scratch space.
pub simd fn Middles.find(edit self, edit inputs: Inputs) {
  var gaps = [u16(0); span], parities = [u16(0); span + 1], parity: u16 = 0, any_gap: u16 = 0
  for at in 0..span {
    gap = masks.bitmask_x16(k => not inputs[at][k].is_finite())
    gaps[at] = gap
    parity ^= gap
    any_gap |= gap
    parities[at + 1] = parity
  }

  var any_even: u16 = 0
  for window in 0..width {
    is_even = parities[window] ^ parities[window + 2 * reach + 1]
    @counts_are_odd[window] = ~is_even
    any_even |= is_even
  }

  // Missing values go to the bottom and the top in turn. If a window has one more at the bottom,
  // its middle is the lower of the two. Swapping the ends then gives the upper one.
  if any_gap != 0 { fill_gaps(edit inputs, gaps, parities, F32.infinity()) }
  middles_of(inputs, edit @below)
  if any_even == 0 {
    @above = @below
  } else {
    fill_gaps(edit inputs, gaps, parities, -F32.infinity())
    middles_of(inputs, edit @above)
  }
}

inline fn fill_gaps(edit inputs: Inputs, gaps: [u16; span], parities: [u16; span + 1], first: F32) {
  for at in 0..span {
    (gap, parity) = (gaps[at], parities[at])
    for k in 0..16 {
      filler = if ((parity >> k) & 1) != 0 { -first } else { first }
      inputs[at][k] = if ((gap >> k) & 1) != 0 { filler } else { inputs[at][k] }
    }
  }
}

simd fn middles_of(inputs: Inputs, edit middles: Outputs) {
  of_32 = sorted<32>(inputs, reach, pairs_for_32)
  for a in 0..2 {
    of_16 = narrowed<32, 16>(of_32, sorted<16>(inputs, shared_by(16 * a, 16), pairs_for_16))
    for b in 0..2 {
      start = 16 * a + 8 * b
      of_8 = narrowed<16, 8>(of_16, sorted<8>(inputs, shared_by(start, 8), pairs_for_8))
      for c in 0..2 { finish_four(inputs, of_8, start + 4 * c, edit middles) }
    }
  }
}

inline fn finish_four(inputs: Inputs, of_8: [Half; 8], start: Int, edit middles: Outputs) {
  of_4 = narrowed<8, 4>(of_8, sorted<4>(inputs, shared_by(start, 4), pairs_for_4))
  for d in 0..2 {
    of_2 = narrowed<4, 2>(of_4, sorted<2>(inputs, shared_by(start + 2 * d, 2), pairs_for_2))
    for e in 0..2 {
      window = start + 2 * d + e
      last = inputs[shared_by(window, 1)]
      for k in 0..16 {
        middles[window][k] = greater(of_2[0][k], lesser(of_2[1][k], last[k]))
      }
    }
  }
}

// A group of `count` windows shares that many more values than the group that it's half of. This
// returns where they start.
inline fn shared_by(first_window: Int, count: Int) -> Int {
  is_first_half = (first_window & count) == 0
  if is_first_half { first_window + count - 1 } else { first_window + 2 * reach + 1 - count }
}

fn pairs_for(size: Size) -> List<(Int, Int)> {
  var pairs = List<(Int, Int)>()
  median.each_pair(size, (low, high) => pairs.push((low, high)))
  pairs
}

const pairs_for_2 = pairs_for(2)
const pairs_for_4 = pairs_for(4)
const pairs_for_8 = pairs_for(8)
const pairs_for_16 = pairs_for(16)
const pairs_for_32 = pairs_for(32)

inline fn sorted<n>(inputs: Inputs, start: Int, pairs: [(Int, Int)]) -> [Half; n] {
  var held = [[F32(0); 16]; n]
  for at in 0..n { held[at] = inputs[start + at] }

  // Every index has to be a constant, and the compiler unrolls at most 64 passes of a loop.
  for at in 0..min(64, pairs.size) { order(edit held, pairs[at].0, pairs[at].1) }
  for at in 64..min(128, pairs.size) { order(edit held, pairs[at].0, pairs[at].1) }
  for at in 128..pairs.size { order(edit held, pairs[at].0, pairs[at].1) }
  held
}

// Returns the middle third of two sorted lists, in order. `kept` is twice as long as `more`.
inline fn narrowed<m, n>(kept: [Half; m], more: [Half; n]) -> [Half; n] {
  var held = [[F32(0); 16]; n]
  for at in 0..n {
    for k in 0..16 {
      held[at][k] = greater(kept[at][k], lesser(kept[n + at][k], more[n - 1 - at][k]))
    }
  }

  // Those are the right values, in a bitonic order.
  order_apart(edit held, 8)
  order_apart(edit held, 4)
  order_apart(edit held, 2)
  order_apart(edit held, 1)
  held
}

inline fn order_apart<n>(edit held: [Half; n], distance: Int) {
  for at in 0..n {
    if (at & distance) == 0 and at + distance < n { order(edit held, at, at + distance) }
  }
}

inline fn order<n>(edit held: [Half; n], low: Int, high: Int) {
  for k in 0..16 {
    (a, b) = (held[low][k], held[high][k])
    held[low][k] = lesser(a, b)
    held[high][k] = greater(a, b)
  }
}
