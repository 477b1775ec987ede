// Rules out most long windows along time, as the sieve does along frequency.
//
// It only ever overestimates a window, so it changes no answer.

import masks
import ./strips { Step, depth, has_lane, width }
import ./tile { Marks, Scores, Sums, Window }

// Windows of these lengths use tallies. The sum of a longer one might not fit in 16 bits.
pub const shortest = 16
pub const longest = 128

// Coarse scores are in units of this many points.
const unit_bits = 6
pub const unit = 1 << unit_bits

// No coarse score counts as under the floor, which is at most a quarter of full scale below 0.
pub type Floor = i16 where -32 <= it <= 0

// A flagged cell counts as scoring 0. What it really adds depends on the window, so the top bits of
// a sum count that in halves of a threshold.
const total_bits = 11
const half_threshold: i16 = 1 << total_bits

// Returns the scores in units, rounded down, with nothing under the floor. The floor is in units
// too. A flagged cell is far under it, by one or two `half_threshold`s.
pub inline fn coarse(rows: Scores, marks: Marks, step: Step, floor: Floor) -> Sums {
  (in_runs, flagged) = (marks.by_time[step], marks.by_frequency[step])
  scores = rows[step]
  var row = [i16(0); width]
  for k in 0..width { row[k] = max(scores[k] >> unit_bits, floor) }
  for k in 0..width {
    row[k] = if has_lane(in_runs, k) { -2 * half_threshold } else { row[k] }
  }

  for k in 0..width {
    row[k] = if has_lane(flagged, k) { -half_threshold } else { row[k] }
  }

  row
}

// Sums up each channel of a patch. `peaks` has the greatest coarse score of an open cell, and each
// half has the total of how far its cells are over the floor, rounded up.
pub data Tally { halves: [Sums; 2] = [[0; width]; 2], peaks: Sums = [0; width] }

pub inline fn Tally.add_half(edit self, half: Int, rows: [Sums; 8], floor: Floor) {
  require 0 <= half < 2

  var sums = [8 *% (1 -% floor); width]
  for step in 0..8 {
    for k in 0..width { sums[k] = sums[k] +% rows[step][k] }
    for k in 0..width { @peaks[k] = max(@peaks[k], rows[step][k]) }
  }

  @halves[half] = sums
}

pub simd fn Tally.redo(edit self, rows: Scores, marks: Marks, floor: Floor) {
  var tally = Tally {}
  for half in 0..2 {
    var parts = [[i16(0); width]; 8]
    for step in 0..8 { parts[step] = coarse(rows, marks, 8 * half + step, floor) }
    tally.add_half(half, parts, floor)
  }

  self = tally
}

// Allows for cells that a window along frequency has just flagged. Their scores stay in the total.
pub inline fn Tally.add_flags(edit self, step: Step, flagged: u32, floor: Floor) {
  more = 0 -% floor -% half_threshold
  edit half = @halves[step / 8]
  for k in 0..width {
    half[k] = if has_lane(flagged, k) { half[k] +% more } else { half[k] }
  }
}

// Returns false if the window can flag nothing new in these patches of a strip. For that, a window
// has to be over its limit, and have an open cell that's over its threshold.
pub inline fn may_hit(
  tallies: [Tally],
  places: [Size],
  window: Window,
  floor: Floor,
  edit running: [[[u16; width]; 2]],
) -> Bool {
  proved require shortest <= window.length <= longest
    and running.size > window.length / depth + places.size
  proved require every place in places { place < tallies.size }

  span = window.length / depth
  for_half = u16(window.threshold.ceil_div(2 * unit))

  // The running sums wrap, though no window's sum does. A window touches 2 * span + 1 halves.
  var sums = [u16(0); width], greatest = [u16(0); width], peaks = [i16(0); width]
  for layer, place in places {
    tally = tallies[place]
    for k in 0..width { peaks[k] = max(peaks[k], tally.peaks[k]) }
    for half in 0..2 {
      (packed, before) = (tally.halves[half], running[layer + half][1 - half])
      for k in 0..width {
        flags = u16.wrap(packed[k] >> total_bits) *% for_half
        sums[k] = sums[k] +% u16.wrap(packed[k] & (half_threshold - 1)) -% flags
        greatest[k] = max(greatest[k], sums[k] -% before[k])
      }

      running[span + 1 + layer][half] = sums
    }
  }

  limit = u16(window.length * (window.threshold - floor * unit) / unit)
  threshold = i16(window.threshold / unit)
  masks.bitmask_x32(k => (greatest[k] > limit) & (peaks[k] >= threshold)) != 0
}
