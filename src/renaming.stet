// Gives the cells that a bandpass flagged their own reasons. The search knows nothing of a
// bandpass. It takes an uncalibrated cell for one that isn't finite, and one that's above the
// bandpass for a blip.

import parallel
import ./bandpass { Relative }
import ./grid { Grid }
import ./report { Reason }
import ./strips { width }

// `grid` has the caller's own readings.
pub fn run(edit reasons: [Reason], grid: Grid, relative: Relative) {
  proved require reasons.size == grid.power.size

  channels = grid.channels
  parallel.each_index(grid.times, time => {
    rename_row(
      edit reasons.chunk(time, channels),
      grid.power.chunk(time, channels),
      relative.uncalibrated,
      relative.above.chunk(time, grid.strips()),
    )
  })
}

fn rename_row(edit row: [Reason], readings: [F32], uncalibrated: [Size], above: [u32]) {
  for channel in uncalibrated {
    if row[channel] == :not_finite and readings[channel].is_finite() {
      row[channel] = :uncalibrated
    }
  }

  for strip, word in above {
    strips.each_lane(word, k => {
      edit reason = row[strip * width + k]
      if reason == :blip { reason = :above_bandpass }
    })
  }
}
