// Gives the cells that a bandpass flagged their own reasons. The search knows nothing of a
// bandpass, and takes an uncalibrated cell for one that isn't finite.

import parallel
import ./bandpass { Relative }
import ./grid { Grid }
import ./report { Reason }

// `grid` has the caller's own readings.
pub fn run(edit reasons: [Reason], grid: Grid, relative: Relative) {
  proved require reasons.size == grid.power.size

  channels = grid.channels
  parallel.each_index(grid.times, time => {
    name_uncalibrated(
      edit reasons.chunk(time, channels),
      grid.power.chunk(time, channels),
      relative.uncalibrated,
    )
  })
}

fn name_uncalibrated(edit row: [Reason], readings: [F32], uncalibrated: [Size]) {
  for channel in uncalibrated {
    if row[channel] == :not_finite and readings[channel].is_finite() {
      row[channel] = :uncalibrated
    }
  }
}
