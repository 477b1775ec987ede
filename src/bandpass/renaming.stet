// Gives the cells that a bandpass flagged their own reasons. The search knows nothing of a
// bandpass. It takes an uncalibrated cell for one that isn't finite, and one that's above the
// bandpass for a blip.

import parallel
import ../common/grid { Grid }
import ../common/strips { has_lane, width }
import ../report/report { Reason }
import ./bandpass { Relative }

// Only those two reasons change, so each cell stays flagged or clean.
pub spec fn are_renamed(before: [Reason], after: [Reason]) -> Bool {
  before.size == after.size and every at, reason in after {
    reason == before[at]
      or (before[at] == :not_finite and reason == :uncalibrated)
      or (before[at] == :blip and reason == :above_bandpass)
  }
}

// `grid` has the caller's own readings.
pub fn run(edit reasons: [Reason], grid: Grid, relative: Relative) {
  proved require reasons.size == grid.power.size and relative.fits(grid)
  claim are_renamed(old reasons, reasons)

  channels = grid.channels
  parallel.each_index(grid.times, time => {
    rename_row(
      edit reasons.chunk(time, channels),
      grid.power.chunk(time, channels),
      relative.uncalibrated,
      relative.above.chunk(time, grid.strips()),
    )
  })
}

simd fn rename_row(edit row: [Reason], readings: [F32], uncalibrated: [Size], above: [u32]) {
  proved require readings.size == row.size and above.size == row.size.ceil_div(width)
  proved require every channel in uncalibrated { channel < row.size }
  claim are_renamed(old row, row)

  for channel in uncalibrated {
    if row[channel] == :not_finite and readings[channel].is_finite() {
      row[channel] = :uncalibrated
    }
  }

  for strip, word in above {
    if word == 0 { continue }
    strips.with_size(strip, row.size, size => rename_blips(edit row[strip * width..][..size], word))
  }
}

inline fn rename_blips(edit reasons: [Reason], lanes: u32) {
  proved require reasons.size <= width
  claim are_renamed(old reasons, reasons)

  for k in 0..reasons.size {
    reasons[k] = if has_lane(lanes, k) & (reasons[k] == :blip) {
      :above_bandpass
    } else {
      reasons[k]
    }
  }
}
