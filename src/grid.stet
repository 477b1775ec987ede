// The caller's readings, which are only ever borrowed for reading.

import ./median { Lanes, missing }
import ./strips { width }

// Both lists have all the channels of the first time, then those of the second, and so on.
pub data Grid { power: [F32], known_bad: [Bool], times: Size, channels: Size }
  where times > 0
    and channels > 0
    and power.size == times * channels
    and known_bad.size == power.size

// Returns the readings of 32 channels from `first` on. This is the only place that reads them, and
// it gives NaN for a cell that's known to be bad or is past the last channel.
pub inline fn Grid.row(self, time: Size, first: Size) -> Lanes {
  at = time * @channels + first
  var lanes = [missing; width]
  if first + width <= @channels {
    // Callers go down a strip and then start on the next, which the processor can't foresee.
    @power.prefetch(at + 2 * width)
    @power.prefetch(at + 2 * width + width / 2)
    @known_bad.prefetch(at + 3 * width)

    power = @power[at..at + width]
    known_bad = @known_bad[at..at + width]
    for k in 0..width {
      lanes[k] = if known_bad[k] { missing } else { power[k] }
    }
  } else {
    lanes = @short_row(at, @channels - first)
  }

  lanes
}

fn Grid.short_row(self, at: Size, count: Size) -> Lanes {
  var lanes = [missing; width]
  for k in 0..count {
    if not @known_bad[at + k] { lanes[k] = @power[at + k] }
  }

  lanes
}
