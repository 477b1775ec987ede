// Decides which cells are above the bandpass: those that are over their time's quiet level by more
// than `bandpass_error` of it, plus `threshold` times their noise.

import masks
import ../common/grid { Grid }
import ../common/lanes { Lanes, greater }
import ../common/spectrum
import ../common/strips { width }
import ../settings { Settings }
import ./corridor
import ./level { Level }
import ./open_band { OpenBand, OpenRow }
import ./scatter

// The first two have each strip's standard deviations. If too few channels can be measured, each
// time goes by the noise of its own quiet level.
type Noise = given(List<Lanes>) | estimated(List<Lanes>) | by_time

pub type Limits { error: F32, threshold: F32, noise: Noise }

pub spec fn Limits.has_strips(self, count: Int) -> Bool {
  match @noise {
    :given(sigmas) | :estimated(sigmas) => sigmas.size >= count
    :by_time => true
  }
}

// The grid's readings and the settings' noise are both relative to the bandpass. `levels` has an
// item for each time.
pub fn Limits.of(grid: Grid, band: OpenBand, levels: [Level?], settings: Settings) -> Limits {
  proved require band.channels == grid.channels and levels.size == grid.times
  proved require if settings.noise is some(given) { given.size == grid.channels }
  claim result.has_strips(grid.strips())

  error = settings.bandpass_error
  noise: Noise = if settings.noise is some(sigmas) {
    :given(spectrum.in_strips(sigmas))
  } else if scatter.of(grid, levels, band, error, settings.block_times) is some(sigmas) {
    :estimated(spectrum.in_strips(sigmas))
  } else {
    :by_time
  }

  Limits { error, threshold: settings.threshold, noise }
}

// Writes a word for each strip of one time, with the cells that are above the bandpass.
pub inline fn Limits.find_above(self, row: OpenRow, fitted: Level, edit above: [u32]) {
  proved require @has_strips(above.size) and row.strips() == above.size

  level = corridor.checked(fitted, row, @error, strip => @sigmas(fitted, strip))
  for strip, edit word in above {
    (readings, places) = (row.strip(strip), row.places[strip])
    sigmas = @sigmas(fitted, strip)
    word = masks.bitmask_x32(k => {
      quiet = level.at(places[k])
      (quiet > 0.0) & (readings[k] - quiet > @error * quiet + @threshold * sigmas[k])
    })
  }
}

inline fn Limits.sigmas(self, level: Level, strip: Size) -> Lanes {
  proved require @has_strips(strip + 1)

  match @noise {
    :given(sigmas) => sigmas[strip]
    :by_time => [level.noise; width]

    // A noisy part of the band can move the line by more than a quiet part's own noise.
    :estimated(sigmas) => {
      var floored = sigmas[strip]
      for k in 0..width { floored[k] = greater(floored[k], level.doubt) }
      floored
    }
  }
}
