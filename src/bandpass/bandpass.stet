// Takes the band's shape out of the readings, so that the other tests see a flat band, and finds
// the interference that stands above each time's quiet level.

import parallel
import ../common/grid { Grid }
import ../common/lanes { greater, lesser, missing }
import ../common/spectrum { Band }
import ../common/strips { has_lane, width }
import ../settings { Settings }
import ../survey/rounding { Rounded }
import ./level { Level, Points }
import ./limits { Limits }
import ./open_band { OpenBand }

// A copy of a grid, with each reading and any given noise divided by its channel's gain. A cell
// that's known bad, isn't finite or is in one of the `uncalibrated` channels is missing.
//
// `above` has a word for each strip of each time, with the cells that are above the bandpass. Those
// are made infinite, so the survey leaves them out, and they score as blips.
pub data Relative {
  power: List<F32>,
  noise: List<F32>?,
  uncalibrated: List<Size>,
  above: List<u32>,
  rounded: List<Rounded>,
}

pub spec fn Relative.fits(self, grid: Grid) -> Bool {
  @power.size == grid.power.size
    and @above.size == grid.times * grid.strips()
    and (if @noise is some(given) { given.size == grid.channels })
    and every channel in @uncalibrated { channel < grid.channels }
}

// The times are shared among the cores in up to this many parts.
const most_parts = 8

pub fn Relative.of(grid: Grid, band: Band, bandpass: [F32], settings: Settings) -> Relative {
  proved require band.is_valid() and band.channels == grid.channels
  proved require bandpass.size == grid.channels
  proved require if settings.noise is some(given) { given.size == grid.channels }
  claim result.fits(grid)

  channels = grid.channels
  gains = gains_of(bandpass, band)
  noise = if settings.noise is some(given) {
    List.filled_by(channels, at => given[at] / gains[at])
  } else {
    none
  }

  error = settings.bandpass_error
  rounded = rounding.of(grid, band, gains, settings.block_times)
  open = OpenBand(channels, band.protected, rounded)

  part_times = grid.times.ceil_div(most_parts)
  (part_cells, part_words) = (part_times * channels, part_times * grid.strips())
  var power = List.filled(grid.power.size, F32(0)), levels = List<Level?>.filled(grid.times, none)
  parallel.each_index(grid.times.ceil_div(part_times), part => {
    fit_times(
      grid,
      open,
      gains,
      error,
      part * part_times,
      edit power.chunk_up_to(part, part_cells),
      edit levels.chunk_up_to(part, part_times),
    )
  })

  limits =
    Limits.of(Grid { ..grid, power }, open, levels, Settings { ..settings, noise, bandpass: none })

  var above = List.filled(grid.times * grid.strips(), u32(0))
  parallel.each_index(grid.times.ceil_div(part_times), part => {
    mark_times(
      grid,
      open,
      limits,
      part * part_times,
      levels.chunk_up_to(part, part_times),
      edit power.chunk_up_to(part, part_cells),
      edit above.chunk_up_to(part, part_words),
    )
  })

  var uncalibrated = List<Size>()
  for channel, gain in gains {
    if gain.is_nan() { uncalibrated.push(channel) }
  }

  Relative { power, noise, uncalibrated, above, rounded }
}

inline fn is_calibrated(number: F32) -> Bool { (number > 0.0) & number.is_finite() }

// Returns what to divide each channel by: 1 if it's protected, and NaN if it's uncalibrated.
simd fn gains_of(bandpass: [F32], band: Band) -> List<F32> {
  proved require band.is_valid() and bandpass.size == band.channels
  claim result.size == bandpass.size

  var gains = copy bandpass
  set_protected(edit gains, band, missing)
  scale = scale_of(gains)
  for edit gain in gains {
    gain = if is_calibrated(gain) { greater(gain / scale, F32.smallest_normal()) } else { missing }
  }

  set_protected(edit gains, band, 1.0)
  gains
}

fn set_protected(edit values: [F32], band: Band, value: F32) {
  proved require band.is_valid() and values.size == band.channels

  for strip, word in band.protected {
    if word == 0 { continue }
    for k in 0..width {
      if has_lane(word, k) { values[strip * width + k] = value }
    }
  }
}

const fraction_bits = 23

// Returns 2 to the mean exponent of the calibrated numbers. Dividing them by that rounds nothing,
// and keeps the readings near their own size, whatever the bandpass's scale.
inline fn scale_of(numbers: [F32]) -> F32 {
  var sum = 0, count = 0
  for number in numbers {
    sum += if is_calibrated(number) { Int(max(number.bits() >> fraction_bits, 1)) } else { 0 }
    count += Int(is_calibrated(number))
  }

  if count == 0 { 1.0 } else { F32.from_bits(u32(sum / count) << fraction_bits) }
}

// Writes the relative readings and the quiet levels of the times from `first` on.
simd fn fit_times(
  grid: Grid,
  band: OpenBand,
  gains: [F32],
  error: F32,
  first: Size,
  edit power: [F32],
  edit levels: [Level?],
) {
  proved require gains.size == grid.channels and band.channels == grid.channels
  proved require first + levels.size <= grid.times
  proved require power.size == levels.size * grid.channels

  var points = Points.new(grid.channels)
  for step, edit level in levels {
    edit row = power.chunk(step, grid.channels)
    divide(grid, first + step, gains, edit row)
    level = points.fit(band.row(first + step, row), error)
  }
}

// Finds the cells that are above the bandpass at the times from `first` on, and makes them
// infinite.
simd fn mark_times(
  grid: Grid,
  band: OpenBand,
  limits: Limits,
  first: Size,
  levels: [Level?],
  edit power: [F32],
  edit above: [u32],
) {
  proved require limits.has_strips(grid.strips()) and band.channels == grid.channels
  proved require first + levels.size <= grid.times and power.size == levels.size * grid.channels
  proved require above.size == levels.size * grid.strips()

  for step, found in levels {
    edit row = power.chunk(step, grid.channels)
    fitted = found else continue
    edit words = above.chunk(step, grid.strips())
    limits.find_above(band.row(first + step, row), fitted, edit words)
    for strip, word in words {
      if word == 0 { continue }
      strips.with_size(
        strip,
        row.size,
        size => make_infinite(edit row[strip * width..][..size], word),
      )
    }
  }
}

inline fn make_infinite(edit readings: [F32], lanes: u32) {
  proved require readings.size <= width

  for k in 0..readings.size {
    readings[k] = if has_lane(lanes, k) { F32.infinity() } else { readings[k] }
  }
}

inline fn divide(grid: Grid, time: Size, gains: [F32], edit row: [F32]) {
  proved require time < grid.times and gains.size == grid.channels and row.size == grid.channels

  for channel, reading in grid.power.chunk(time, grid.channels) {
    // A finite reading has to stay finite, or it would get the wrong reason.
    relative = greater(-F32.max_value(), lesser(F32.max_value(), reading / gains[channel]))
    row[channel] = if reading.is_finite() { relative } else { missing }
  }

  if grid.known_bad.is_empty() { return }
  for channel, is_bad in grid.known_bad.chunk(time, grid.channels) {
    row[channel] = if is_bad { missing } else { row[channel] }
  }
}
