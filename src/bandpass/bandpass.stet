// The steps that a bandpass adds, in order.
//
// 1. `Relative.of` takes the band's shape out of a copy of the readings. It finds the cells that
//    are above the bandpass, by the rule in limits.stet, and moves them from the copy to the set
//    `above`.
// 2. `Relative.search` runs the usual tests on the copy. Those cells are missing from it, so they
//    have no say in the background or the noise. The search is told to mark them as blips, so
//    they're joined, and count toward a busy time.
// 3. `Relative.name_reasons` gives them, and the uncalibrated cells, their own reasons.

import parallel
import ../common/grid { Grid }
import ../common/lanes { missing }
import ../common/spectrum { Band }
import ../common/strips { depth, has_lane, width }
import ../report/report { Reason }
import ../search/search { Found }
import ../settings { Settings }
import ../survey/rounding { Rounded }
import ../survey/survey { Survey }
import ./gains { divide, gains_of, uncalibrated_in }
import ./level { Level, Points }
import ./limits { Limits }
import ./open_band { OpenBand }

// A copy of a grid's readings, each divided by its channel's gain, and `settings` whose noise is
// too. A cell is missing if it's known bad, isn't finite, is in one of the `uncalibrated` channels
// or is in `above`, which has a word for each strip of each time.
pub type Relative {
  power: List<F32>,
  settings: Settings,
  rounded: List<Rounded>,
  uncalibrated: List<Size>,
  above: List<u32>,
}

pub spec fn Relative.fits(self, grid: Grid) -> Bool {
  @power.size == grid.power.size
    and @above.size == grid.times * grid.strips()
    and (if @settings.noise is some(given) { given.size == grid.channels })
    and every channel in @uncalibrated { channel < grid.channels }
}

pub fn Relative.of(grid: Grid, band: Band, bandpass: [F32], given: Settings) -> Relative {
  proved require band.is_valid() and band.channels == grid.channels
  proved require bandpass.size == grid.channels
  proved require if given.noise is some(sigmas) { sigmas.size == grid.channels }
  claim result.fits(grid)

  gains = gains_of(bandpass, band)
  settings = relative_to(gains, given)
  rounded = rounding.of(grid, band, gains, settings.block_times)
  open = OpenBand(grid.channels, band.protected, rounded)
  var (power, levels) = divide_and_fit(grid, gains, open, settings.bandpass_error)
  limits = Limits.of(Grid { ..grid, power }, open, levels, settings)
  above = take_out_above(edit power, open, levels, limits)
  Relative { power, settings, rounded, uncalibrated: uncalibrated_in(gains), above }
}

fn relative_to(gains: [F32], given: Settings) -> Settings {
  proved require if given.noise is some(sigmas) { sigmas.size == gains.size }
  claim if result.noise is some(sigmas) { sigmas.size == gains.size }

  noise = if given.noise is some(sigmas) {
    List.filled_by(gains.size, at => sigmas[at] / gains[at])
  } else {
    none
  }

  Settings { ..given, noise, bandpass: none }
}

// The times are shared among the cores in up to this many parts.
const most_parts = 8

// Returns the relative readings, and each time's quiet level. A time is fitted as soon as it's
// divided, while it's still in the cache.
fn divide_and_fit(
  grid: Grid,
  gains: [F32],
  band: OpenBand,
  error: F32,
) -> (List<F32>, List<Level?>) {
  proved require gains.size == grid.channels and band.channels == grid.channels
  claim result.0.size == grid.power.size and result.1.size == grid.times

  part_times = grid.times.ceil_div(most_parts)
  part_cells = part_times * grid.channels
  var power = List.filled(grid.power.size, F32(0)), levels = List<Level?>.filled(grid.times, none)
  parallel.each_index(grid.times.ceil_div(part_times), part => {
    fit_times(
      grid,
      gains,
      band,
      error,
      part * part_times,
      edit power.chunk_up_to(part, part_cells),
      edit levels.chunk_up_to(part, part_times),
    )
  })

  (power, levels)
}

// Does that for the times from `first` on.
simd fn fit_times(
  grid: Grid,
  gains: [F32],
  band: OpenBand,
  error: F32,
  first: Size,
  edit power: [F32],
  edit levels: [Level?],
) {
  proved require gains.size == grid.channels and band.channels == grid.channels
  proved require first + levels.size <= grid.times and power.size == levels.size * grid.channels

  var points = Points.new(grid.channels)
  for step, edit level in levels {
    edit row = power.chunk(step, grid.channels)
    divide(grid, first + step, gains, edit row)
    level = points.fit(band.row(first + step, row), error)
  }
}

// Returns the cells that are above the bandpass, and makes their readings missing.
fn take_out_above(
  edit power: [F32],
  band: OpenBand,
  levels: [Level?],
  limits: Limits,
) -> List<u32> {
  proved require levels.size > 0 and band.channels > 0 and power.size == levels.size * band.channels
  proved require limits.has_strips(band.strips())
  claim result.size == levels.size * band.strips()

  part_times = levels.size.ceil_div(most_parts)
  (part_cells, part_words) = (part_times * band.channels, part_times * band.strips())
  var above = List.filled(levels.size * band.strips(), u32(0))
  parallel.each_index(levels.size.ceil_div(part_times), part => {
    judge_times(
      band,
      limits,
      part * part_times,
      levels.chunk_up_to(part, part_times),
      edit power.chunk_up_to(part, part_cells),
      edit above.chunk_up_to(part, part_words),
    )
  })

  above
}

// Does that for the times from `first` on.
simd fn judge_times(
  band: OpenBand,
  limits: Limits,
  first: Size,
  levels: [Level?],
  edit power: [F32],
  edit above: [u32],
) {
  proved require limits.has_strips(band.strips()) and first + levels.size <= strips.most_items
  proved require power.size == levels.size * band.channels
  proved require above.size == levels.size * band.strips()

  for step, found in levels {
    level = found else continue
    edit row = power.chunk(step, band.channels)
    edit words = above.chunk(step, band.strips())
    limits.find_above(band.row(first + step, row), level, edit words)
    for strip, word in words {
      if word == 0 { continue }
      strips.with_size(strip, row.size, size => take_out(edit row[strip * width..][..size], word))
    }
  }
}

inline fn take_out(edit readings: [F32], lanes: u32) {
  proved require readings.size <= width

  for k in 0..readings.size {
    readings[k] = if has_lane(lanes, k) { missing } else { readings[k] }
  }
}

const no_flags: List<Bool> = []

// Runs the usual tests on the relative readings, in place of the grid's own.
pub fn Relative.search(self, own: Grid, band: Band) -> List<Found> {
  proved require @fits(own) and band.is_valid() and band.channels == own.channels
  claim every part in result { part.has_layers(own.times.ceil_div(depth)) }
  claim search.covers(result, own.channels)
  claim every part in result { part.spares(band.protected) }

  grid = Grid { ..own, power: @power, known_bad: no_flags, rounded: @rounded }
  search.run(grid, band, Survey.of(grid, band, @settings), @settings, known_blips: @above)
}

// Only two reasons change, so each cell stays flagged or clean.
pub spec fn are_renamed(before: [Reason], after: [Reason]) -> Bool {
  before.size == after.size and every at, reason in after {
    reason == before[at]
      or (before[at] == :not_finite and reason == :uncalibrated)
      or (before[at] == :blip and reason == :above_bandpass)
  }
}

// The search took an uncalibrated cell for one that isn't finite, and marked those in `above` as
// blips. `own` has the caller's own readings.
pub fn Relative.name_reasons(self, edit reasons: [Reason], own: Grid) {
  proved require reasons.size == own.power.size and @fits(own)
  claim are_renamed(old reasons, reasons)

  channels = own.channels
  parallel.each_index(own.times, time => {
    name_row(
      edit reasons.chunk(time, channels),
      own.power.chunk(time, channels),
      @uncalibrated,
      @above.chunk(time, own.strips()),
    )
  })
}

simd fn name_row(edit row: [Reason], readings: [F32], uncalibrated: [Size], above: [u32]) {
  proved require readings.size == row.size and above.size == row.size.ceil_div(width)
  proved require every channel in uncalibrated { channel < row.size }
  claim are_renamed(old row, row)

  for channel in uncalibrated {
    if row[channel] == :not_finite and readings[channel].is_finite() {
      row[channel] = :uncalibrated
    }
  }

  for strip, word in above {
    if word == 0 { continue }
    strips.with_size(strip, row.size, size => name_above(edit row[strip * width..][..size], word))
  }
}

inline fn name_above(edit reasons: [Reason], lanes: u32) {
  proved require reasons.size <= width
  claim are_renamed(old reasons, reasons)

  for k in 0..reasons.size {
    is_above = has_lane(lanes, k) & (reasons[k] == :blip)
    reasons[k] = if is_above { :above_bandpass } else { reasons[k] }
  }
}
