// Estimates the clean noise in each part of the band, before any cell is known to be above the
// bandpass.
//
// It's measured within pairs of nearby channels, so a bow doesn't count toward it. A pair is quiet
// if its mean isn't over the quiet level, which rules out a satellite however it flickers. In
// Gaussian noise, a pair's mean says nothing about its difference, so choosing by that adds no
// bias.

import parallel
import ../common/choose
import ../common/grid { Grid }
import ../common/lanes { Lanes, missing, not_finite }
import ../common/median
import ../common/sliding
import ../common/spectrum { Band }
import ../common/strips { Range, has_lane, most_items, width }
import ../survey/background
import ./level { Level, least_channels, noise_lag }
import ./open_band { OpenBand }

// With 63 channels pooled, this many times give the noise to within about 5%.
const most_sampled = 32

// A strip with fewer quiet pairs than this, at all those times together, isn't measured.
const least_pairs: F32 = 8.0

// Gaussian noise has a standard deviation of this many times the median distance between two
// values.
const sigma_per_median_step: F32 = 1.0484

// The strips are shared among the cores in sections of this many.
const section_strips = 16

// A time that the noise is measured at, and its quiet level.
data Sampled { time: Size, level: Level }

// Returns each channel's standard deviation, or none if too few channels have quiet pairs. `grid`
// has the relative readings, and `levels` has an item for each time.
pub fn of(
  grid: Grid,
  levels: [Level?],
  band: OpenBand,
  error: F32,
  block_times: Size,
) -> List<F32>? {
  proved require levels.size == grid.times and band.channels == grid.channels and block_times > 0
  claim if result is some(sigmas) { sigmas.size == grid.channels }

  sampled = sample(levels, background.shortest_block(grid.times, block_times))
  var steps = List.filled(grid.strips(), [missing; width])
  parallel.each_index(steps.size.ceil_div(section_strips), at => {
    measure(
      grid,
      sampled,
      band,
      error,
      at * section_strips,
      edit steps.chunk_up_to(at, section_strips),
    )
  })

  pooled(steps, grid.channels)
}

// Chooses evenly among the times that have a quiet level. One with no other within a block's length
// only counts if they're all like that.
fn sample(levels: [Level?], block: Size) -> List<Sampled> {
  claim every one in result { one.time < levels.size }

  var fitted = List<Sampled>(), together = List<Sampled>()

  // A program that imports the package may not find these two invariants by itself.
  for time, found in levels {
    invariant every one in fitted { one.time < levels.size }

    if found is some(level) { fitted.push(Sampled { time, level }) }
  }

  for at, one in fitted {
    invariant every kept in together { kept.time < levels.size }

    has_earlier = at > 0 and one.time - fitted[at - 1].time <= block
    has_later = at + 1 < fitted.size and fitted[at + 1].time - one.time <= block
    if has_earlier or has_later { together.push(one) }
  }

  candidates = if together.is_empty() { fitted } else { together }
  choose.evenly(candidates.size, most_sampled).map(at => candidates[at])
}

// Finds the median step within each channel's quiet pairs, for the strips from `first` on.
simd fn measure(
  grid: Grid,
  sampled: [Sampled],
  band: OpenBand,
  error: F32,
  first: Size,
  edit steps: [Lanes],
) {
  proved require band.channels == grid.channels and first + steps.size <= grid.strips()
  proved require every one in sampled { one.time < grid.times }

  var rows = median.scratch(sampled.size)
  var latest = sampled.map(one => readings_at(grid, band, one.time, first))
  for at, edit medians in steps {
    strip = first + at
    own_places = band.places[strip]
    next_places = lagged(own_places, band.places.get(strip + 1) else [missing; width])
    var usable = [F32(0); width], quiet = [F32(0); width]
    for step, one in sampled {
      (own, after) = (latest[step], readings_at(grid, band, one.time, strip + 1))
      next = lagged(own, after)
      latest[step] = after
      var found = [missing; width]
      for k in 0..width {
        level = one.level.at(own_places[k])
        (a, b) = (own[k] - level, next[k] - one.level.at(next_places[k]))

        // A pair at under a quarter of the level is a dropout, which may have no noise at all.
        is_quiet = (a + b <= error * level) & (a + b > -1.5 * level)
        found[k] = if is_quiet { (b - a).abs() } else { missing }
        usable[k] += if (a + b).is_finite() { 1.0 } else { 0.0 }
        quiet[k] += if found[k].is_finite() { 1.0 } else { 0.0 }
      }

      rows[step] = found
    }

    // With few times, one channel's share says little, so its strip's has to be enough too.
    in_all = quiet.sum()
    if in_all < least_pairs or not is_clean(in_all, usable.sum()) { continue }
    own = median.of_rows(edit rows, sampled.size)
    for k in 0..width {
      medians[k] = if is_clean(quiet[k], usable[k]) { own[k] } else { missing }
    }
  }
}

// Returns a strip's readings at one time, which are all missing if it's past the last.
inline fn readings_at(grid: Grid, band: OpenBand, time: Size, strip: Size) -> Lanes {
  proved require time < grid.times and band.channels == grid.channels

  row = band.row(time, grid.power.chunk(time, grid.channels))
  if strip < row.strips() { row.dithered(strip) } else { [missing; width] }
}

// Returns the values that are `noise_lag` channels further on than a strip's own.
inline fn lagged(own: Lanes, after: Lanes) -> Lanes {
  var lanes = [missing; width]
  for k in 0..width {
    from = (k + noise_lag) % width
    lanes[k] = if k + noise_lag < width { own[from] } else { after[from] }
  }

  lanes
}

// Half or more of clean pairs are quiet. Far fewer are just the low points of a satellite.
inline fn is_clean(quiet: F32, usable: F32) -> Bool { 4.0 * quiet >= usable }

// Pools each channel that was measured with its neighbors. The others get a straight line between
// the nearest of those.
simd fn pooled(steps: [Lanes], channels: Size) -> List<F32>? {
  proved require steps.size == channels.ceil_div(width) and 0 < channels <= most_items
  claim if result is some(sigmas) { sigmas.size == channels }

  measured = steps.map(lanes => ~not_finite(lanes))
  if measured.sum(word => word.count_ones()) < least_channels { return none }
  none_protected = List.filled(steps.size, u32(0))
  band = Band { channels, protected: none_protected, reach: sliding.reach }
  var sigmas =
    spectrum.in_a_row(spectrum.running_median(steps, band, Range { start: 0, end: steps.size }))
  for edit sigma in sigmas { sigma *= sigma_per_median_step }

  var next: Size = 0
  for strip, word in measured {
    if word == u32.max_value() and next == strip * width {
      next += width
      continue
    }

    for k in 0..width {
      if not has_lane(word, k) { continue }
      bridge(edit sigmas, next, strip * width + k)
      next = strip * width + k + 1
    }
  }

  last = sigmas.get(next - 1) else missing
  sigmas[next..].fill(last)
  sigmas.truncate(channels)
  sigmas
}

// Fills some channels from the one after them, and the one before if there is one.
inline fn bridge(edit sigmas: [F32], start: Size, end: Size) {
  proved require start <= end < sigmas.size

  after = sigmas[end]
  before = sigmas.get(start - 1) else return sigmas[..end].fill(after)
  for channel in start..end {
    sigmas[channel] = before + (after - before) * (F32(channel - start + 1) / F32(end - start + 1))
  }
}
