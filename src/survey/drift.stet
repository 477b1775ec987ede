// Finds the drift in gain of a grid that has one block, and so no other block to take a slope from.
//
// Each channel gets the straight line that best fits its readings at the times that
// drift_times.stet chooses, and a drift is the median of the slopes within reach. A burst too faint
// to show in one channel would still tilt them all, so the times are chosen for a strip at once,
// and for a section of several strips.

import masks
import parallel
import ../common/folding
import ../common/grid { Grid }
import ../common/lanes { Lanes, finite_or, missing }
import ../common/median { Gaps }
import ../common/sliding
import ../common/spectrum { Band }
import ../common/strips { Range, has_lane, width }
import ./drift_times { DriftTimes }
import ./slab { Slab }

// Any fewer can't tell a drift from a burst.
const least_times = 10
const least_channels = width

// Each channel's rise from one time to the next. A grid that follows no drift has no strips here.
pub type Drift { slopes: List<Lanes> = [] }

pub fn Drift.of(grid: Grid, band: Band, block_times: Size) -> Drift {
  proved require band.is_valid() and band.channels == grid.channels

  if not (least_times <= grid.times <= block_times) or grid.channels < least_channels {
    return Drift {}
  }

  all = Range { start: 0, end: grid.strips() }
  count = all.end.ceil_div(drift_times.most_strips)
  var sections = List.filled(count, List<Lanes>())
  parallel.each_index(count, at => {
    invariant every done in 0..at {
      sections[done].size == all.boundary(done + 1, count) - all.boundary(done, count)
    }

    section = Range { start: all.boundary(at, count), end: all.boundary(at + 1, count) }
    sections[at] = slopes_in(grid, band.protected, section)
  })

  var own = List<Lanes>()
  own.reserve_exact(all.end)
  for at in 0..count {
    invariant own.size == all.boundary(at, count)

    own.extend(sections[at])
  }

  pooled(own, band)
}

simd fn pooled(own: [Lanes], band: Band) -> Drift {
  proved require band.is_valid() and own.size == band.protected.size

  var sloping: u32 = 0
  for lanes in own { sloping |= masks.bitmask_x32(k => lanes[k].abs() > 0.0) }
  if sloping == 0 { return Drift {} }

  // One channel's slope is mostly noise, so a short reach isn't enough.
  wide = Band { ..band, reach: max(band.reach, sliding.reach) }
  var slopes = spectrum.running_median(own, wide, Range { start: 0, end: own.size })
  for edit lanes in slopes {
    for k in 0..width { lanes[k] = finite_or(lanes[k], 0.0) }
  }

  Drift { slopes }
}

pub fn Drift.is_followed(self) -> Bool { not @slopes.is_empty() }

pub inline fn Drift.in_strip(self, strip: Size) -> Lanes? { @slopes.get(strip) }

// Returns each channel's own slope, or 0 if the section seems level. It's missing for a protected
// channel, and for one with too few cells.
simd fn slopes_in(grid: Grid, protected: [u32], section: Range) -> List<Lanes> {
  proved require section.start < section.end <= grid.strips() and protected.size == grid.strips()
  proved require section.size() <= drift_times.most_strips
  claim result.size == section.size()

  excesses = excesses_in(grid, protected, section)
  chosen = DriftTimes.of(folding.medians_across(excesses), section.size(), grid.times)
  var slopes = List.filled_by(section.size(), strip => {
    fitted(excesses.chunk(strip, grid.times), chosen, strip)
  })

  if chosen.usable_times < least_times or not agree(slopes) {
    for edit lanes in slopes {
      for k in 0..width {
        lanes[k] = if lanes[k].is_finite() { 0.0 } else { missing }
      }
    }
  }

  slopes
}

// Returns how far each reading is above the middle of its channel's, by strip and then by time. The
// middle is always between two readings, since excesses of exactly 0 would hide a slight drift.
simd fn excesses_in(grid: Grid, protected: [u32], section: Range) -> List<Lanes> {
  proved require section.start < section.end <= grid.strips() and protected.size == grid.strips()
  claim result.size == section.size() * grid.times

  var slab = Slab.of(grid, 0, grid.times, section), rows = median.scratch(grid.times)
  var excesses = List<Lanes>()
  excesses.reserve_exact(section.size() * grid.times)
  for strip in 0..section.size() {
    slab.gather(grid, strip, edit rows)
    unusable = slab.unusable_in(strip)
    middle = median.middle_without(edit rows, Gaps.of(unusable))
    for time, word in unusable {
      left_out = word | protected[section.start + strip]
      var row = rows[time]
      for k in 0..width {
        excess = row[k] - (0.5 * middle.below[k] + 0.5 * middle.above[k])
        row[k] = if has_lane(left_out, k) { missing } else { excess }
      }

      excesses.push(row)
    }
  }

  excesses
}

// Returns a strip's slopes, by least squares.
inline fn fitted(excesses: [Lanes], chosen: DriftTimes, strip: Size) -> Lanes {
  proved require strip < drift_times.most_strips and excesses.size == chosen.times()

  var counts = [F32(0); width], offsets = [F32(0); width], squares = [F32(0); width]
  var sums = [F32(0); width], products = [F32(0); width]
  limit = chosen.blip_limit(strip)
  chosen.each_row(strip, excesses, (row, offset) => {
    for k in 0..width {
      is_kept = row[k].abs() < limit
      counts[k] += if is_kept { 1.0 } else { 0.0 }
      offsets[k] += if is_kept { offset } else { 0.0 }
      squares[k] += if is_kept { offset * offset } else { 0.0 }
      sums[k] += if is_kept { row[k] } else { 0.0 }
      products[k] += if is_kept { offset * row[k] } else { 0.0 }
    }
  })

  var slopes = [missing; width]
  for k in 0..width {
    mean = offsets[k] / counts[k]
    slopes[k] = (products[k] - mean * sums[k]) / (squares[k] - mean * offsets[k])
  }

  slopes
}

// Whether neighboring channels slope the same way more than chance would have it. In a level scan,
// the square of a majority is on average its count of votes. The whole section's majority shows a
// fainter drift than the strips' do, but not one that changes sign across the band.
inline fn agree(slopes: [Lanes]) -> Bool {
  proved require slopes.size <= drift_times.most_strips

  var squares = 0, majority = 0, votes = 0
  for lanes in slopes {
    rising = Int(masks.bitmask_x32(k => lanes[k] > 0.0).count_ones())
    falling = Int(masks.bitmask_x32(k => lanes[k] < 0.0).count_ones())
    squares += (rising - falling) * (rising - falling)
    majority += rising - falling
    votes += rising + falling
  }

  squares > 2 * votes or majority * majority > 6 * votes
}
