// Gives a time's quiet level a second look, for a band that's curved.
//
// A fit can settle on one side of a curve, and pass far under the clean channels beyond a satellite
// or a gap. So if part of the band strays far from the fitted line, we look for the line whose
// corridor, of half of `bandpass_error` on each side, holds the most of the band. A smooth error
// that's within that fits wholly inside a corridor, and so is well under the limit of its line.

import masks { Lane16 }
import ../common/lanes { Half, Lanes, combined, greater, lesser, missing, total, zeros }
import ../common/strips { Range, width }
import ../survey/noise
import ./level { Level }
import ./open_band { OpenRow }

// The band is cut into up to this many groups of whole strips, with a lane for each.
const most_groups = 16

// A fit is never off by this many times `bandpass_error`, so what's further from it isn't clean.
const most_errors: F32 = 8.0

// Nor is its slope off by more than `bandpass_error` in this many channels, since a curve with a
// period of 200 channels is no steeper.
const channels_per_error: F32 = 60.0

// A group's floor is its cells that are within `bandpass_error` and this much noise of its lowest.
const sigmas_in_floor: F32 = 6.0

// The mean of each group's floor: its channel, how far it's over the fitted line, and its noise.
// `counts` has the cells of each floor, and `usable` those of each group, which is `channels` wide.
data Groups {
  channels: F32,
  counts: Half = [0.0; 16],
  usable: Half = [0.0; 16],
  places: Half = [missing; 16],
  excesses: Half = [missing; 16],
  sigmas: Half = [missing; 16],
}

// Returns the line to judge a time by. `sigmas_in` gives a strip's noise.
pub inline fn checked(
  level: Level,
  row: OpenRow,
  error: F32,
  sigmas_in: fn(Size) -> Lanes,
) -> Level {
  strips = row.strips()
  size = strips.ceil_div(most_groups)
  var groups = Groups { channels: F32(size * width) }
  for group in 0..most_groups {
    if group * size >= strips { break }
    own = Range { start: group * size, end: min((group + 1) * size, strips) }
    groups.measure(group, own, level, row, error, sigmas_in)
  }

  strays = groups.strays(level, error)
  if strays == 0 { level } else { moved(level, groups, strays, error) }
}

// Returns the groups that are far enough from the fitted line to doubt it.
inline fn Groups.strays(self, level: Level, error: F32) -> u16 {
  present = @present()
  (first, last) = (present.trailing_zeros(), present.bit_width() - 1)
  masks.bitmask_x16(k => {
    // A group's cells may be somewhat further off than its mean, and the noise adds to that.
    is_far = @excesses[k].abs() > 0.6 * (error * level.at(@places[k])) + 3.0 * @sigmas[k]

    // A few low cells are just a satellite's flicker, unless they're all that it leaves at an edge.
    is_far & ((2.0 * @counts[k] > @usable[k]) | (k == first) | (k == last))
  })
}

// Returns the groups between a jump up and the next jump down or gap, from either side. No smooth
// error jumps like that, so they're a steady satellite, even if a line can be turned to reach it.
inline fn Groups.raised(self, level: Level, lift: Lift, error: F32) -> u16 {
  var raised: u16 = 0
  for is_reversed in [false, true] {
    var is_raised = false, before = missing, place = missing
    for step in 0..16 {
      k = if is_reversed { 15 - step } else { step }
      excess = @excesses[k] - lift.at(@places[k])
      jump = 0.8 * (error * level.at(@places[k])) + 3.0 * @sigmas[k]
      is_next = (@places[k] - place).abs() <= 1.5 * @channels
      is_raised = is_next and (excess - before > jump or (is_raised and excess - before >= -jump))
      raised |= u16(is_raised) << k
      (before, place) = (excess, @places[k])
    }
  }

  raised
}

inline fn Groups.present(self) -> u16 { masks.bitmask_x16(k => @usable[k] > 0.0) }

inline fn Groups.measure(
  edit self,
  group: Size,
  own: Range,
  level: Level,
  row: OpenRow,
  error: F32,
  sigmas_in: fn(Size) -> Lanes,
) {
  proved require group < most_groups and own.end <= row.strips()

  var lowest = [F32.infinity(); 16], usable = zeros
  each_cell(own, level, row, error, sigmas_in, (k, cell) => {
    lowest[k] = lesser(if cell.is_in_reach() { cell.excess } else { F32.infinity() }, lowest[k])
    usable[k] += if cell.excess.is_finite() { 1.0 } else { 0.0 }
  })

  least = combined(lowest, (a, b) => lesser(a, b))
  var counts = zeros, sums = zeros, excesses = zeros, sigmas = zeros
  each_cell(own, level, row, error, sigmas_in, (k, cell) => {
    is_floor =
      cell.is_in_reach() & (cell.excess - least <= cell.error + sigmas_in_floor * cell.sigma)
    counts[k] += if is_floor { 1.0 } else { 0.0 }
    sums[k] += if is_floor { cell.place } else { 0.0 }
    excesses[k] += if is_floor { cell.excess } else { 0.0 }
    sigmas[k] += if is_floor { cell.sigma } else { 0.0 }
  })

  count = total(counts)
  (@counts[group], @usable[group]) = (count, total(usable))
  @places[group] = total(sums) / count
  @excesses[group] = total(excesses) / count
  @sigmas[group] = total(sigmas) / count
}

// `error` is `bandpass_error` of the cell's quiet level.
data Cell { place: F32, excess: F32, error: F32, sigma: F32 }

inline fn Cell.is_in_reach(self) -> Bool {
  @excess.is_finite() & (@excess.abs() <= most_errors * @error + sigmas_in_floor * @sigma)
}

// Visits the cells of some strips, 16 at a time.
inline fn each_cell(
  own: Range,
  level: Level,
  row: OpenRow,
  error: F32,
  sigmas_in: fn(Size) -> Lanes,
  visit: fn(Lane16, Cell),
) {
  proved require own.end <= row.strips()

  for strip in own.start..own.end {
    (readings, places) = (row.strip(strip), row.places[strip])
    sigmas = sigmas_in(strip)
    for side in 0..2 {
      for k in 0..16 {
        at = 16 * side + k
        quiet = level.at(places[at])
        visit(k, Cell {
          place: places[at],
          excess: readings[at] - quiet,
          error: error * quiet,
          sigma: sigmas[at],
        })
      }
    }
  }
}

// A change to a level: a straight line of how much to add to it, which is `height` at `center`.
data Lift { center: F32, height: F32, slope: F32 }

inline fn Lift.at(self, channel: F32) -> F32 { @height + @slope * (channel - @center) }

inline fn Lift.added_to(self, level: Level) -> Level {
  Level { ..level, height: level.height + @at(level.center), slope: level.slope + @slope }
}

// How far over the fitted line another may be at each group. From `lows` to `highs`, its corridor
// holds the group, and under `lowest`, the group is over its limit. A line through one end of a
// range may miss it by `slack`, in rounding.
data Ranges { lowest: Half, lows: Half, highs: Half, slack: F32 }

inline fn Ranges.holds(self, group: Lane16, added: F32) -> Bool {
  (added >= @lows[group] - @slack) & (added <= @highs[group] + @slack)
}

// Returns the best line, if it holds one of the strays and most of the band besides.
simd fn moved(level: Level, groups: Groups, strays: u16, error: F32) -> Level {
  slack = noise.least_share * level.height.abs()
  var ranges = Ranges { lowest: zeros, lows: zeros, highs: zeros, slack }
  for k in 0..16 {
    quiet = level.at(groups.places[k])
    (mean, doubt) = (quiet + groups.excesses[k], 4.0 * groups.sigmas[k] / groups.counts[k].sqrt())
    ranges.lowest[k] = mean / (1.0 + error) - quiet
    ranges.lows[k] = (mean - doubt) / (1.0 + 0.5 * error) - quiet
    ranges.highs[k] = (mean + doubt) / (1.0 - 0.5 * error) - quiet
  }

  steepest = error * level.height.abs() / channels_per_error
  lift = best_lift(groups, ranges, steepest) else return level
  held = masks.bitmask_x16(k => ranges.holds(k, lift.at(groups.places[k])))

  // Across a gap of over half the band, some line would reach any satellite.
  present = groups.present()
  span = present.bit_width() - present.trailing_zeros()
  if 2 * held.count_ones() <= span { return level }
  if (strays & held & ~groups.raised(level, lift, error)) == 0 { return level }
  lift.added_to(level)
}

// Returns the lift that scores best, if that's over half of the usable cells. The
// groups that its corridor holds count for it. The others count against it unless they're over its
// limit, or else it could be turned toward a faint satellite at the band's edge.
//
// A corridor can be turned until it touches one group with its top and another with its bottom, or
// is as steep as it may be, so those are the only lines to try.
inline fn best_lift(groups: Groups, ranges: Ranges, steepest: F32) -> Lift? {
  var best: Lift? = none, most = 0.5 * total(groups.usable)
  for pivot in 0..16 {
    if groups.counts[pivot] == 0.0 { continue }
    (center, height) = (groups.places[pivot], ranges.lows[pivot])
    var slopes = zeros, scores = zeros
    for k in 0..16 {
      slope = (ranges.highs[k] - height) / (groups.places[k] - center)
      slopes[k] = greater(-steepest, lesser(steepest, slope))
    }

    for group in 0..16 {
      for k in 0..16 {
        added = height + slopes[k] * (groups.places[group] - center)
        against = if added >= ranges.lowest[group] { -groups.counts[group] } else { 0.0 }
        scores[k] += if ranges.holds(group, added) { groups.counts[group] } else { against }
      }
    }

    for k in 0..16 {
      if scores[k] > most {
        (best, most) = (Lift { center, height, slope: slopes[k] }, scores[k])
      }
    }
  }

  best
}
