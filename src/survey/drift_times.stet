// Chooses the times that a drift is measured from, leaving out those with a wide burst or a
// dropout.
//
// A series has a row for each time. Each of a section's strips has a lane, and so does the section
// as a whole, in which a fainter burst shows.

import ../common/choose
import ../common/folding
import ../common/lanes { Lanes, finite_or, greater, missing, not_finite }
import ../common/median
import ../common/strips { Lane, width }

pub const most_strips = 16
const section_lane = most_strips

// A spread is the median distance of some values from their median. An even drift takes none of
// them further than 2 spreads.
const most_spreads: F32 = 3.5

// A level strip's spread is about a fifth of a cell's noise, so this is near 5 times that noise.
const spreads_in_blip: F32 = 24.0

// A series' medians are taken at this many of its usable times at most. More would have to be
// sorted, which in a narrow band would cost more than all the other work.
const most_sampled = 64

// `words` has the lanes in which each time is chosen.
pub type DriftTimes { words: List<u32>, spreads: Lanes, pub readonly usable_times: Size }

pub spec fn DriftTimes.times(self) -> Int { @words.size }

// `levels` goes by strip, and then by time.
pub simd fn DriftTimes.of(levels: [F32], strips: Size, times: Size) -> DriftTimes {
  proved require strips <= most_strips and levels.size == strips * times
  claim result.times() == times

  var series = List.filled(times, [missing; width])
  for strip in 0..strips {
    for time, level in levels.chunk(strip, times) { series[time][strip] = level }
  }

  overall = folding.medians_across(series)
  var usable = List<Size>()
  usable.reserve(times)
  for time, level in overall {
    series[time][section_lane] = level
    if level.is_finite() { usable.push(time) }
  }

  sampled = choose.evenly(usable.size, most_sampled).map(at => usable[at])

  // A burst that's no greater than the drift only stands out once most of that is gone.
  spreads = drop_outliers(edit series, sampled)
  flatten(edit series, sampled)
  _ = drop_outliers(edit series, sampled)
  DriftTimes { words: series.map(row => ~not_finite(row)), spreads, usable_times: usable.size }
}

// A cell that's this far from the middle of its channel's readings is left out, even at a chosen
// time.
pub inline fn DriftTimes.blip_limit(self, strip: Size) -> F32 {
  proved require strip < most_strips

  spreads_in_blip * @spreads[strip]
}

// Visits a strip's rows at its chosen times, each with how long it is after the first. The section
// has no say if it would rule out most of them, as it can when other strips are usable at other
// times.
pub inline fn DriftTimes.each_row(self, strip: Size, rows: [Lanes], visit: fn(Lanes, F32)) {
  proved require strip < most_strips and rows.size == @times()

  own = u32(1) << strip
  both = own | (u32(1) << section_lane)
  needed = if 2 * @count(both) >= @count(own) { both } else { own }
  first = @words.find_where(word => (word & needed) == needed) else return
  for time in first..@words.size {
    if (@words[time] & needed) == needed { visit(rows[time], F32(time - first)) }
  }
}

inline fn DriftTimes.count(self, lanes: u32) -> Size {
  @words.count(word => (word & lanes) == lanes)
}

inline fn medians_at(series: [Lanes], sampled: [Size], adjust: fn(F32, Lane) -> F32) -> Lanes {
  proved require every time in sampled { time < series.size }

  var rows = median.scratch(sampled.size)
  for at, time in sampled {
    row = series[time]
    for k in 0..width { rows[at][k] = adjust(row[k], k) }
  }

  median.of_rows(edit rows, sampled.size)
}

// Returns each lane's spread.
simd fn drop_outliers(edit series: [Lanes], sampled: [Size]) -> Lanes {
  proved require every time in sampled { time < series.size }

  medians = medians_at(series, sampled, (level, _) => level)
  spreads = steadied(medians_at(series, sampled, (level, k) => (level - medians[k]).abs()))
  for edit row in series {
    for k in 0..width {
      row[k] = if (row[k] - medians[k]).abs() <= most_spreads * spreads[k] {
        row[k]
      } else {
        missing
      }
    }
  }

  spreads
}

// The spread of a few times may be small by chance, which would rule out many of them. So each lane
// gets a floor from the median lane. The section's is lower, since it has less noise.
inline fn steadied(spreads: Lanes) -> Lanes {
  // Of just two strips, one with few channels would set the other's floor far too high.
  if (~not_finite(spreads)).count_ones() <= 3 { return spreads }

  usual = folding.medians_across([spreads])[0]
  var raised = spreads
  for k in 0..width {
    raised[k] = greater((if k == section_lane { 0.5 } else { 1.5 }) * usual, spreads[k])
  }

  raised
}

// Takes the median step off each step. That's too rough to carry across a gap, so a gap counts as
// one step, of its mean size.
simd fn flatten(edit series: [Lanes], sampled: [Size]) {
  proved require every time in sampled { time < series.size }

  var rows = median.scratch(sampled.size), walk = Walk {}
  for at, time in sampled { rows[at] = walk.step_to(series[time], time) }
  usual = median.of_rows(edit rows, sampled.size)

  var sums = [F32(0); width]
  walk = Walk {}
  for time, edit row in series {
    steps = walk.step_to(row, time)
    for k in 0..width {
      sums[k] += finite_or(steps[k] - usual[k], 0.0)
      row[k] = if row[k].is_finite() { sums[k] } else { missing }
    }
  }
}

// Each lane's latest level, and its time.
type Walk { levels: Lanes = [missing; width], times: Lanes = [missing; width] }

// Returns each lane's mean step since its latest level.
inline fn Walk.step_to(edit self, row: Lanes, time: Size) -> Lanes {
  var steps = [missing; width]
  for k in 0..width {
    steps[k] = (row[k] - @levels[k]) / (F32(time) - @times[k])
    @levels[k] = finite_or(row[k], @levels[k])
    @times[k] = if row[k].is_finite() { F32(time) } else { @times[k] }
  }

  steps
}
