// Chooses the times that a drift is measured from, leaving out those with a wide burst or a
// dropout.
//
// A series has a row for each time. Each of a section's strips has a lane, and so does the section
// as a whole, in which a fainter burst shows.

import ./folding
import ./grid { not_finite }
import ./median { Lanes, missing }
import ./spectrum { finite_or }
import ./strips { has_lane, width }

pub const most_strips = 16
const section_lane = most_strips

// A spread is the median distance of some values from their median. An even drift takes none of
// them further than 2 spreads.
const most_spreads: F32 = 3.5

// A level strip's spread is about a fifth of a cell's noise, so this is near 5 times that noise.
const spreads_in_blip: F32 = 24.0

// `words` has the quiet lanes of each time.
pub type Quiet { words: List<u32>, spreads: Lanes, pub readonly usable_times: Size }

pub spec fn Quiet.times(self) -> Int { @words.size }

// `levels` goes by strip, and then by time.
pub simd fn Quiet.of(levels: [F32], strips: Size, times: Size) -> Quiet {
  proved require strips <= most_strips and levels.size == strips * times
  claim result.times() == times

  var series = List.filled(times, [missing; width]), rows = median.scratch(times)
  for strip in 0..strips {
    for time, level in levels.chunk(strip, times) { series[time][strip] = level }
  }

  overall = folding.medians_across(series)
  for time, level in overall { series[time][section_lane] = level }

  // A burst that's no greater than the drift only stands out once most of that is gone.
  spreads = drop_outliers(edit series, edit rows)
  flatten(edit series, edit rows)
  _ = drop_outliers(edit series, edit rows)
  Quiet {
    words: series.map(row => ~not_finite(row)),
    spreads,
    usable_times: overall.count(level => level.is_finite()),
  }
}

// A cell that's this far from the middle of its channel's readings is left out, even at a quiet
// time.
pub inline fn Quiet.blip_limit(self, strip: Size) -> F32 {
  proved require strip < most_strips

  spreads_in_blip * @spreads[strip]
}

// Visits a strip's quiet times, each with how long it is after the first. The section has no say if
// it would rule out most of them, as it can when other strips are usable at other times.
pub inline fn Quiet.each_time(self, strip: Size, visit: fn(Size, F32)) {
  proved require strip < most_strips

  own = u32(1) << strip
  both = own | (u32(1) << section_lane)
  needed = if 2 * @count(both) >= @count(own) { both } else { own }
  first = @words.find_where(word => (word & needed) == needed) else return
  for time in first..@words.size {
    if (@words[time] & needed) == needed { visit(time, F32(time - first)) }
  }
}

inline fn Quiet.count(self, lanes: u32) -> Size { @words.count(word => (word & lanes) == lanes) }

// Returns each lane's spread. The rows are scratch space.
simd fn drop_outliers(edit series: [Lanes], edit rows: [Lanes]) -> Lanes {
  proved require median.padded(series.size) <= rows.size

  rows[..series.size].copy_from(series)
  medians = median.of_rows(edit rows, series.size)
  for time, row in series {
    for k in 0..width { rows[time][k] = (row[k] - medians[k]).abs() }
  }

  spreads = steadied(median.of_rows(edit rows, series.size))
  for edit row in series {
    for k in 0..width {
      row[k] = if (row[k] - medians[k]).abs() <= most_spreads * spreads[k] {
        row[k]
      } else {
        missing
      }
    }
  }

  spreads
}

// The spread of a few times may be small by chance, which would rule out many of them. So each lane
// gets a floor from the median lane. The section's is lower, since it has less noise.
inline fn steadied(spreads: Lanes) -> Lanes {
  usual = folding.medians_across([spreads])[0]
  var raised = spreads
  for k in 0..width {
    raised[k] = median.greater((if k == section_lane { 0.5 } else { 1.5 }) * usual, spreads[k])
  }

  raised
}

// Takes the median step off each step. That's too rough to carry across a gap, so a gap counts as
// one step, of its mean size. The rows are scratch space.
simd fn flatten(edit series: [Lanes], edit rows: [Lanes]) {
  proved require median.padded(series.size) <= rows.size

  var steps = List.filled(series.size, [missing; width])
  var latest = [missing; width], latest_times = [missing; width]
  for time, row in series {
    for k in 0..width {
      steps[time][k] = (row[k] - latest[k]) / (F32(time) - latest_times[k])
      latest[k] = finite_or(row[k], latest[k])
      latest_times[k] = if row[k].is_finite() { F32(time) } else { latest_times[k] }
    }
  }

  rows[..series.size].copy_from(steps)
  usual = median.of_rows(edit rows, series.size)
  var sums = [F32(0); width]
  for time, edit row in series {
    for k in 0..width {
      sums[k] += finite_or(steps[time][k] - usual[k], 0.0)
      row[k] = if row[k].is_finite() { sums[k] } else { missing }
    }
  }
}
