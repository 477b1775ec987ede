// Finds the drift in gain of a grid that has one block.

part of plain

// Any fewer can't tell a drift from a burst.
const least_drift_times = 10
const least_drift_channels = 32

// A drift is judged in sections of up to this many groups, and smoothed over at least this many
// channels on each side.
const most_groups = 16
const least_drift_reach = 31

// A series' medians are taken at up to this many of its usable times.
const most_drift_times = 64

// A spread is the median distance of some levels from their median. An even drift takes none of
// them further than 2 spreads, and one that's further than this is a burst or a dropout.
const most_spreads: F32 = 3.5

// A cell that's this many spreads from its channel's middle is a blip. That's near 5 times its
// noise.
const spreads_in_blip: F32 = 24.0

// A spread may be small by chance. So if there are this many, each is at least a share of their
// median, which is lower for the whole section since that has less noise.
const least_spreads_to_compare = 4
const least_group_share: F32 = 1.5
const least_section_share: F32 = 0.5

// In a level scan, the square of a majority of slopes is on average its count of votes. A drift is
// clear if the groups' squares add up to this many times that, or the section's is this many.
const clear_in_groups = 2
const clear_in_section = 6

// Returns each channel's rise from one time to the next, which is 0 unless the grid is one block.
pub fn drifts(cells: Table, protected: [Bool], block_times: Int, reach: Int) -> List<F32> {
  channels = protected.size
  level = List.filled(channels, F32(0))
  if cells.size > block_times or channels < least_drift_channels { return level }
  open = cells.map(row => without(row, protected))
  excesses = List.filled_by(channels, channel => excesses_of(open, channel))

  // Groups of channels are cut into sections, as times are into blocks.
  slopes = blocks_of(channels.ceil_div(group_size), most_groups).flat_map(groups => {
    section_slopes(excesses[group_size * groups[0]..].first_items(group_size * groups.size))
  })

  or_else(running_median(slopes, protected, max(reach, least_drift_reach)), level)
}

// Returns how far each of a channel's readings is above a point between its two middle ones.
fn excesses_of(cells: Table, channel: Int) -> List<F32> {
  values = cells.map(row => row[channel])
  sorted = values.filter(value => value.is_finite()).sorted_by(value => value)
  half = sorted.size / 2
  middle = if half == 0 { F32.nan() } else { 0.5 * sorted[half - 1] + 0.5 * sorted[half] }
  values.map(value => value - middle)
}

// Returns the slope of each channel of a section, given a list of excesses for each.
fn section_slopes(channels: [List<F32>]) -> List<F32> {
  times = List.filled_by(channels[0].size, time => time)
  groups = channels.chunks(group_size).list()
  var series = groups.map(group => times.map(time => median(group.map(own => own[time]))))
  overall = times.map(time => median(series.map(levels => levels[time])))
  series.push(overall)
  usable = times.filter(time => overall[time].is_finite())
  count = min(usable.size, most_drift_times)
  sampled = List.filled_by(count, at => usable[at * usable.size / count])
  spreads = spreads_of(series, sampled)
  flat = without_outliers(series, sampled).map(levels => flattened(levels, sampled))
  kept = without_outliers(flat, sampled)
  var slopes = List<F32>(), agreement = 0, majority = 0, votes = 0
  for at, group in groups {
    own = times.filter(time => kept[at][time].is_finite())
    both = own.filter(time => kept[groups.size][time].is_finite())
    chosen = if 2 * both.size >= own.size { both } else { own }
    found = group.map(excesses => slope_of(excesses, chosen, spreads_in_blip * spreads[at]))
    (rising, falling) = (found.count(slope => slope > 0.0), found.count(slope => slope < 0.0))
    agreement += (rising - falling).pow(2)
    majority += rising - falling
    votes += rising + falling
    slopes.extend(found)
  }

  is_clear = agreement > clear_in_groups * votes or majority.pow(2) > clear_in_section * votes
  if is_clear and usable.size >= least_drift_times { return slopes }
  slopes.map(slope => if slope.is_finite() { 0.0 } else { slope })
}

fn median_at(values: [F32], times: [Int]) -> F32 { median(times.map(time => values[time])) }

// Returns the spread of each list of levels. The last list is the whole section's.
fn spreads_of(series: [List<F32>], sampled: [Int]) -> List<F32> {
  own = series.map(levels => {
    middle = median_at(levels, sampled)
    median_at(levels.map(level => (level - middle).abs()), sampled)
  })

  if own.count(spread => spread.is_finite()) < least_spreads_to_compare { return own }
  List.filled_by(own.size, at => {
    least = median(own) * if at == own.size - 1 { least_section_share } else { least_group_share }
    if own[at] < least { least } else { own[at] }
  })
}

fn without_outliers(series: [List<F32>], sampled: [Int]) -> List<List<F32>> {
  spreads = spreads_of(series, sampled)
  List.filled_by(series.size, at => {
    middle = median_at(series[at], sampled)
    without(
      series[at],
      series[at].map(level => not ((level - middle).abs() <= most_spreads * spreads[at])),
    )
  })
}

// Adds up the steps from each level to the next, less the median step.
fn flattened(levels: [F32], sampled: [Int]) -> List<F32> {
  usual = median(steps_at(levels, sampled).map(((_, step)) => step))
  var sums = List.filled(levels.size, F32.nan()), sum = F32(0)
  for (time, step) in steps_at(levels, List.filled_by(levels.size, at => at)) {
    if (step - usual).is_finite() { sum += step - usual }
    sums[time] = sum
  }

  sums
}

// Returns each of the times that has a level, with the mean step from the one before it.
fn steps_at(levels: [F32], times: [Int]) -> List<(Int, F32)> {
  present = times.filter(time => levels[time].is_finite())
  List.filled_by(present.size, at => {
    time = present[at]
    before = present.get(at - 1) else return (time, F32.nan())
    (time, (levels[time] - levels[before]) / (F32(time) - F32(before)))
  })
}

// Fits a line by least squares, to the values at those times that are smaller than `limit`.
fn slope_of(values: [F32], times: [Int], limit: F32) -> F32 {
  var count = F32(0), offsets = F32(0), squares = F32(0), sum = F32(0), products = F32(0)
  for time in times.filter(time => values[time].abs() < limit) {
    offset = F32(time - times[0])
    count += 1.0
    offsets += offset
    squares += offset * offset
    sum += values[time]
    products += offset * values[time]
  }

  (products - offsets / count * sum) / (squares - offsets / count * offsets)
}

// Carries each reading along its channel's drift, to the center of the first block.
fn without_drift(cells: Table, drift: [F32], first: [Int]) -> Table {
  List.filled_by(cells.size, time => List.filled_by(drift.size, channel => {
    cells[time][channel] - drift[channel] * F32(F64(time) - center(first))
  }))
}
