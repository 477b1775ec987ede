// The plain version: a cell at a time, with no vectors, threads or running sums. It says what the
// answer is, and only tests, claims and the benchmark use it. It must share no code with the rest.

import ../report/report { Reason }
import ../settings { Settings }

// Returns each cell's reason, in the readings' order, for input that `flag` accepts.
pub fn reasons(
  power: [F32],
  channels: Int,
  known_bad: [Bool]?,
  protected_channels: [Int],
  settings: Settings,
) -> List<Reason> {
  times = power.size / channels
  incoming = List.filled_by(power.size, at => known_bad is some(flags) and flags[at])
  protected = List.filled_by(channels, channel => protected_channels.has(channel))
  gains = settings.bandpass.map(all => gains_of(all, protected)) else List.filled(channels, F32(1))
  own = readings(power, incoming, channels)
  steps = divided(rounding_steps(own, protected, gains, settings.block_times), gains)
  relative = own.map(row => divided(row, gains).map(within_range))
  dithered = List.filled_by(times, time => dither(relative[time], time, steps, protected))
  given = settings.noise.map(all => divided(all, gains))
  above = above_bandpass(
    relative.map(row => without(row, protected)),
    dithered.map(row => without(row, protected)),
    given,
    settings,
  )
  cells = List.filled_by(times, time => without(dithered[time], above[time]))
  base = background(cells, protected, settings.block_times, settings.channel_reach)
  sigmas = given else noise(cells, base, protected, settings.block_times, settings.channel_reach)
  scores = List.filled_by(power.size, at => {
    (time, channel) = (at / channels, at % channels)
    if above[time][channel] { return none }
    score(relative[time][channel], base[time][channel], sigmas[channel], settings.threshold)
  })

  var found = List<Reason>.filled_by(power.size, at => {
    if incoming[at] { return :known_bad }
    if not power[at].is_finite() { return :not_finite }
    if above[at / channels][at % channels] { return :above_bandpass }
    excess = scores[at] else return :uncalibrated
    if excess > 8192 { :blip } else { :clean }
  })

  var length = 2, exact_threshold = 8192.0 / settings.falloff
  while length <= settings.longest_window {
    threshold = exact_threshold.to_int() else panic("it's below 8192")
    for channel in 0..channels {
      line = List.filled_by(times, time => {
        at = time * channels + channel
        seen(scores[at], found[at], :time_run)
      })

      for time, is_hit in runs(line, length, threshold) {
        if is_hit { found[time * channels + channel] = :time_run }
      }
    }

    for time in 0..times {
      line = List.filled_by(channels, channel => {
        at = time * channels + channel
        if protected[channel] { Cell.flagged } else { seen(scores[at], found[at], :frequency_run) }
      })

      for channel, is_hit in runs(line, length, threshold) {
        if is_hit { found[time * channels + channel] = :frequency_run }
      }
    }

    length *= 2
    exact_threshold /= settings.falloff
  }

  is_anchor = found.map(reason => reason is :above_bandpass | :blip | :time_run | :frequency_run)
  for channel in 0..channels {
    line = List.filled_by(times, time => is_anchor[time * channels + channel])
    for time, is_gap in gaps(line, settings.join_times) {
      at = time * channels + channel
      if is_gap and found[at] == :clean { found[at] = :joined }
    }
  }

  for time in 0..times {
    line = List.filled_by(channels, c => is_anchor[time * channels + c] and not protected[c])
    for channel, is_gap in gaps(line, settings.join_channels) {
      at = time * channels + channel
      if is_gap and found[at] == :clean and not protected[channel] { found[at] = :joined }
    }
  }

  for time in 0..times {
    if not is_busy(found.chunk(time, channels), protected, settings.busy_share) { continue }
    for channel in 0..channels {
      at = time * channels + channel
      if found[at] == :clean and not protected[channel] { found[at] = :busy_time }
    }
  }

  found
}

fn is_busy(row: [Reason], protected: [Bool], busy_share: F64) -> Bool {
  open = List.filled_by(row.size, at => at).filter(at => not protected[at]).map(at => row[at])
  sky = open.filter(reason => reason is not :known_bad | :not_finite | :uncalibrated)
  spoiled =
    sky.count(reason => reason is :above_bandpass | :blip | :time_run | :frequency_run | :joined)
  not sky.is_empty() and F64(spoiled) / F64(sky.size) > busy_share
}

// Returns the cells of a line that are in a gap of at most `longest` between two anchors.
pub fn gaps(anchors: [Bool], longest: Int) -> List<Bool> {
  var found = List.filled(anchors.size, false), last: Int? = none
  for at, is_anchor in anchors {
    if not is_anchor { continue }
    if last is some(before) and at - before - 1 <= longest { found[before + 1..at].fill(true) }
    last = at
  }

  found
}

// How a window sees a cell. `in_run` means that a shorter window flagged it, in the same direction.
pub type Cell = open(Int) | in_run | flagged

fn seen(excess: Int?, reason: Reason, direction: Reason) -> Cell {
  if reason == :clean and excess is some(value) { return :open(value) }
  if reason == direction { :in_run } else { :flagged }
}

// Returns the cells of a line that one length of window flags.
pub fn runs(line: [Cell], length: Int, threshold: Int) -> List<Bool> {
  var found = List.filled(line.size, false)
  for start in 0..line.size - length + 1 {
    var sum = 0, limit = threshold * length
    for cell in line[start..start + length] {
      match cell {
        :open(score) => sum += score
        :in_run => limit -= threshold
        :flagged => limit -= threshold / 2
      }
    }

    if sum > limit {
      for at in start..start + length { found[at] = line[at] is :open(_) }
    }
  }

  found
}

// Returns the median of the values that are finite, or NaN if none is.
pub fn median(values: [F32]) -> F32 {
  sorted = values.filter(value => value.is_finite()).sorted_by(value => value)
  if sorted.is_empty() { return F32.nan() }
  middle = sorted.size / 2
  if sorted.size % 2 == 1 {
    sorted[middle]
  } else {
    0.5 * sorted[middle - 1] + 0.5 * sorted[middle]
  }
}

fn around(values: [F32], at: Int, reach: Int) -> [F32] {
  span = min(reach, values.size)
  values[max(at - span, 0)..min(at + span + 1, values.size)]
}

fn without(values: [F32], is_left_out: [Bool]) -> List<F32> {
  List.filled_by(values.size, at => if is_left_out[at] { F32.nan() } else { values[at] })
}

pub fn running_median(values: [F32], protected: [Bool], reach: Int) -> List<F32> {
  open = without(values, protected)
  List.filled_by(values.size, channel => {
    if protected[channel] { values[channel] } else { median(around(open, channel, reach)) }
  })
}

// Returns the rise from a channel to the next, as shown by a pair of channels around those two.
// That's the closest pair that's far enough apart, or failing that, the closest of all.
fn rise_after(levels: [F32], channel: Int, reach: Int) -> F32 {
  widest = min(reach, levels.size)
  var closest: F32? = none
  for distance in 1..=widest {
    low = levels.get(channel - (distance - 1) / 2) else break
    high = levels.get(channel + 1 + distance / 2) else break
    if not (high - low).is_finite() { continue }
    rise = (low + (high - low) / F32(distance)) - low
    if distance >= max((widest / 6) | 1, 5) { return rise }
    if closest is none { closest = rise }
  }

  closest else F32.nan()
}

// Each channel within reach gives an estimate of a channel's level, which is its own level less the
// band's slope between the two. The median of those is the smooth level.
pub fn smooth(levels: [F32], protected: [Bool], reach: Int) -> List<F32> {
  open = without(levels, protected)
  rises = List.filled_by(open.size - 1, channel => rise_after(open, channel, reach))
  slopes = List.filled_by(rises.size, channel => {
    slope = median(around(rises, channel, reach))
    if slope.is_finite() { slope } else { 0.0 }
  })

  List.filled_by(levels.size, channel => {
    if protected[channel] { return levels[channel] }
    var estimates: List<F32> = [open[channel]], rise = F32(0), fall = F32(0)
    for other in channel + 1..open.size {
      if other - channel > reach { break }
      rise += slopes[other - 1]
      estimates.push(open[other] - rise)
    }

    for other in reverse 0..channel {
      if channel - other > reach { break }
      fall += slopes[other]
      estimates.push(open[other] + fall)
    }

    median(estimates)
  })
}

// A table has a list of channels for each time, or for each block of times.
pub type Table = List<List<F32>>

// Returns the usable readings, with NaN for the rest.
pub fn readings(power: [F32], known_bad: [Bool], channels: Int) -> Table {
  List.filled_by(power.size / channels, time => List.filled_by(channels, channel => {
    at = time * channels + channel
    if known_bad[at] or not power[at].is_finite() { F32.nan() } else { power[at] }
  }))
}

// Returns what each channel is divided by, or NaN if it's uncalibrated. The bandpass is first
// scaled by a power of two, so that its mean exponent is 0.
fn gains_of(bandpass: [F32], protected: [Bool]) -> List<F32> {
  numbers = without(bandpass, bandpass.map(number => not (0.0 < number < F32.infinity())))
  exponents = without(numbers, protected)
    .filter(number => number.is_finite())
    .map(number => max(number.frexp().1 - 1, -126))
  mean = exponents.sum().floor_div(max(exponents.size, 1))
  List.filled_by(numbers.size, channel => {
    if protected[channel] { return 1.0 }
    gain = numbers[channel].ldexp(-mean)
    if gain < F32.smallest_normal() { F32.smallest_normal() } else { gain }
  })
}

fn divided(values: [F32], gains: [F32]) -> List<F32> {
  List.filled_by(values.size, channel => values[channel] / gains[channel])
}

fn within_range(value: F32) -> F32 {
  if value.abs() == F32.infinity() { F32.max_value().copysign(value) } else { value }
}

// Returns each usable reading of a channel that has another shortly before it, with that other.
// In a single spectrum, that's the reading of the unprotected channel before it in its group of 32.
fn changes_in(cells: Table, channel: Int, is_shared: [Bool], reach: Int) -> List<(F32, F32)> {
  if cells.size == 1 {
    if channel % 32 == 0 or not (is_shared[channel - 1] and is_shared[channel]) { return [] }
    pair = (cells[0][channel - 1], cells[0][channel])
    return if pair.0.is_finite() and pair.1.is_finite() { [pair] } else { [] }
  }

  times = usable_times(cells, channel, List.filled_by(cells.size, time => time))
  List
    .filled_by(times.size, at => at)
    .filter(at => at > 0 and times[at] - times[at - 1] <= reach)
    .map(at => (cells[times[at - 1]][channel], cells[times[at]][channel]))
}

// Whether enough of some channels' changes are up by 1, and enough are down by 1. Each count stops
// where an F32's would.
fn is_noisy(channels: [List<(F32, F32)>]) -> Bool {
  all = channels.sum(pairs => min(pairs.size, 1 << 24))
  [F32(1), -1.0].all(unit => {
    32 * channels.sum(pairs => min(pairs.count(pair => pair.1 - pair.0 == unit), 1 << 24)) > all
  })
}

// Returns 1 for each channel of noisy whole numbers, and 0 for the others.
fn rounding_steps(cells: Table, protected: [Bool], gains: [F32], block_times: Int) -> List<F32> {
  reach = min(blocks_of(cells.size, block_times)[0].size, 64)
  is_shared =
    List.filled_by(gains.size, channel => not protected[channel] and not gains[channel].is_nan())
  changes = List.filled_by(gains.size, channel => changes_in(cells, channel, is_shared, reach))
  is_whole = changes.map(pairs => pairs.all(((a, b)) => a == a.floor() and b == b.floor()))
  List.filled_by(gains.size, channel => channel).chunks(32).list().flat_map(group => {
    pooled = is_noisy(group.filter(at => is_shared[at] and is_whole[at]).map(at => changes[at]))
    group.map(at => {
      if is_whole[at] and if protected[at] { is_noisy(changes[at..at + 1]) } else { pooled } {
        F32(1)
      } else {
        F32(0)
      }
    })
  })
}

// Moves each reading of one time by up to half of its step, by a hash of which cell it is.
fn dither(row: [F32], time: Int, steps: [F32], protected: [Bool]) -> List<F32> {
  List.filled_by(row.size, channel => {
    key = if protected[channel] { 0 } else { channel }
    var hash = u32.wrap(time) *% 0x9E37_79B1 +% u32.wrap(key) *% 0x85EB_CA6B
    hash = (hash ^ (hash >> 16)) *% 0x7FEB_352D
    hash = (hash ^ (hash >> 15)) *% 0x846C_A68B
    moved = row[channel] + steps[channel] * ((F32(hash / 65_536) + 0.5) / 65_536.0 - 0.5)
    if moved.is_finite() { moved } else { row[channel] }
  })
}

// A straight line across the band, and the noise of the channels that are near it. `doubt` is
// the least noise that any one channel is taken to have.
pub data Line { center: F32, height: F32, slope: F32, noise: F32 = 0.0, doubt: F32 = 0.0 }

fn Line.offset(self, channel: Int) -> F32 { F32(channel) - @center }

fn Line.at(self, channel: Int) -> F32 { @between(F32(channel)) }

fn Line.between(self, place: F32) -> F32 { @height + @slope * (place - @center) }

fn Line.least_noise(self) -> F32 { 1.4826 / 131_072.0 * @height.abs() }

// NaN counts as infinite.
fn of_rank(values: [F32], rank: Int) -> F32 {
  values
    .map(value => if value.is_nan() { F32.infinity() } else { value })
    .sorted_by(value => value)[rank]
}

fn at_least(value: F32, least: F32) -> F32 {
  if value > least { value } else { least }
}

// Adds up a term for each of some places in a list. The order decides the rounding: every 16th
// place goes into one sum, and then the later half of the sums is added to the earlier until one is
// left.
fn total(places: [Int], term: fn(Int) -> F32) -> F32 {
  var sums = List.filled(16, F32(0))
  for at in places { sums[at % 16] += term(at) }
  for half in [8, 4, 2, 1] {
    for at in 0..half { sums[at] += sums[at + half] }
  }

  sums[0]
}

// Returns a time's quiet level, given its relative readings, with NaN for those that have no say.
pub fn quiet_level(row: [F32], error: F32) -> Line? {
  channels = List.filled_by(row.size, at => at).filter(at => row[at].is_finite())
  (count, lag) = (channels.size, channels.size / 6)
  if count < 32 { return none }

  slopes = List.filled_by(count - lag, at => {
    (low, high) = (channels[at], channels[at + lag])
    (row[high] - row[low]) / (F32(high) - F32(low))
  })

  (center, slope) = (F32(channels[count / 2]), of_rank(slopes, slopes.size / 2))
  height = of_rank(channels.map(at => row[at] - slope * (F32(at) - center)), count / 2)
  var line = Line { center, height, slope }
  spread = of_rank(channels.map(at => (row[at] - line.at(at)).abs()), 2 * count / 5)
  var reach = at_least((1.5 + 48.0 / F32(count)) * spread, line.least_noise())
  var per_channel = F32(0)
  for _ in 0..3 {
    offsets = channels.map(at => line.offset(at))
    excesses = channels.map(at => row[at] - line.at(at))
    is_near = List.filled_by(count, at => {
      excesses[at].abs() <= at_least(per_channel * offsets[at].abs(), reach)
    })

    (distance, leverage) = refit(edit line, offsets, excesses, is_near)
    per_channel = 4.5 * line.noise / leverage.sqrt()
    most = 4.5 * line.noise + error * line.height.abs()
    reach = at_least(if 4.0 * distance < most { 4.0 * distance } else { most }, 4.5 * line.noise)
  }

  line
}

// Moves a line by least squares to the points that are near it. Returns their mean distance from
// it, and the sum of their squared offsets from their mean.
fn refit(edit line: Line, offsets: [F32], excesses: [F32], is_near: [Bool]) -> (F32, F32) {
  near = List.filled_by(is_near.size, at => at).filter(at => is_near[at])
  count = total(near, _ => 1.0)
  (offset_sum, excess_sum) = (total(near, at => offsets[at]), total(near, at => excesses[at]))
  mean = offset_sum / count
  squares = total(near, at => offsets[at] * offsets[at])
  leverage = at_least(squares - mean * offset_sum, 1e-5 * squares)
  turn = (total(near, at => offsets[at] * excesses[at]) - mean * excess_sum) / leverage
  line.height += excess_sum / count - turn * mean
  line.slope += turn
  (line.center, line.height) = (line.center + mean.floor(), line.height + line.slope * mean.floor())

  distance = total(near, at => excesses[at].abs()) / count
  paired = near.filter(at => is_near.get(at + 2) == true)
  pairs = total(paired, _ => 1.0)
  step = total(paired, at => (excesses[at + 2] - excesses[at]).abs()) / pairs
  line.noise = at_least(
    if 4.0 * pairs >= count { 0.8862 * step } else { 1.2533 * distance },
    line.least_noise(),
  )
  line.doubt = at_least(2.0 * line.noise / count.sqrt(), line.least_noise())
  (distance, leverage)
}

// Returns the times that the noise across the band is measured at, each with its quiet level.
fn sampled_lines(lines: [Line?], block_times: Int) -> List<(Int, Line)> {
  reach = blocks_of(lines.size, block_times)[0].size
  fitted =
    List.filled_by(lines.size, time => lines[time].map(line => (time, line))).filter_map(one => one)
  together = fitted.filter(((time, _)) => {
    lines[max(time - reach, 0)..min(time + reach + 1, lines.size)].count(line => line is not none)
      > 1
  })

  chosen = if together.is_empty() { fitted } else { together }
  count = min(chosen.size, 32)
  List.filled_by(count, at => chosen[at * chosen.size / count])
}

// Returns the step from a channel to the next but one, at each sampled time when both are usable.
// It's NaN unless their mean is quiet.
fn quiet_steps(rows: Table, sampled: [(Int, Line)], channel: Int, error: F32) -> List<F32> {
  sampled.filter_map(((time, line)) => {
    own = rows[time][channel] - line.at(channel)
    next = (try rows[time].get(channel + 2)) - line.at(channel + 2)
    if not (own + next).is_finite() { return none }
    is_quiet = -1.5 * line.at(channel) < own + next <= error * line.at(channel)
    if is_quiet { (next - own).abs() } else { F32.nan() }
  })
}

fn is_clean(steps: [F32]) -> Bool { 4 * steps.count(step => step.is_finite()) >= steps.size }

// Returns the clean noise of each channel, if enough of them show it.
pub fn noise_across(rows: Table, lines: [Line?], error: F32, block_times: Int) -> List<F32>? {
  sampled = sampled_lines(lines, block_times)
  pairs = List.filled_by(rows[0].size, channel => quiet_steps(rows, sampled, channel, error))
  steps = pairs.chunks(32).list().flat_map(group => {
    all = group.flatten()
    is_group_clean = is_clean(all) and all.count(step => step.is_finite()) >= 8
    group.map(own => if is_clean(own) and is_group_clean { median(own) } else { F32.nan() })
  })

  measured = List.filled_by(steps.size, at => at).filter(at => steps[at].is_finite())
  if measured.size < 32 { return none }
  sigmas = measured.map(channel => 1.0484 * median(around(steps, channel, 31)))
  List.filled_by(steps.size, channel => {
    next = measured.partition_point(other => other < channel)
    if next == measured.size { return sigmas[next - 1] }
    if next == 0 or measured[next] == channel { return sigmas[next] }
    share = F32(channel - measured[next - 1]) / F32(measured[next] - measured[next - 1])
    sigmas[next - 1] + (sigmas[next] - sigmas[next - 1]) * share
  })
}

// The mean channel, excess and noise of the lowest cells of a group of channels. A line that's from
// `low` to `high` over the fitted one there is within half of the allowed error of them, and under
// `lowest`, they're over its limit.
data Floor { count: F32, place: F32, excess: F32, sigma: F32, lowest: F32, low: F32, high: F32 }

fn floor_of(row: [F32], channels: [Int], line: Line, sigmas: [F32], error: F32) -> Floor {
  excesses = List.filled_by(row.size, at => row[at] - line.at(at))
  near = channels.filter(at => excesses[at].abs() <= 8.0 * (error * line.at(at)) + 6.0 * sigmas[at])
  least = near.map(at => excesses[at]).sorted_by(excess => excess).first() else F32.nan()
  cells = near.filter(at => excesses[at] - least <= error * line.at(at) + 6.0 * sigmas[at])
  count = total(cells, _ => 1.0)
  (place, excess) = (total(cells, at => F32(at)) / count, total(cells, at => excesses[at]) / count)
  (quiet, sigma) = (line.between(place), total(cells, at => sigmas[at]) / count)
  (mean, doubt) = (quiet + excess, 4.0 * sigma / count.sqrt())
  Floor {
    count,
    place,
    excess,
    sigma,
    lowest: mean / (1.0 + error) - quiet,
    low: (mean - doubt) / (1.0 + 0.5 * error) - quiet,
    high: (mean + doubt) / (1.0 - 0.5 * error) - quiet,
  }
}

fn Floor.is_held(self, lift: Line, slack: F32) -> Bool {
  @low - slack <= lift.between(@place) <= @high + slack
}

fn Floor.vote(self, lift: Line, slack: F32) -> F32 {
  if @is_held(lift, slack) {
    @count
  } else if lift.between(@place) >= @lowest {
    -@count
  } else {
    0.0
  }
}

// Returns the floors that come after a jump up, and before the next jump down or gap.
fn raised(floors: [Floor], line: Line, lift: Line, error: F32, size: Int) -> List<Bool> {
  excesses = floors.map(one => one.excess - lift.between(one.place))
  var found: List<Bool> = [false]
  for at in 1..floors.size {
    rise = excesses[at] - excesses[at - 1]
    jump = 0.8 * (error * line.between(floors[at].place)) + 3.0 * floors[at].sigma
    is_next = (floors[at].place - floors[at - 1].place).abs() <= 1.5 * F32(size)
    found.push(is_next and (rise > jump or (found[at - 1] and rise >= -jump)))
  }

  found
}

// Returns the fitted line, unless part of the band strays from it, and another line is within half
// of the allowed error of that part and of most of the band.
pub fn second_look(row: [F32], line: Line, sigmas: [F32], error: F32) -> Line {
  size = 32 * row.size.ceil_div(32 * 16)
  groups = List
    .filled_by(row.size, at => at)
    .chunks(size)
    .map(group => { group.filter(at => (row[at] - line.at(at)).is_finite()) })

  floors = groups.map(group => floor_of(row, group, line, sigmas, error))
  present = List.filled_by(groups.size, at => at).filter(at => not groups[at].is_empty())
  strays = present.filter(at => {
    one = floors[at]
    one.excess.abs() > 0.6 * (error * line.between(one.place)) + 3.0 * one.sigma
      and (2.0 * one.count > F32(groups[at].size) or at == present.first() or at == present.last())
  })

  if strays.is_empty() { return line }
  (slack, steepest) = (line.least_noise(), error * line.height.abs() / 60.0)
  var best: Line? = none
  var most = 0.5 * total(List.filled_by(groups.size, at => at), at => F32(groups[at].size))
  for from in floors {
    for to in floors {
      slope = (to.high - from.low) / (to.place - from.place)
      bounded = if slope > steepest {
        steepest
      } else if slope < -steepest {
        -steepest
      } else {
        slope
      }

      lift = Line { center: from.place, height: from.low, slope: bounded }
      votes = floors.map(one => one.vote(lift, slack)).sum()
      if votes > most { (best, most) = (lift, votes) }
    }
  }

  lift = best else return line
  span = present[present.size - 1] - present[0] + 1
  if 2 * floors.count(one => one.is_held(lift, slack)) <= span { return line }
  up = raised(floors, line, lift, error, size)
  down = raised(floors.reversed(), line, lift, error, size).reversed()
  if not strays.any(at => floors[at].is_held(lift, slack) and not up[at] and not down[at]) {
    return line
  }

  Line { ..line, height: line.height + lift.between(line.center), slope: line.slope + lift.slope }
}

// Returns the cells of each time that are too far above its quiet level.
fn above_bandpass(
  rows: Table,
  dithered: Table,
  given: List<F32>?,
  settings: Settings,
) -> List<List<Bool>> {
  if settings.bandpass is none { return rows.map(row => row.map(_ => false)) }
  error = settings.bandpass_error
  lines = dithered.map(row => quiet_level(row, error))
  estimated = noise_across(dithered, lines, error, settings.block_times)
  List.filled_by(rows.size, time => {
    row = rows[time]
    line = lines[time] else return row.map(_ => false)
    sigmas = given
      else estimated.map(all => all.map(sigma => at_least(sigma, line.doubt)))
      else row.map(_ => line.noise)
    final = second_look(row, line, sigmas, error)
    List.filled_by(row.size, channel => {
      level = final.at(channel)
      level > 0.0 and row[channel] - level > error * level + settings.threshold * sigmas[channel]
    })
  })
}

// Returns the times that are in each block.
fn blocks_of(times: Int, block_times: Int) -> List<List<Int>> {
  count = times.ceil_div(block_times)
  List.filled_by(count, block => {
    start = block * times / count
    List.filled_by((block + 1) * times / count - start, step => start + step)
  })
}

fn center(block: [Int]) -> F64 { F64(block[0] + block[block.size - 1]) / 2.0 }

fn usable_times(cells: Table, channel: Int, times: [Int]) -> List<Int> {
  times.filter(time => 0 <= time < cells.size and cells[time][channel].is_finite())
}

// A block with fewer usable cells than this is thin.
fn enough_for(block: [Int]) -> Int { min(5, block.size / 2) }

// Returns some times, and then the usable ones within reach on each side of them, nearest first.
fn with_nearby(cells: Table, channel: Int, times: [Int], reach: Int) -> List<Int> {
  sorted = times.sorted()
  nearby = List.filled_by(2 * reach, at => {
    if at % 2 == 0 { sorted[0] - 1 - at / 2 } else { sorted[times.size - 1] + 1 + at / 2 }
  })

  times + usable_times(cells, channel, nearby)
}

// Returns those of some usable times at which a channel isn't far above its median.
fn without_bright(cells: Table, channel: Int, times: [Int]) -> List<Int> {
  if times.size < 5 { return times }
  (middle, count) = (median(times.map(time => cells[time][channel])), F32(times.size))
  depths =
    times.map(time => middle - cells[time][channel]).filter(depth => 0.0 < depth < F32.infinity())
  rough = depths.sum() / (0.5 * count)
  spread = depths.filter(depth => depth <= 4.0 * rough).sum() / (0.5 * count)
  limit = spread * if count <= 12.0 { 10.0 } else { 4.0 + 1000.0 / (count * count) }
  in_all = times.map(time => cells[time][channel] - middle).filter(height => height > limit).sum()
  if not (in_all > (2.5 + count / 64.0) * limit) { return times }
  times.filter(time => not (cells[time][channel] - middle > limit))
}

// Returns the times that a block's median is taken from.
fn sampled_times(cells: Table, channel: Int, block: [Int]) -> List<Int> {
  (own, enough) = (usable_times(cells, channel, block), enough_for(block))
  if own.is_empty() or own.size >= enough { return without_bright(cells, channel, own) }
  near = with_nearby(cells, channel, own, enough)
  if near.size >= enough { return near[..enough] }
  next = with_nearby(cells, channel, near, block.size).get(near.size) else return near
  others = with_nearby(cells, channel, [next], enough)
  if others.size >= enough { others[..enough] } else { near }
}

// Whether a block has just one usable cell in a channel, with no other within the block's length.
fn is_lone(cells: Table, channel: Int, block: [Int]) -> Bool {
  own = usable_times(cells, channel, block)
  own.size == 1 and with_nearby(cells, channel, own, block.size).size == 1
}

fn or_else(values: [F32], fallbacks: [F32]) -> List<F32> {
  List.filled_by(values.size, at => if values[at].is_finite() { values[at] } else { fallbacks[at] })
}

// Returns one channel's level at the center of each block.
fn levels_of(cells: Table, channel: Int, blocks: [List<Int>]) -> List<F32> {
  sampled = blocks.map(block => sampled_times(cells, channel, block))
  medians = sampled.map(times => median(times.map(time => cells[time][channel])))
  offsets = List.filled_by(blocks.size, block => {
    var sum = F32(0)
    for time in sampled[block] { sum += F32(F64(time) - center(blocks[block])) }
    sum / F32(sampled[block].size)
  })

  trusted = without(medians, blocks.map(block => is_lone(cells, channel, block)))
  List.filled_by(blocks.size, block => {
    from = if block > 0 and trusted[block - 1].is_finite() { block - 1 } else { block }
    to = if block + 1 < blocks.size and trusted[block + 1].is_finite() { block + 1 } else { block }
    elapsed = F32(center(blocks[to]) - center(blocks[from])) + (offsets[to] - offsets[from])
    drift = (medians[to] - medians[from]) / elapsed
    if drift.is_finite() { medians[block] - drift * offsets[block] } else { medians[block] }
  })
}

// Returns how far each of a channel's readings is above a point between its two middle ones.
fn excesses_of(cells: Table, channel: Int) -> List<F32> {
  values = cells.map(row => row[channel])
  sorted = values.filter(value => value.is_finite()).sorted_by(value => value)
  half = sorted.size / 2
  middle = if half == 0 { F32.nan() } else { 0.5 * sorted[half - 1] + 0.5 * sorted[half] }
  values.map(value => value - middle)
}

fn median_at(values: [F32], times: [Int]) -> F32 { median(times.map(time => values[time])) }

// Returns the spread of each list of levels. The last list is the whole section's.
fn spreads_of(series: [List<F32>], sampled: [Int]) -> List<F32> {
  own = series.map(levels => {
    middle = median_at(levels, sampled)
    median_at(levels.map(level => (level - middle).abs()), sampled)
  })

  if own.count(spread => spread.is_finite()) <= 3 { return own }
  List.filled_by(own.size, at => {
    least = median(own) * if at == own.size - 1 { 0.5 } else { 1.5 }
    if own[at] < least { least } else { own[at] }
  })
}

fn without_outliers(series: [List<F32>], sampled: [Int]) -> List<List<F32>> {
  spreads = spreads_of(series, sampled)
  List.filled_by(series.size, at => {
    middle = median_at(series[at], sampled)
    without(series[at], series[at].map(level => not ((level - middle).abs() <= 3.5 * spreads[at])))
  })
}

// Returns each of the times that has a level, with the mean step from the one before it.
fn steps_at(levels: [F32], times: [Int]) -> List<(Int, F32)> {
  present = times.filter(time => levels[time].is_finite())
  List.filled_by(present.size, at => {
    time = present[at]
    before = present.get(at - 1) else return (time, F32.nan())
    (time, (levels[time] - levels[before]) / (F32(time) - F32(before)))
  })
}

// Adds up the steps from each level to the next, less the median step.
fn flattened(levels: [F32], sampled: [Int]) -> List<F32> {
  usual = median(steps_at(levels, sampled).map(((_, step)) => step))
  var sums = List.filled(levels.size, F32.nan()), sum = F32(0)
  for (time, step) in steps_at(levels, List.filled_by(levels.size, at => at)) {
    if (step - usual).is_finite() { sum += step - usual }
    sums[time] = sum
  }

  sums
}

// Fits a line by least squares, to the values at those times that are smaller than `limit`.
fn slope_of(values: [F32], times: [Int], limit: F32) -> F32 {
  var count = F32(0), offsets = F32(0), squares = F32(0), sum = F32(0), products = F32(0)
  for time in times.filter(time => values[time].abs() < limit) {
    offset = F32(time - times[0])
    count += 1.0
    offsets += offset
    squares += offset * offset
    sum += values[time]
    products += offset * values[time]
  }

  (products - offsets / count * sum) / (squares - offsets / count * offsets)
}

// Returns the slope of each channel of a section, given a list of excesses for each.
fn section_slopes(channels: [List<F32>]) -> List<F32> {
  times = List.filled_by(channels[0].size, time => time)
  groups = channels.chunks(32).list()
  var series = groups.map(group => times.map(time => median(group.map(own => own[time]))))
  overall = times.map(time => median(series.map(levels => levels[time])))
  series.push(overall)
  usable = times.filter(time => overall[time].is_finite())
  count = min(usable.size, 64)
  sampled = List.filled_by(count, at => usable[at * usable.size / count])
  spreads = spreads_of(series, sampled)
  flat = without_outliers(series, sampled).map(levels => flattened(levels, sampled))
  kept = without_outliers(flat, sampled)
  var slopes = List<F32>(), agreement = 0, majority = 0, votes = 0
  for at, group in groups {
    own = times.filter(time => kept[at][time].is_finite())
    both = own.filter(time => kept[groups.size][time].is_finite())
    chosen = if 2 * both.size >= own.size { both } else { own }
    found = group.map(excesses => slope_of(excesses, chosen, 24.0 * spreads[at]))
    (rising, falling) = (found.count(slope => slope > 0.0), found.count(slope => slope < 0.0))
    agreement += (rising - falling).pow(2)
    majority += rising - falling
    votes += rising + falling
    slopes.extend(found)
  }

  is_clear = agreement > 2 * votes or majority.pow(2) > 6 * votes
  if is_clear and usable.size >= 10 { return slopes }
  slopes.map(slope => if slope.is_finite() { 0.0 } else { slope })
}

// Returns each channel's rise from one time to the next, which is 0 unless the grid is one block.
pub fn drifts(cells: Table, protected: [Bool], block_times: Int, reach: Int) -> List<F32> {
  channels = protected.size
  level = List.filled(channels, F32(0))
  if cells.size > block_times or channels < 32 { return level }
  open = cells.map(row => without(row, protected))
  excesses = List.filled_by(channels, channel => excesses_of(open, channel))

  // Groups of 32 channels are cut into sections, as times are into blocks.
  slopes = blocks_of(channels.ceil_div(32), 16).flat_map(groups => {
    section_slopes(excesses[32 * groups[0]..].first_items(32 * groups.size))
  })

  or_else(running_median(slopes, protected, max(reach, 31)), level)
}

// Carries each reading along its channel's drift, to the center of the first block.
fn without_drift(cells: Table, drift: [F32], first: [Int]) -> Table {
  List.filled_by(cells.size, time => List.filled_by(drift.size, channel => {
    cells[time][channel] - drift[channel] * F32(F64(time) - center(first))
  }))
}

pub fn background(cells: Table, protected: [Bool], block_times: Int, reach: Int) -> Table {
  blocks = blocks_of(cells.size, block_times)
  drift = drifts(cells, protected, block_times, reach)
  steady = without_drift(cells, drift, blocks[0])
  by_channel = List.filled_by(protected.size, channel => levels_of(steady, channel, blocks))
  trusted = List.filled_by(blocks.size, block => {
    lone = List.filled_by(protected.size, channel => is_lone(cells, channel, blocks[block]))
    smooth(without(by_channel.map(channel => channel[block]), lone), protected, reach)
  })

  levels = List.filled_by(blocks.size, block => {
    or_else(trusted[block], smooth(by_channel.map(channel => channel[block]), protected, reach))
  })

  var rows: Table = []
  for block, times in blocks {
    for time in times {
      offset = F32(F64(time) - center(times))
      near_then_far = if offset < 0.0 { [block - 1, block + 1] } else { [block + 1, block - 1] }
      rows.push(List.filled_by(protected.size, channel => {
        level = levels[block][channel]
        for other in near_then_far {
          if other < 0 or other >= blocks.size { continue }
          slope = (trusted[other][channel] - level) / F32(center(blocks[other]) - center(times))
          if slope.is_finite() { return level + slope * offset }
        }

        level + drift[channel] * offset
      }))
    }
  }

  rows
}

pub fn noise(
  cells: Table,
  base: Table,
  protected: [Bool],
  block_times: Int,
  reach: Int,
) -> List<F32> {
  blocks = blocks_of(cells.size, block_times)
  steady = without_drift(cells, drifts(cells, protected, block_times, reach), blocks[0])
  var trusted = List<F32>(), all = List<F32>()
  for channel in 0..protected.size {
    kept =
      blocks.map(block => without_bright(steady, channel, usable_times(steady, channel, block)))
    by_block = kept.map(times => median(times.map(time => {
      distance = (cells[time][channel] - base[time][channel]).abs()
      least = base[time][channel].abs() / 131_072.0
      if distance < least { least } else { distance }
    })))

    thin = blocks.map(block => usable_times(cells, channel, block).size < enough_for(block))
    not_lone = without(by_block, blocks.map(block => is_lone(cells, channel, block)))
    without_thin = median(without(not_lone, thin))
    trusted.push(if without_thin.is_nan() { median(not_lone) } else { without_thin })
    all.push(median(by_block))
  }

  distances =
    or_else(running_median(trusted, protected, reach), running_median(all, protected, reach))
  distances.map(distance => 1.4826 * distance)
}

// Returns a usable reading's excess in 8192ths of the threshold for one cell, rounded toward 0.
pub fn score(reading: F32, base: F32, sigma: F32, threshold: F32) -> Int? {
  if reading.is_nan() { return none }
  unit = sigma * (threshold / 8192.0)
  excess = (reading - base)
    / if unit > F32.smallest_normal() { unit } else { F32.smallest_normal() }
  if excess.is_nan() { 8193 } else { excess.to_int_clamped(-8192, 8193) }
}
