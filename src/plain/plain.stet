// The plain version: a cell at a time, with no vectors, threads or running sums. It says what the
// answer is, and only tests, claims and the benchmark use it. It must share no code with the rest,
// so it has its own copy of every constant.

// These are in the order that the steps use them, and the last has the helpers that they share.
part relative, dither, above, quiet_level, band_noise, second_look
part drift, background, noise, lists

import ../report/report { Reason }
import ../settings { Settings }

// Returns each cell's reason, in the readings' order, for input that `flag` accepts.
pub fn reasons(
  power: [F32],
  channels: Int,
  known_bad: [Bool]?,
  protected_channels: [Int],
  settings: Settings,
) -> List<Reason> {
  incoming = List.filled_by(power.size, at => known_bad is some(flags) and flags[at])
  protected = List.filled_by(channels, channel => protected_channels.has(channel))
  relative = Relative.of(readings(power, incoming, channels), protected, settings)
  above = above_bandpass(relative, protected, settings)
  scores = scores_of(relative, above, protected, settings)

  var found = by_single_cells(power, incoming, above.flatten(), scores)
  flag_runs(edit found, scores, protected, settings)
  join_flags(edit found, protected, settings)
  drop_busy_times(edit found, protected, settings.busy_share)
  found
}

// A cell that's exactly at the threshold for one cell has this score.
const full_scale = 8192

// Returns how far each cell is above its background, or none if it's unusable or above the
// bandpass. Those cells have no say in the background or the noise.
fn scores_of(
  relative: Relative,
  above: [List<Bool>],
  protected: [Bool],
  settings: Settings,
) -> List<Int?> {
  (block_times, reach, channels) = (settings.block_times, settings.channel_reach, protected.size)
  cells = List.filled_by(above.size, time => without(relative.dithered[time], above[time]))
  base = background(cells, protected, block_times, reach)
  sigmas = relative.noise else noise(cells, base, protected, block_times, reach)
  List.filled_by(cells.size * channels, at => {
    (time, channel) = (at / channels, at % channels)
    if above[time][channel] { return none }
    score(
      relative.readings[time][channel],
      base[time][channel],
      sigmas[channel],
      settings.threshold,
    )
  })
}

// A score is rounded toward 0. It's never more than a threshold under the background, and one that
// overflows is over the threshold.
fn score(reading: F32, base: F32, sigma: F32, threshold: F32) -> Int? {
  if reading.is_nan() { return none }
  unit = sigma * (threshold / F32(full_scale))
  excess = (reading - base) / at_least(unit, F32.smallest_normal())
  if excess.is_nan() { full_scale + 1 } else { excess.to_int_clamped(-full_scale, full_scale + 1) }
}

// Returns the reasons that need no window. The first that applies is the one that's given.
fn by_single_cells(power: [F32], incoming: [Bool], above: [Bool], scores: [Int?]) -> List<Reason> {
  List<Reason>.filled_by(power.size, at => {
    if incoming[at] { return :known_bad }
    if not power[at].is_finite() { return :not_finite }
    if above[at] { return :above_bandpass }
    excess = scores[at] else return :uncalibrated
    if excess > full_scale { :blip } else { :clean }
  })
}

// Slides windows of 2, 4, 8 cells and so on, each along time and then along frequency.
fn flag_runs(edit found: [Reason], scores: [Int?], protected: [Bool], settings: Settings) {
  var length = 2, exact_threshold = F64(full_scale) / settings.falloff
  while length <= settings.longest_window {
    threshold = exact_threshold.to_int() else panic("it's below full_scale")
    flag_time_runs(edit found, scores, protected.size, length, threshold)
    flag_frequency_runs(edit found, scores, protected, length, threshold)
    length *= 2
    exact_threshold /= settings.falloff
  }
}

fn flag_time_runs(
  edit found: [Reason],
  scores: [Int?],
  channels: Int,
  length: Int,
  threshold: Int,
) {
  for channel in 0..channels {
    cells = List.filled_by(found.size / channels, time => {
      at = time * channels + channel
      seen(scores[at], found[at], :time_run)
    })

    for time, is_hit in runs(cells, length, threshold) {
      if is_hit { found[time * channels + channel] = :time_run }
    }
  }
}

fn flag_frequency_runs(
  edit found: [Reason],
  scores: [Int?],
  protected: [Bool],
  length: Int,
  threshold: Int,
) {
  channels = protected.size
  for time in 0..found.size / channels {
    cells = List.filled_by(channels, channel => {
      at = time * channels + channel
      if protected[channel] { Cell.flagged } else { seen(scores[at], found[at], :frequency_run) }
    })

    for channel, is_hit in runs(cells, length, threshold) {
      if is_hit { found[time * channels + channel] = :frequency_run }
    }
  }
}

// How a window sees a cell. `in_run` means that a shorter window flagged it, in the same direction.
pub type Cell = open(Int) | in_run | flagged

fn seen(excess: Int?, reason: Reason, direction: Reason) -> Cell {
  if reason == :clean and excess is some(value) { return :open(value) }
  if reason == direction { :in_run } else { :flagged }
}

// Returns those of some cells in a row that one length of window flags.
pub fn runs(cells: [Cell], length: Int, threshold: Int) -> List<Bool> {
  var found = List.filled(cells.size, false)
  for start in 0..cells.size - length + 1 {
    var sum = 0, limit = threshold * length
    for cell in cells[start..start + length] {
      match cell {
        :open(score) => sum += score
        :in_run => limit -= threshold
        :flagged => limit -= threshold / 2
      }
    }

    if sum > limit {
      for at in start..start + length { found[at] = cells[at] is :open(_) }
    }
  }

  found
}

// Fills the short gaps between flags, along time and along frequency.
fn join_flags(edit found: [Reason], protected: [Bool], settings: Settings) {
  (times, channels) = (found.size / protected.size, protected.size)
  is_anchor = found.map(reason => reason is :above_bandpass | :blip | :time_run | :frequency_run)
  for channel in 0..channels {
    anchors = List.filled_by(times, time => is_anchor[time * channels + channel])
    for time, is_gap in gaps(anchors, settings.join_times) {
      at = time * channels + channel
      if is_gap and found[at] == :clean { found[at] = :joined }
    }
  }

  for time in 0..times {
    anchors = List.filled_by(channels, c => is_anchor[time * channels + c] and not protected[c])
    for channel, is_gap in gaps(anchors, settings.join_channels) {
      at = time * channels + channel
      if is_gap and found[at] == :clean and not protected[channel] { found[at] = :joined }
    }
  }
}

// Returns the cells that are in a gap of at most `longest` between two anchors.
pub fn gaps(anchors: [Bool], longest: Int) -> List<Bool> {
  var found = List.filled(anchors.size, false), last: Int? = none
  for at, is_anchor in anchors {
    if not is_anchor { continue }
    if last is some(before) and at - before - 1 <= longest { found[before + 1..at].fill(true) }
    last = at
  }

  found
}

fn drop_busy_times(edit found: [Reason], protected: [Bool], busy_share: F64) {
  for time in 0..found.size / protected.size {
    edit row = found.chunk(time, protected.size)
    if not is_busy(row, protected, busy_share) { continue }
    for channel, edit reason in row {
      if reason == :clean and not protected[channel] { reason = :busy_time }
    }
  }
}

fn is_busy(row: [Reason], protected: [Bool], busy_share: F64) -> Bool {
  open = List.filled_by(row.size, at => at).filter(at => not protected[at]).map(at => row[at])
  sky = open.filter(reason => reason is not :known_bad | :not_finite | :uncalibrated)
  spoiled =
    sky.count(reason => reason is :above_bandpass | :blip | :time_run | :frequency_run | :joined)
  not sky.is_empty() and F64(spoiled) / F64(sky.size) > busy_share
}
