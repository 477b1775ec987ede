// Measures how much clean data is lost, and how much interference is caught, over many drawn
// observations of each kind. One observation says little, since a wrong background is rare and then
// costs many cells. test/rates.sh runs it.

import parallel
import random
import rfi { Settings }
import ./cases { Case }

const trials = 400

// The first five have a faint streak, and the next two a bright flash among missing times. The rest
// are scans of one block, with a burst.
type Kind =
  | whole_band
  | comb
  | scattered_channels
  | missing_bands
  | any_reach
  | burst
  | protected_blips
  | short_drift
  | short_drift_with_gaps
  | short_drift_with_long_burst
  | short_level_with_long_burst
  | drift_in_a_long_block

// `is_spoiled` has the cells with interference.
data Trial { case: Case, is_spoiled: List<Bool> }

// Makes noise of 1 on a band that slopes, with a gain that drifts.
fn Trial.new(times: Int, channels: Int, edit rng: random.Rng) -> Trial {
  (slope, drift) = (rng.normal() * rng.float().powi(3), 0.02 * rng.float() - 0.01)
  power = List.filled_by(times * channels, at => {
    F32(5000.0 + slope * F64(at % channels) + drift * F64(at / channels) + rng.normal())
  })

  nothing = List.filled(power.size, false)
  case = Case { power, channels, known_bad: nothing, protected: [], settings: Settings {} }
  Trial { case, is_spoiled: nothing }
}

fn Trial.spoil(edit self, time: Int, channel: Int, strength: F32) {
  @case.power[time * @case.channels + channel] += strength
  @is_spoiled[time * @case.channels + channel] = true
}

// The missing channels are known bad or protected, and another has a streak as faint as the noise.
fn with_streak(is_missing: [Bool], edit rng: random.Rng) -> Trial {
  (times, channels) = (rng.between(128, 300), is_missing.size)
  all = List.filled_by(channels, channel => channel)
  var trial = Trial.new(times, channels, edit rng)
  if rng.chance(0.7) {
    trial.case.known_bad = List.filled_by(times * channels, at => is_missing[at % channels])
  } else {
    trial.case.protected = all.filter(channel => is_missing[channel])
  }

  present = all.filter(channel => not is_missing[channel])
  if rng.choice(present) is some(channel) {
    for time in 0..times { trial.spoil(time, channel, 1.0) }
  }

  trial
}

// A scan has a long known bad stretch, with a few good times in it or just before it. One of those
// has bright interference in that share of the channels.
fn with_flash(channels: Int, share: F64, edit rng: random.Rng) -> Trial {
  times = rng.between(65, 200)
  good_times = rng.between(24, times - 8)
  start = good_times + rng.below(min(30, times - good_times - 4))
  end = start + rng.between(1, 4)
  is_reversed = rng.chance(0.5)
  var trial = Trial.new(times, channels, edit rng)
  for step in good_times..times {
    time = if is_reversed { times - 1 - step } else { step }
    trial.case.known_bad.chunk(time, channels).fill(not (start <= step < end))
    for channel in 0..channels {
      if step == end - 1 and rng.chance(share) { trial.spoil(time, channel, 1000.0) }
    }
  }

  trial
}

// Returns runs of missing and present items in turn, each no longer than its limit.
fn in_runs(size: Int, most_missing: Int, most_present: Int, edit rng: random.Rng) -> List<Bool> {
  var items = List<Bool>(), is_missing = rng.chance(0.5)
  while items.size < size {
    items.grow_by(1 + rng.below(if is_missing { most_missing } else { most_present }), is_missing)
    is_missing = not is_missing
  }

  items.truncate(size)
  items
}

// Makes a scan of one block, whose gain drifts by up to `most_drift`, and by different amounts
// across the band.
fn short_scan(times: Int, most_drift: F64, edit rng: random.Rng) -> Trial {
  channels = rng.between(32, 700)
  var trial = Trial.new(times, channels, edit rng)
  (slope, phase) = (rng.normal() * rng.float().powi(3), 7.0 * rng.float())
  (drift, scale) = (most_drift * rng.float().powi(2), 150.0 + 1000.0 * rng.float())
  for at, edit reading in trial.case.power {
    (elapsed, channel) = (F64(at / channels) / F64(times), F64(at % channels))
    rise = drift * (phase + channel / scale).sin() * elapsed
    reading = F32(5000.0 + slope * channel + rise + rng.normal())
  }

  trial
}

// The burst is as likely to be at either end of the scan as anywhere else.
fn Trial.add_burst(edit self, length: Int, strength: F64, edit rng: random.Rng) {
  latest = @is_spoiled.size / @case.channels - length
  start = [0, rng.below(latest), latest][rng.below(3)]
  for time in start..start + length {
    for channel in 0..@case.channels { @spoil(time, channel, F32(strength)) }
  }
}

// Marks a stretch of times in part or all of the band, or every other time, or some channels, or
// scattered cells.
fn Trial.add_gaps(edit self, edit rng: random.Rng) {
  (times, channels) = (@is_spoiled.size / @case.channels, @case.channels)
  (shape, length, span) = (rng.below(5), rng.below(times / 2), rng.below(2 * channels))
  start = rng.below(times - length + 1)
  is_dead = in_runs(channels, 20, 50, edit rng)
  for at, edit is_bad in @case.known_bad {
    (time, channel) = (at / channels, at % channels)
    is_bad = match shape {
      0 | 1 => start <= time < start + length and channel < span
      2 => time % 2 == 1
      3 => is_dead[channel]
      else => rng.chance(0.3)
    }
  }
}

fn draw(kind: Kind, seed: Int) -> Trial {
  var rng = random.new(seed)
  channels = rng.between(32, 250)
  match kind {
    :whole_band => with_streak(List.filled(channels, false), edit rng)
    :comb => {
      period = rng.between(2, 6)
      with_streak(List.filled_by(channels, channel => channel % period != 0), edit rng)
    }
    :scattered_channels => {
      share = 0.8 * rng.float()
      with_streak(List.filled_by(channels, _ => rng.chance(share)), edit rng)
    }
    :missing_bands => with_streak(in_runs(channels, 50, 100, edit rng), edit rng)
    :any_reach => {
      var trial = with_streak(in_runs(4 * channels, 50, 500, edit rng), edit rng)
      trial.case.settings.channel_reach = 8 + rng.below(8 << rng.below(9))
      trial
    }
    :burst => with_flash(channels, 1.0, edit rng)
    :protected_blips => {
      var trial = with_flash(channels, 0.5, edit rng)
      trial.case.protected = List.filled_by(channels, channel => channel)
      trial
    }
    :short_drift => {
      var trial = short_scan(rng.between(10, 64), 20.0, edit rng)
      trial.add_burst(1, 1.5, edit rng)
      trial
    }
    :short_drift_with_gaps => {
      var trial = short_scan(rng.between(20, 64), 20.0, edit rng)
      trial.add_burst(1, 2.0, edit rng)
      trial.add_gaps(edit rng)
      trial
    }
    :short_drift_with_long_burst => {
      times = rng.between(10, 64)
      var trial = short_scan(times, 20.0, edit rng)
      trial.add_burst(times / 3, 1000.0, edit rng)
      trial
    }
    :drift_in_a_long_block => {
      times = rng.between(65, 400)
      var trial = short_scan(times, 20.0, edit rng)
      trial.add_burst(rng.between(1, times / 3), 10.0, edit rng)
      trial.case.settings.block_times = times
      trial
    }
    :short_level_with_long_burst => {
      times = rng.between(10, 64)
      var trial = short_scan(times, 0.0, edit rng)
      trial.add_burst(times / 3, 1.0 + rng.float(), edit rng)
      trial
    }
  }
}

data Count { cells: Int = 0, flagged: Int = 0 }

// Counts the usable cells that are clean, and those that are spoiled.
fn Trial.counts(self) -> [Count; 2] {
  var counts = [Count {}; 2]
  for at, is_flagged in @case.flags().mask {
    if @case.known_bad[at] { continue }
    edit count = counts[Int(@is_spoiled[at])]
    count.cells += 1
    count.flagged += Int(is_flagged)
  }

  counts
}

fn percent_flagged(counts: [Count]) -> F64 {
  100.0 * F64(counts.sum(count => count.flagged)) / F64(counts.sum(count => count.cells))
}

fn main() -> u8 {
  var has_failed = false
  for kind in Kind.all {
    counts = parallel.filled_by(trials, seed => draw(kind, seed).counts())
    lost = percent_flagged(counts.map(pair => pair[0]))
    caught = percent_flagged(counts.map(pair => pair[1]))
    is_good = lost < 0.1
      and caught
        >= if kind is :burst | :protected_blips | :short_drift_with_long_burst {
          100.0
        } else {
          95.0
        }

    verdict = if is_good { "ok" } else { "FAILED" }
    Console.print("{kind}: lost {lost.to_fixed(3)}%, caught {caught.to_fixed(2)}%: {verdict}")
    if not is_good { has_failed = true }
  }

  u8(has_failed)
}
