// A short scan's drift is followed, and that hides no interference.

import random
import ./checks { Checks, Limits }
import ./scans { Cell, Scan }
import ./trials { Trial, in_runs }

pub fn check(edit checks: Checks) {
  even_drifts(edit checks)
  spoiled_drifts(edit checks)
  drawn_drifts(edit checks)
}

fn even_drifts(edit checks: Checks) {
  for times in [10, 15, 38, 64] {
    for drift in [0.0, 1.0, 3.0, -10.0] {
      checks.scan("a drift of {drift} in {times} times", Scan { times }, (time, _) => {
        :clean(drift * F64(time) / F64(times))
      })
    }
  }

  wide = Scan { times: 38, channels: 1024 }
  checks.scan("a drift that grows across the band", wide, (time, channel) => {
    :clean((1.0 + 4.0 * F64(channel) / 1023.0) * F64(time) / 38.0)
  })

  // This is the hardest drift to tell from a burst. One that's mistaken costs much of its scan.
  (shortest, limits) = (Scan { times: 10, draws: 10_000 }, Limits { most_lost: 0.003 })
  checks.scan("a faint drift in the shortest scan", shortest, limits, (time, _) => {
    :clean(F64(time) / 10.0)
  })
}

// A drift of 3 in 38 times.
fn rise(time: Int) -> F64 { 3.0 * F64(time) / 38.0 }

fn with_bad_start(time: Int, junk: F32) -> Cell {
  if time < 4 { :junk(junk) } else { :clean(rise(time)) }
}

fn spoiled_drifts(edit checks: Checks) {
  scan = Scan { times: 38 }
  checks.scan("a faint burst in a drift", scan, Limits { least_caught: 95.0 }, (time, _) => {
    if time == 2 { :spoiled(rise(time) + 1.5) } else { :clean(rise(time)) }
  })

  checks.scan("a streak in a drift", scan, Limits { least_caught: 90.0 }, (time, channel) => {
    if channel == 100 { :spoiled(rise(time) + 2.0) } else { :clean(rise(time)) }
  })

  checks.scan("a known bad start in a drift", scan, (time, _) => with_bad_start(time, 0.0))
  reasons = [F32(0), F32.nan(), 1e6].map(junk => List.filled_by(scan.draws, seed => {
    scan.draw(seed, (time, _) => with_bad_start(time, junk)).case.flags().reasons
  }))

  checks.report("what that start holds changes nothing", reasons.all(other => other == reasons[0]))
}

// These are scans of one block, each with a burst. `least_caught` is a percentage of that.
table Kind                    | least_caught: F64 {
  short_drift                 | 95.0
  short_drift_with_gaps       | 95.0
  short_drift_with_long_burst | 100.0
  short_level_with_long_burst | 95.0
  drift_in_a_long_block       | 95.0
}

fn drawn_drifts(edit checks: Checks) {
  for kind in Kind.all {
    checks.trials(
      kind.name,
      400,
      Limits { least_caught: kind.least_caught },
      seed => draw(kind, seed),
    )
  }
}

fn draw(kind: Kind, seed: Int) -> Trial {
  var rng = random.new(seed)
  _ = rng.between(32, 250)  // Without this, each seed would make a different scan.
  match kind {
    :short_drift => {
      var trial = short_scan(rng.between(10, 64), 20.0, edit rng)
      add_burst(edit trial, 1, 1.5, edit rng)
      trial
    }
    :short_drift_with_gaps => {
      var trial = short_scan(rng.between(20, 64), 20.0, edit rng)
      add_burst(edit trial, 1, 2.0, edit rng)
      add_gaps(edit trial, edit rng)
      trial
    }
    :short_drift_with_long_burst => {
      times = rng.between(10, 64)
      var trial = short_scan(times, 20.0, edit rng)
      add_burst(edit trial, times / 3, 1000.0, edit rng)
      trial
    }
    :drift_in_a_long_block => {
      times = rng.between(65, 400)
      var trial = short_scan(times, 20.0, edit rng)
      add_burst(edit trial, rng.between(1, times / 3), 10.0, edit rng)
      trial.case.settings.block_times = times
      trial
    }
    :short_level_with_long_burst => {
      times = rng.between(10, 64)
      var trial = short_scan(times, 0.0, edit rng)
      add_burst(edit trial, times / 3, 1.0 + rng.float(), edit rng)
      trial
    }
  }
}

// Makes a scan of one block, whose gain drifts by up to `most_drift`, and by different amounts
// across the band.
fn short_scan(times: Int, most_drift: F64, edit rng: random.Rng) -> Trial {
  channels = rng.between(32, 700)
  var trial = Trial.sloping(times, channels, edit rng)
  (slope, phase) = (rng.normal() * rng.float().powi(3), 7.0 * rng.float())
  (drift, scale) = (most_drift * rng.float().powi(2), 150.0 + 1000.0 * rng.float())
  for at, edit reading in trial.case.power {
    (elapsed, channel) = (F64(at / channels) / F64(times), F64(at % channels))
    rise = drift * (phase + channel / scale).sin() * elapsed
    reading = F32(5000.0 + slope * channel + rise + rng.normal())
  }

  trial
}

// The burst is as likely to be at either end of the scan as anywhere else.
fn add_burst(edit trial: Trial, length: Int, strength: F64, edit rng: random.Rng) {
  latest = trial.truths.size / trial.case.channels - length
  start = [0, rng.below(latest), latest][rng.below(3)]
  for time in start..start + length {
    for channel in 0..trial.case.channels { trial.spoil(time, channel, F32(strength)) }
  }
}

// Marks a stretch of times in part or all of the band, or every other time, or some channels, or
// scattered cells.
fn add_gaps(edit trial: Trial, edit rng: random.Rng) {
  (times, channels) = (trial.truths.size / trial.case.channels, trial.case.channels)
  (shape, length, span) = (rng.below(5), rng.below(times / 2), rng.below(2 * channels))
  start = rng.below(times - length + 1)
  is_dead = in_runs(channels, 20, 50, edit rng)
  for at, edit is_bad in trial.case.known_bad {
    (time, channel) = (at / channels, at % channels)
    is_bad = match shape {
      0 | 1 => start <= time < start + length and channel < span
      2 => time % 2 == 1
      3 => is_dead[channel]
      else => rng.chance(0.3)
    }
  }
}
