// What a few good times hold, among many known bad ones, costs no clean data at the others.

import random
import ./checks { Checks, Limits }
import ./scans { BandScan, Cell, Scan }
import ./trials { Trial }

pub fn check(edit checks: Checks) {
  in_a_long_gap(edit checks)
  with_a_bandpass(edit checks)
  flashes(edit checks)
}

fn in_a_long_gap(edit checks: Checks) {
  scan = Scan { times: 450 }
  for lone_time in [167, 125] {
    for held in [Cell.unjudged(0.0), Cell.unjudged(1000.0), Cell.dropout] {
      checks.scan("a lone {held} at time {lone_time}", scan, (time, _) => {
        if time == lone_time { return held }
        if 60 <= time <= 339 { :junk(0.0) } else { :clean(0.0) }
      })
    }
  }

  checks.scan("a lone burst at time 146", scan, (time, _) => {
    if time == 146 { return :unjudged(1000.0) }
    if 80 <= time <= 438 { :junk(0.0) } else { :clean(0.0) }
  })
}

fn with_a_bandpass(edit checks: Checks) {
  for (span, extra) in [(341, 1000.0), (1024, 1000.0), (600, -1000.0)] {
    checks.band_scan(
      "{extra} in {span} channels of a lone time",
      BandScan { times: 450 },
      (time, k, _) => {
        if time == 167 {
          return :unjudged(if k < span { extra } else { 0.0 })
        }

        if 60 <= time <= 339 { :known_bad } else { :clean(0.0) }
      },
    )
  }
}

fn flashes(edit checks: Checks) {
  limits = Limits { least_caught: 100.0 }
  checks.trials("a flash across the band", 400, limits, seed => with_flash(1.0, seed))
  checks.trials("a flash in protected channels", 400, limits, seed => {
    var trial = with_flash(0.5, seed)
    trial.case.protected = List.filled_by(trial.case.channels, channel => channel)
    trial
  })
}

// A scan has a long known bad stretch, with a few good times in it or just before it. One of those
// has bright interference in that share of the channels.
fn with_flash(share: F64, seed: Int) -> Trial {
  var rng = random.new(seed)
  channels = rng.between(32, 250)
  times = rng.between(65, 200)
  good_times = rng.between(24, times - 8)
  start = good_times + rng.below(min(30, times - good_times - 4))
  end = start + rng.between(1, 4)
  is_reversed = rng.chance(0.5)
  var trial = Trial.sloping(times, channels, edit rng)
  for step in good_times..times {
    time = if is_reversed { times - 1 - step } else { step }
    trial.case.known_bad.chunk(time, channels).fill(not (start <= step < end))
    for channel in 0..channels {
      if step == end - 1 and rng.chance(share) { trial.spoil(time, channel, 1000.0) }
    }
  }

  trial
}
