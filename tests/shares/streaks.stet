// Faint streaks are caught, whatever else is in the scan.

import random
import ../cases { Case }
import ./checks { Checks, Limits }
import ./counts { Count, count, pooled }
import ./scans { BandScan, Scan, is_streak, spoiled_if }
import ./trials { Trial, in_runs, level_case }

pub fn check(edit checks: Checks) {
  beside_drawn_bursts(edit checks)
  beside_set_bursts(edit checks)
  with_a_bandpass(edit checks)
  among_missing_channels(edit checks)
}

type Burst = steady | flickering | part_of_the_band | with_dropouts | with_a_bandpass | noise_given

// Counts the cells of some faint streaks that are caught beside a bright burst, and then those that
// are if the burst is known bad. It fills up to a third of each block, in one piece or in pulses.
fn streaks_beside(kind: Burst, seed: Int) -> [Count; 2] {
  var rng = random.new(seed)
  (block, blocks, channels) = (rng.between(33, 64), rng.between(1, 4), rng.between(64, 300))
  var case = level_case(block * blocks, List.filled(channels, 1.0), edit rng)
  case.settings.block_times = block
  if kind == :with_a_bandpass { case.settings.bandpass = List.filled(channels, 1.0) }
  if kind == :noise_given { case.settings.noise = List.filled(channels, 1.0) }

  (period, start) = ([block, rng.between(6, 11)][rng.below(2)], rng.below(block))
  length = rng.between(1, period / 3 - Int(period < block))
  span = if kind == :part_of_the_band { rng.between(channels / 2, channels) } else { channels }
  is_dropout = List.filled_by(block * blocks, time => kind == :with_dropouts and time % 32 == 7)
  in_burst = List.filled_by(case.power.size, at => {
    (start + at / channels) % period < length
      and at % channels < span
      and not is_dropout[at / channels]
  })

  (burst, streak) = (10.0 * (7.0 * rng.float().powi(2)).exp(), 1.0 + rng.float())
  for at, edit reading in case.power {
    flicker = if kind == :flickering { 1.0 + 9.0 * rng.float() } else { 1.0 }
    if in_burst[at] { reading += F32(burst * flicker) }
    if at % channels % 40 == 20 { reading += F32(streak) }
    if is_dropout[at / channels] { reading = 0.0 }
  }

  (own, twin) = (case.flags().mask, Case { ..case, known_bad: in_burst }.flags().mask)
  in_streak = List.filled_by(own.size, at => at % channels % 40 == 20 and not in_burst[at])
  [
    count(own.size, at => in_streak[at], at => own[at]),
    count(own.size, at => in_streak[at], at => twin[at]),
  ]
}

fn beside_drawn_bursts(edit checks: Checks) {
  for kind in Burst.all {
    [own, twin] = pooled(400, seed => streaks_beside(kind, seed))
    checks.report(
      "streaks beside a burst, {kind}: caught {own.to_fixed(2)}%, or {twin.to_fixed(2)}% if it's known bad",
      own > twin - 1.0 and twin > 50.0,
    )
  }
}

fn beside_set_bursts(edit checks: Checks) {
  for (start, least_caught) in [(0, 90.0), (22, 85.0), (44, 90.0)] {
    is_burst = List.filled_by(64, time => start <= time < start + 20)
    beside(edit checks, "streaks and a burst from time {start}", is_burst, 2.0, least_caught)
  }

  for (times, streak) in [(6, 4.5), (10, 3.5), (15, 3.0)] {
    is_burst = List.filled_by(times, time => time < times / 3)
    beside(edit checks, "streaks in {times} times and a burst", is_burst, streak, 85.0)
  }

  beside(edit checks, "streaks and a radar", List.filled_by(450, time => time % 5 == 0), 1.0, 85.0)
}

// The burst has to be wholly flagged, and `least_caught` percent of the streaks at the other times.
fn beside(edit checks: Checks, name: Str, is_burst: [Bool], streak: F64, least_caught: F64) {
  scan = Scan { times: is_burst.size }
  in_burst = List.filled_by(scan.times * scan.channels, at => is_burst[at / scan.channels])
  for burst in [20.0, 1000.0] {
    for has_bandpass in [false, true] {
      [lost, caught, of_burst] = pooled(scan.draws, seed => {
        var trial = scan.draw(seed, (time, channel) => {
          extra = burst * F64(Int(is_burst[time])) + streak * F64(Int(is_streak(channel)))
          spoiled_if(extra > 0.0, extra)
        })

        if has_bandpass {
          trial.case.settings.bandpass = List.filled(scan.channels, 1.0)
        }

        mask = trial.case.flags().mask
        [
          count(mask.size, at => trial.truths[at] == :clean, at => mask[at]),
          count(mask.size, at => trial.truths[at] == :spoiled and not in_burst[at], at => mask[at]),
          count(mask.size, at => in_burst[at], at => mask[at]),
        ]
      })

      checks.report(
        "{name} of {burst}, bandpass {has_bandpass}: lost {lost.to_fixed(3)}%, caught {caught.to_fixed(2)}%",
        lost < 0.1 and caught >= least_caught and of_burst == 100.0,
      )
    }
  }
}

fn with_a_bandpass(edit checks: Checks) {
  checks.band_scan(
    "faint streaks",
    BandScan { times: 450 },
    Limits { least_caught: 95.0 },
    (_, k, _) => spoiled_if(k % 100 == 50, 1.0),
  )
}

type Missing = whole_band | comb | scattered_channels | missing_bands | any_reach

fn among_missing_channels(edit checks: Checks) {
  for kind in Missing.all {
    checks.trials(
      "a streak, {kind}",
      400,
      Limits { least_caught: 95.0 },
      seed => streak_among(kind, seed),
    )
  }
}

fn streak_among(kind: Missing, seed: Int) -> Trial {
  var rng = random.new(seed)
  channels = rng.between(32, 250)
  match kind {
    :whole_band => with_streak(List.filled(channels, false), edit rng)
    :comb => {
      period = rng.between(2, 6)
      with_streak(List.filled_by(channels, channel => channel % period != 0), edit rng)
    }
    :scattered_channels => {
      share = 0.8 * rng.float()
      with_streak(List.filled_by(channels, _ => rng.chance(share)), edit rng)
    }
    :missing_bands => with_streak(in_runs(channels, 50, 100, edit rng), edit rng)
    :any_reach => {
      var trial = with_streak(in_runs(4 * channels, 50, 500, edit rng), edit rng)
      trial.case.settings.channel_reach = 8 + rng.below(8 << rng.below(9))
      trial
    }
  }
}

// The missing channels are known bad or protected, and another has a streak as faint as the noise.
fn with_streak(is_missing: [Bool], edit rng: random.Rng) -> Trial {
  (times, channels) = (rng.between(128, 300), is_missing.size)
  all = List.filled_by(channels, channel => channel)
  var trial = Trial.sloping(times, channels, edit rng)
  if rng.chance(0.7) {
    trial.case.known_bad = List.filled_by(times * channels, at => is_missing[at % channels])
  } else {
    trial.case.protected = all.filter(channel => is_missing[channel])
  }

  present = all.filter(channel => not is_missing[channel])
  if rng.choice(present) is some(channel) {
    for time in 0..times { trial.spoil(time, channel, 1.0) }
  }

  trial
}
