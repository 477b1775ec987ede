// Rounding the readings to whole numbers costs no clean data, and hides no streak.

import random
import rfi { Settings }
import ../cases { Case }
import ./checks { Checks, Limits }
import ./counts { Count, count, pooled }
import ./scans { is_streak }
import ./trials { Trial, Truth, level_case }

pub fn check(edit checks: Checks) {
  drawn_roundings(edit checks)
  set_levels(edit checks)
}

type Rounded =
  | plainly
  | in_few_times
  | drifting
  | protected
  | under_a_bandpass
  | with_gaps
  | with_a_burst

// Counts the clean cells that are flagged once the readings are rounded to whole numbers, and then
// those that are flagged before. The noise is anywhere from the least that README.md allows.
fn once_rounded(kind: Rounded, seed: Int) -> [Count; 2] {
  var rng = random.new(seed)
  times = if kind == :in_few_times { rng.between(1, 9) } else { 20 + rng.below(20 << rng.below(5)) }
  channels = rng.between(64, 400)
  is_given = times == 1 or rng.chance(0.5)
  noise = (if is_given { 0.5 } else { 0.8 }) * 12.0.pow(rng.float().powi(3))
  var case = level_case(times, List.filled(channels, noise), edit rng)
  if is_given {
    case.settings.noise = List.filled(channels, F32((noise * noise + 1.0 / 12.0).sqrt()))
  }

  if kind == :protected { case.protected = List.filled_by(channels / 2, at => 2 * at) }

  // Half of the bands are level, which leaves every channel's rounding wrong in the same way.
  (base, slope) = (
    [20.0, 100.0, 1000.0, 10_000.0][rng.below(4)] + rng.float(),
    F64(rng.below(2)) * 0.01 * rng.float(),
  )
  drift = if kind == :drifting { 2.0 * rng.float().powi(2) / 64.0 } else { 0.0 }
  is_uneven = kind == :under_a_bandpass and rng.chance(0.5)
  gains = List.filled_by(channels, _ => if is_uneven { 1.0 + 0.1 * rng.float() } else { 1.0 })
  if kind == :under_a_bandpass { case.settings.bandpass = gains.map(gain => F32(gain)) }
  in_burst = List.filled_by(case.power.size, at => kind == :with_a_burst and at / channels % 7 == 3)
  gaps = rng.below(2)
  for at, edit reading in case.power {
    (time, k) = (at / channels, at % channels)
    quiet = gains[k] * (base + slope * F64(k) + drift * F64(time))
    reading = F32(quiet + F64(reading - 1000.0) + if in_burst[at] { 1000.0 } else { 0.0 })
    if kind == :with_gaps {
      case.known_bad[at] = if gaps == 0 { time % 2 == 1 } else { rng.chance(0.5) }
    }
  }

  (own, twin) = (
    Case { ..case, power: case.power.map(reading => reading.round()) }.flags().mask,
    case.flags().mask,
  )
  is_clean = List.filled_by(own.size, at => not in_burst[at] and not case.known_bad[at])
  [
    count(own.size, at => is_clean[at], at => own[at]),
    count(own.size, at => is_clean[at], at => twin[at]),
  ]
}

fn drawn_roundings(edit checks: Checks) {
  for kind in Rounded.all {
    [own, twin] = pooled(1000, seed => once_rounded(kind, seed))
    checks.report(
      "whole numbers, {kind}: lost {own.to_fixed(3)}%, or {twin.to_fixed(3)}% before they're rounded",
      own < twin + 0.03,
    )
  }
}

fn set_levels(edit checks: Checks) {
  for times in [75, 450] {
    for level in [100.0, 100.25, 100.4, 100.5, 100.75] {
      at_level(edit checks, times, level, 0.5, 0.58)
      at_level(edit checks, times, level, 0.8, 0.85)
      at_level(edit checks, times, level, 0.8, none)
      at_level(edit checks, times, level, 2.0, none)
    }
  }
}

// Tries a clean scan, and then one with streaks of twice the noise. `given` is the `noise` setting.
fn at_level(edit checks: Checks, times: Int, level: F64, noise: F64, given: F32?) {
  name = "{times} whole numbers near {level} with noise of {noise}, given {given is not none}"
  checks.trials(name, 20, Limits {}, seed => rounded(seed, times, level, noise, given, 0.0))

  limits = Limits { least_caught: if times < 450 { none } else { 95.0 } }
  checks.trials("{name}, and streaks", 20, limits, seed => {
    rounded(seed, times, level, noise, given, 2.0 * noise)
  })
}

// The readings are rounded to whole numbers once `streak` is added.
fn rounded(seed: Int, times: Int, level: F64, noise: F64, given: F32?, streak: F64) -> Trial {
  var rng = random.new(seed)
  extras = List.filled_by(times * 256, at => if is_streak(at % 256) { streak } else { 0.0 })
  case = Case {
    power: extras.map(extra => F32((level + noise * rng.normal() + extra).round())),
    channels: 256,
    known_bad: extras.map(_ => false),
    protected: [],
    settings: Settings { noise: given.map(sigma => List.filled(256, sigma)) },
  }

  Trial { case, truths: extras.map(extra => if extra > 0.0 { Truth.spoiled } else { Truth.clean }) }
}
