// Draws many observations with each kind of trouble, and checks them against a twin that's free of
// it, or against the limits in README.md. test/troubles.sh runs it.

import math { tau }
import parallel
import random
import rfi { Settings }
import ./cases { Case }

// Readings of 1,000, with a standard deviation for each channel.
fn level(times: Int, noise: [F64], edit rng: random.Rng) -> Case {
  channels = noise.size
  Case {
    power: List.filled_by(
      times * channels,
      at => F32(1000.0 + noise[at % channels] * rng.normal()),
    ),
    channels,
    known_bad: List.filled(times * channels, false),
    protected: [],
    settings: Settings {},
  }
}

// Of some cells, `found` is how many pass a test.
data Count { cells: Int, found: Int }

fn count(size: Int, is_chosen: fn(Int) -> Bool, is_found: fn(Int) -> Bool) -> Count {
  chosen = List.filled_by(size, at => at).filter(is_chosen)
  Count { cells: chosen.size, found: chosen.count(is_found) }
}

// Returns the percentage of each of a trial's counts, pooled over all the trials.
fn percentages<E>(trial: pure fn(Int) -> (Count, Count) fails E, trials: Int = 400) -> (F64, F64) {
  pairs = parallel.filled_by(trials, trial)
  (percentage(pairs.map(pair => pair.0)), percentage(pairs.map(pair => pair.1)))
}

fn percentage(counts: [Count]) -> F64 {
  100.0 * F64(counts.sum(one => one.found)) / F64(counts.sum(one => one.cells))
}

type Checks { has_failed: Bool = false }

fn Checks.report(edit self, what: Str, is_good: Bool) {
  Console.print("{what}: {if is_good { "ok" } else { "FAILED" }}")
  if not is_good { @has_failed = true }
}

type Burst = steady | flickering | part_of_the_band | with_dropouts | with_a_bandpass | noise_given

// Counts the cells of some faint streaks that are caught beside a bright burst, and then those that
// are if the burst is known bad. It fills up to a third of each block, in one piece or in pulses.
fn streaks_beside(kind: Burst, seed: Int) -> (Count, Count) {
  var rng = random.new(seed)
  (block, blocks, channels) = (rng.between(33, 64), rng.between(1, 4), rng.between(64, 300))
  var case = level(block * blocks, List.filled(channels, 1.0), edit rng)
  case.settings.block_times = block
  if kind == :with_a_bandpass { case.settings.bandpass = List.filled(channels, 1.0) }
  if kind == :noise_given { case.settings.noise = List.filled(channels, 1.0) }

  (period, start) = ([block, rng.between(6, 11)][rng.below(2)], rng.below(block))
  length = rng.between(1, period / 3 - Int(period < block))
  span = if kind == :part_of_the_band { rng.between(channels / 2, channels) } else { channels }
  is_dropout = List.filled_by(block * blocks, time => kind == :with_dropouts and time % 32 == 7)
  in_burst = List.filled_by(case.power.size, at => {
    (start + at / channels) % period < length
      and at % channels < span
      and not is_dropout[at / channels]
  })

  (burst, streak) = (10.0 * (7.0 * rng.float().powi(2)).exp(), 1.0 + rng.float())
  for at, edit reading in case.power {
    flicker = if kind == :flickering { 1.0 + 9.0 * rng.float() } else { 1.0 }
    if in_burst[at] { reading += F32(burst * flicker) }
    if at % channels % 40 == 20 { reading += F32(streak) }
    if is_dropout[at / channels] { reading = 0.0 }
  }

  (own, twin) = (case.flags().mask, Case { ..case, known_bad: in_burst }.flags().mask)
  in_streak = List.filled_by(own.size, at => at % channels % 40 == 20 and not in_burst[at])
  (
    count(own.size, at => in_streak[at], at => own[at]),
    count(own.size, at => in_streak[at], at => twin[at]),
  )
}

fn Checks.bursts(edit self) {
  for kind in Burst.all {
    (own, twin) = percentages(seed => streaks_beside(kind, seed))
    @report(
      "streaks beside a burst, {kind}: caught {own.to_fixed(2)}%, or {twin.to_fixed(2)}% if it's known bad",
      own > twin - 1.0 and twin > 50.0,
    )
  }
}

type Noise = even | wavy | stepped | wavy_with_dropouts | wavy_in_few_times

// Returns each channel's noise, which is from 1 to 100.
fn noise_of(kind: Noise, channels: Int, edit rng: random.Rng) -> List<F64> {
  (a, b) = (100.0.pow(rng.float()), 100.0.pow(rng.float()))
  (step, period, phase) = (rng.between(64, channels - 64), F64(rng.between(600, 3000)), rng.float())
  List.filled_by(channels, k => match kind {
    :even => a
    :stepped => if k < step { a } else { b }
    else => a * (b / a).pow(0.5 + 0.5 * (tau * (phase + F64(k) / period)).sin())
  })
}

// Counts the clean cells that are above the bandpass, and then the cells of a satellite that are.
// It may flicker, down to twice the limit of the noisiest channel within 48 of it.
fn under_uneven_noise(kind: Noise, seed: Int) -> (Count, Count) {
  var rng = random.new(seed)
  times = if kind == :wavy_in_few_times { rng.between(1, 8) } else { rng.between(10, 100) }
  channels = rng.between(256, 1500)
  noise = noise_of(kind, channels, edit rng)
  var case = level(times, noise, edit rng)
  case.settings.bandpass = List.filled(channels, 1.0)

  span = rng.between(1, channels / 3)
  first = rng.between(48, channels - span - 48)
  least = 2.0 * (10.0 + 6.0 * (noise[first - 48..first + span + 48].max() else never))
  flicker = [0.0, 20.0 * rng.float()][rng.below(2)]
  in_satellite = List.filled_by(case.power.size, at => first <= at % channels < first + span)
  for at, edit reading in case.power {
    if in_satellite[at] { reading += F32(least * (1.0 + flicker * rng.float())) }
    is_dropout = rng.chance(0.03) or at / channels % 5 == 0
    if kind == :wavy_with_dropouts and is_dropout { reading = 0.0 }
  }

  reasons = case.flags().reasons
  (
    count(reasons.size, at => not in_satellite[at], at => reasons[at] == :above_bandpass),
    count(
      reasons.size,
      at => in_satellite[at] and case.power[at] != 0.0,
      at => reasons[at] == :above_bandpass,
    ),
  )
}

fn Checks.uneven_noise(edit self) {
  for kind in Noise.all {
    (lost, caught) = percentages(seed => under_uneven_noise(kind, seed))
    @report(
      "noise that's {kind}: {lost.to_fixed(4)}% of clean cells above, and {caught.to_fixed(3)}% of a satellite's",
      lost < 0.03 and caught > 99.9,
    )
  }
}

// Returns a curve that reaches from -1 to 1. It's one wave, or two, or a line with a rounded
// corner.
fn smooth_curve(channels: Int, edit rng: random.Rng) -> List<F64> {
  shape = rng.below(4)
  periods = List.filled_by(2, _ => 200.0 * (F64(channels) / 50.0).pow(rng.float()))
  (phase, corner) = (tau * rng.float(), F64(rng.below(channels)))
  curve = List.filled_by(channels, k => {
    (first, second) = ((phase + tau * F64(k) / periods[0]).sin(), (tau * F64(k) / periods[1]).sin())
    match shape {
      0 | 1 => first
      2 => first + second
      else => {
        offset = F64(k) - corner
        ((offset.powi(2) + 2500.0).sqrt() - 50.0)
          / if offset < 0.0 { corner + 50.0 } else { F64(channels) - corner + 50.0 }
      }
    }
  })

  (low, high) = (curve.min() else never, curve.max() else never)
  curve.map(value => 2.0 * (value - low) / (high - low) - 1.0)
}

type Cover = gap | bright_satellite | faint_satellite | flickering_satellite

// Counts the clean cells that are above the bandpass, and then the cells of a satellite that are.
// The bandpass is off by a smooth half of `bandpass_error`, and up to a third of the band is
// covered.
fn under_a_smooth_error(kind: Cover, seed: Int) -> (Count, Count) {
  var rng = random.new(seed)
  channels = 200 + rng.below(100 << rng.below(7))
  error = [0.003, 0.01, 0.01, 0.05][rng.below(4)]
  noise = 200.0 * error * 0.01.pow(rng.float())
  var case = level(rng.between(1, 12), List.filled(channels, noise), edit rng)
  case.settings = Settings { bandpass: List.filled(channels, 1.0), bandpass_error: F32(error) }
  if rng.chance(0.5) { case.settings.noise = List.filled(channels, F32(noise)) }

  (curve, tilt) = (smooth_curve(channels, edit rng), 0.2 * rng.float() - 0.1)
  span = [channels / 3, rng.below(channels / 3)][rng.below(2)]
  beside = [rng.below(channels - span), rng.below(40), 0][rng.below(3)]
  first = if rng.chance(0.5) { beside } else { channels - span - beside }
  is_covered = List.filled_by(case.power.size, at => first <= at % channels < first + span)
  faint = 3500.0 * error + 12.0 * noise
  for at, edit reading in case.power {
    k = at % channels
    extra = match kind {
      :gap => 0.0
      :bright_satellite => 1000.0
      :faint_satellite => faint
      :flickering_satellite => faint + 1000.0 * rng.float()
    }

    gain = (1.0 + tilt * F64(k) / F64(channels)) * (1.0 + error / 2.0 * curve[k])
    reading = F32(gain * (F64(reading) + if is_covered[at] { extra } else { 0.0 }))
  }

  if kind == :gap { case.known_bad = is_covered }
  reasons = case.flags().reasons
  (
    count(reasons.size, at => not is_covered[at], at => reasons[at] == :above_bandpass),
    count(reasons.size, at => is_covered[at], at => reasons[at] is :above_bandpass | :known_bad),
  )
}

fn Checks.smooth_errors(edit self) {
  for kind in Cover.all {
    (lost, caught) = percentages(seed => under_a_smooth_error(kind, seed), 3000)
    @report(
      "a smooth error and a {kind}: {lost.to_fixed(5)}% of clean cells above, and {caught.to_fixed(3)}% of the others",
      lost < 0.0001 and caught > 99.9,
    )
  }
}

type Rounded =
  | plainly
  | in_few_times
  | drifting
  | protected
  | under_a_bandpass
  | with_gaps
  | with_a_burst

// Counts the clean cells that are flagged once the readings are rounded to whole numbers, and then
// those that are flagged before. The noise is anywhere from the least that README.md allows.
fn once_rounded(kind: Rounded, seed: Int) -> (Count, Count) {
  var rng = random.new(seed)
  times = if kind == :in_few_times { rng.between(1, 9) } else { 20 + rng.below(20 << rng.below(5)) }
  channels = rng.between(64, 400)
  is_given = times == 1 or rng.chance(0.5)
  noise = (if is_given { 0.5 } else { 0.8 }) * 12.0.pow(rng.float().powi(3))
  var case = level(times, List.filled(channels, noise), edit rng)
  if is_given {
    case.settings.noise = List.filled(channels, F32((noise * noise + 1.0 / 12.0).sqrt()))
  }

  if kind == :protected { case.protected = List.filled_by(channels / 2, at => 2 * at) }

  // Half of the bands are level, which leaves every channel's rounding wrong in the same way.
  (base, slope) = (
    [20.0, 100.0, 1000.0, 10_000.0][rng.below(4)] + rng.float(),
    F64(rng.below(2)) * 0.01 * rng.float(),
  )
  drift = if kind == :drifting { 2.0 * rng.float().powi(2) / 64.0 } else { 0.0 }
  is_uneven = kind == :under_a_bandpass and rng.chance(0.5)
  gains = List.filled_by(channels, _ => if is_uneven { 1.0 + 0.1 * rng.float() } else { 1.0 })
  if kind == :under_a_bandpass { case.settings.bandpass = gains.map(gain => F32(gain)) }
  in_burst = List.filled_by(case.power.size, at => kind == :with_a_burst and at / channels % 7 == 3)
  gaps = rng.below(2)
  for at, edit reading in case.power {
    (time, k) = (at / channels, at % channels)
    quiet = gains[k] * (base + slope * F64(k) + drift * F64(time))
    reading = F32(quiet + F64(reading - 1000.0) + if in_burst[at] { 1000.0 } else { 0.0 })
    if kind == :with_gaps {
      case.known_bad[at] = if gaps == 0 { time % 2 == 1 } else { rng.chance(0.5) }
    }
  }

  (own, twin) = (
    Case { ..case, power: case.power.map(reading => reading.round()) }.flags().mask,
    case.flags().mask,
  )
  is_clean = List.filled_by(own.size, at => not in_burst[at] and not case.known_bad[at])
  (
    count(own.size, at => is_clean[at], at => own[at]),
    count(own.size, at => is_clean[at], at => twin[at]),
  )
}

fn Checks.whole_numbers(edit self) {
  for kind in Rounded.all {
    (own, twin) = percentages(seed => once_rounded(kind, seed), 1000)
    @report(
      "whole numbers, {kind}: lost {own.to_fixed(3)}%, or {twin.to_fixed(3)}% before they're rounded",
      own < twin + 0.03,
    )
  }
}

fn main() -> u8 {
  var checks = Checks {}
  checks.bursts()
  checks.uneven_noise()
  checks.smooth_errors()
  checks.whole_numbers()
  u8(checks.has_failed)
}
