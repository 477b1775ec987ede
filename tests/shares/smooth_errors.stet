// A smooth error in the bandpass costs no clean data, if it's within half of `bandpass_error`.

import math { tau }
import random
import rfi { Settings }
import ./checks { Checks, Limits }
import ./counts { Count, count, pooled }
import ./scans { BandScan }
import ./trials { level_case }

pub fn check(edit checks: Checks) {
  drawn_curves(edit checks)
  set_curves(edit checks)
}

// Returns a curve that reaches from -1 to 1. It's one wave, or two, or a line with a rounded
// corner.
fn smooth_curve(channels: Int, edit rng: random.Rng) -> List<F64> {
  shape = rng.below(4)
  periods = List.filled_by(2, _ => 200.0 * (F64(channels) / 50.0).pow(rng.float()))
  (phase, corner) = (tau * rng.float(), F64(rng.below(channels)))
  curve = List.filled_by(channels, k => {
    (first, second) = ((phase + tau * F64(k) / periods[0]).sin(), (tau * F64(k) / periods[1]).sin())
    match shape {
      0 | 1 => first
      2 => first + second
      else => {
        offset = F64(k) - corner
        ((offset.powi(2) + 2500.0).sqrt() - 50.0)
          / if offset < 0.0 { corner + 50.0 } else { F64(channels) - corner + 50.0 }
      }
    }
  })

  (low, high) = (curve.min() else never, curve.max() else never)
  curve.map(value => 2.0 * (value - low) / (high - low) - 1.0)
}

type Cover = gap | bright_satellite | faint_satellite | flickering_satellite

// Counts the clean cells that are above the bandpass, and then the cells of a satellite that are.
// The bandpass is off by a smooth half of `bandpass_error`, and up to a third of the band is
// covered.
fn under_a_smooth_error(kind: Cover, seed: Int) -> [Count; 2] {
  var rng = random.new(seed)
  channels = 200 + rng.below(100 << rng.below(7))
  error = [0.003, 0.01, 0.01, 0.05][rng.below(4)]
  noise = 200.0 * error * 0.01.pow(rng.float())
  var case = level_case(rng.between(1, 12), List.filled(channels, noise), edit rng)
  case.settings = Settings { bandpass: List.filled(channels, 1.0), bandpass_error: F32(error) }
  if rng.chance(0.5) { case.settings.noise = List.filled(channels, F32(noise)) }

  (curve, tilt) = (smooth_curve(channels, edit rng), 0.2 * rng.float() - 0.1)
  span = [channels / 3, rng.below(channels / 3)][rng.below(2)]
  beside = [rng.below(channels - span), rng.below(40), 0][rng.below(3)]
  first = if rng.chance(0.5) { beside } else { channels - span - beside }
  is_covered = List.filled_by(case.power.size, at => first <= at % channels < first + span)
  faint = 3500.0 * error + 12.0 * noise
  for at, edit reading in case.power {
    k = at % channels
    extra = match kind {
      :gap => 0.0
      :bright_satellite => 1000.0
      :faint_satellite => faint
      :flickering_satellite => faint + 1000.0 * rng.float()
    }

    gain = (1.0 + tilt * F64(k) / F64(channels)) * (1.0 + error / 2.0 * curve[k])
    reading = F32(gain * (F64(reading) + if is_covered[at] { extra } else { 0.0 }))
  }

  if kind == :gap { case.known_bad = is_covered }
  reasons = case.flags().reasons
  [
    count(reasons.size, at => not is_covered[at], at => reasons[at] == :above_bandpass),
    count(reasons.size, at => is_covered[at], at => reasons[at] is :above_bandpass | :known_bad),
  ]
}

fn drawn_curves(edit checks: Checks) {
  for kind in Cover.all {
    [lost, caught] = pooled(3000, seed => under_a_smooth_error(kind, seed))
    checks.report(
      "a smooth error and a {kind}: {lost.to_fixed(5)}% of clean cells above, and {caught.to_fixed(3)}% of the others",
      lost < 0.0001 and caught > 99.9,
    )
  }
}

fn set_curves(edit checks: Checks) {
  scan = BandScan { times: 75, band: :level }
  for eighths in 0..8 {
    curve = List.filled_by(1024, k => 5.0 * (tau * (F64(k) / 1024.0 + F64(eighths) / 8.0)).cos())
    for first in [100, 362, 600] {
      name = "a curve at {eighths} eighths"
      checks.band_scan(
        "{name} and a satellite from {first}",
        scan,
        Limits { least_above: 100.0 },
        (_, k, _) => {
          if first <= k < first + 300 { :spoiled(curve[k] + 1000.0) } else { :clean(curve[k]) }
        },
      )

      checks.band_scan("{name} and a gap from {first}", scan, (_, k, _) => {
        if first <= k < first + 300 { :known_bad } else { :clean(curve[k]) }
      })
    }
  }
}
