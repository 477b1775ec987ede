// With a bandpass, noise that varies across the band costs no clean data, and hides no satellite.

import math { tau }
import random
import ./checks { Checks, Limits }
import ./counts { Count, count, pooled }
import ./scans { Band, BandScan, spoiled_if }
import ./trials { level_case }

pub fn check(edit checks: Checks) {
  drawn_noise(edit checks)
  set_bands(edit checks)
}

type Noise = even | wavy | stepped | wavy_with_dropouts | wavy_in_few_times

// Returns each channel's noise, which is from 1 to 100.
fn noise_of(kind: Noise, channels: Int, edit rng: random.Rng) -> List<F64> {
  (a, b) = (100.0.pow(rng.float()), 100.0.pow(rng.float()))
  (step, period, phase) = (rng.between(64, channels - 64), F64(rng.between(600, 3000)), rng.float())
  List.filled_by(channels, k => match kind {
    :even => a
    :stepped => if k < step { a } else { b }
    else => a * (b / a).pow(0.5 + 0.5 * (tau * (phase + F64(k) / period)).sin())
  })
}

// Counts the clean cells that are above the bandpass, and then the cells of a satellite that are.
// It may flicker, down to twice the limit of the noisiest channel within 48 of it.
fn under_uneven_noise(kind: Noise, seed: Int) -> [Count; 2] {
  var rng = random.new(seed)
  times = if kind == :wavy_in_few_times { rng.between(1, 8) } else { rng.between(10, 100) }
  channels = rng.between(256, 1500)
  noise = noise_of(kind, channels, edit rng)
  var case = level_case(times, noise, edit rng)
  case.settings.bandpass = List.filled(channels, 1.0)

  span = rng.between(1, channels / 3)
  first = rng.between(48, channels - span - 48)
  least = 2.0 * (10.0 + 6.0 * (noise[first - 48..first + span + 48].max() else never))
  flicker = [0.0, 20.0 * rng.float()][rng.below(2)]
  in_satellite = List.filled_by(case.power.size, at => first <= at % channels < first + span)
  for at, edit reading in case.power {
    if in_satellite[at] { reading += F32(least * (1.0 + flicker * rng.float())) }
    is_dropout = rng.chance(0.03) or at / channels % 5 == 0
    if kind == :wavy_with_dropouts and is_dropout { reading = 0.0 }
  }

  reasons = case.flags().reasons
  [
    count(reasons.size, at => not in_satellite[at], at => reasons[at] == :above_bandpass),
    count(
      reasons.size,
      at => in_satellite[at] and case.power[at] != 0.0,
      at => reasons[at] == :above_bandpass,
    ),
  ]
}

fn drawn_noise(edit checks: Checks) {
  for kind in Noise.all {
    [lost, caught] = pooled(400, seed => under_uneven_noise(kind, seed))
    checks.report(
      "noise that's {kind}: {lost.to_fixed(4)}% of clean cells above, and {caught.to_fixed(3)}% of a satellite's",
      lost < 0.03 and caught > 99.9,
    )
  }
}

fn set_bands(edit checks: Checks) {
  for band in [Band.rolled_off, Band.divided] {
    scan = BandScan { times: 75, band, noise: 5.0 }
    checks.band_scan("level noise, {band}", scan, (_, _, _) => :clean(0.0))
    for least in [1000.0, 100.0] {
      checks.band_scan(
        "level noise and {least} to 1000, {band}",
        scan,
        Limits { least_above: 100.0 },
        (_, k, drawn) => {
          spoiled_if(400 <= k <= 499, least + (1000.0 - least) * drawn)
        },
      )
    }
  }

  scan = BandScan { times: 75, band: :noisy_quarter, noise: 10.0 }
  checks.band_scan("a noisy quarter", scan, Limits { most_lost: 0.5 }, (_, _, _) => :clean(0.0))
}
