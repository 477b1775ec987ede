// With a bandpass, interference in up to a third of the band is caught, and the band's shape costs
// no clean data.

import math { pi }
import random
import ./checks { Checks, Limits }
import ./scans { BandScan, Cell, bell, spoiled_if }

pub fn check(edit checks: Checks) {
  clean_grids(edit checks)
  steady_satellites(edit checks)
  passes(edit checks)
  near_the_limits(edit checks)
  awkward_bands(edit checks)
  far_groups(edit checks)
}

fn bow(k: Int) -> F64 { (pi * F64(k) / 1024.0).sin() }

fn clean_grids(edit checks: Checks) {
  for times in [38, 450] {
    checks.band_scan("a clean grid", BandScan { times }, (_, _, _) => :clean(0.0))
    checks.band_scan(
      "a tilt and drift",
      BandScan { times, is_tilted: true },
      (_, _, _) => :clean(0.0),
    )
    checks.band_scan("a bow", BandScan { times }, (_, k, _) => :clean(5.0 * bow(k)))
    checks.band_scan("noise of 100", BandScan { times, noise: 100.0 }, (_, _, _) => :clean(0.0))
  }
}

// Tries a faint satellite, a bright one and one that flickers, in the chosen channels.
fn satellite(
  edit checks: Checks,
  place: Str,
  scan: BandScan,
  is_in: pure fn(Int) -> Bool,
  is_bad: pure fn(Int) -> Bool,
) {
  for (least, most) in [(30.0, 30.0), (1000.0, 1000.0), (30.0, 1000.0)] {
    checks.band_scan(
      "{least} to {most} in {place}",
      scan,
      Limits { least_above: 100.0 },
      (_, k, drawn) => {
        if is_bad(k) { :known_bad } else { spoiled_if(is_in(k), least + (most - least) * drawn) }
      },
    )
  }
}

fn steady_satellites(edit checks: Checks) {
  for times in [38, 450] {
    for (first, last) in [(400, 439), (400, 499), (0, 340), (683, 1023)] {
      satellite(
        edit checks,
        "{first} to {last}",
        BandScan { times, is_tilted: true },
        k => first <= k <= last,
        _ => false,
      )
    }
  }

  satellite(
    edit checks,
    "half a band",
    BandScan { times: 75, is_tilted: true },
    k => 600 <= k <= 759,
    k => k <= 511,
  )
}

fn passes(edit checks: Checks) {
  track = BandScan { times: 450 }
  checks.band_scan("a pass", track, Limits { least_caught: 100.0 }, (time, k, _) => {
    spoiled_if(400 <= k <= 499 and 120 <= time <= 219, 1000.0)
  })

  // The single channels between its teeth are joined.
  checks.band_scan("a comb and its gaps", track, Limits { least_caught: 100.0 }, (_, k, _) => {
    spoiled_if(400 <= k <= 599, if k % 3 != 0 { 100.0 } else { 0.0 })
  })

  checks.band_scan(
    "a comb, with no joins",
    BandScan { ..track, join_channels: 0 },
    Limits { least_caught: 100.0 },
    (_, k, _) => spoiled_if(400 <= k <= 599 and k % 3 != 0, 100.0),
  )

  checks.band_scan("a smooth pass", track, Limits { least_caught: 100.0 }, (time, k, _) => {
    extra = 300.0 * bell(time, 200, 20.0) * bell(k, 500, 30.0)
    if extra > 20.0 {
      :spoiled(extra)
    } else if extra < 0.1 {
      :clean(extra)
    } else {
      :unjudged(extra)
    }
  })
}

fn steady_12(_time: Int, k: Int, _drawn: F64) -> Cell { spoiled_if(400 <= k <= 499, 12.0) }

fn near_the_limits(edit checks: Checks) {
  checks.band_scan(
    "12 over an exact bandpass",
    BandScan { times: 75, error: 0.001 },
    Limits { least_caught: 99.9 },
    steady_12,
  )
  checks.band_scan(
    "12 over a usual one",
    BandScan { times: 75 },
    Limits { most_above: 0.999 },
    steady_12,
  )

  // README.md says that a bandpass has to be this exact.
  var rng = random.new(2027)
  errors = List.filled_by(1024, _ => 0.1 * rng.normal())
  checks.band_scan(
    "errors of a tenth of the noise",
    BandScan { times: 450 },
    (_, k, _) => :clean(errors[k]),
  )
}

// Tries the narrowest bands, and the most awkward thirds of a wide one.
fn awkward_bands(edit checks: Checks) {
  for channels in [32, 33, 48, 100] {
    narrow = BandScan { times: 75, channels, is_tilted: true, draws: 100 }
    satellite(edit checks, "the first third", narrow, k => k < channels / 3, _ => false)
    checks.band_scan(
      "every third channel",
      BandScan { ..narrow, join_channels: 0 },
      Limits { least_caught: 100.0, least_above: 99.9 },
      (_, k, _) => spoiled_if(k % 3 == 2, 30.0),
    )

    checks.band_scan("noise of 100", BandScan { ..narrow, noise: 100.0 }, (_, _, _) => :clean(0.0))
  }

  scan = BandScan { times: 38, is_tilted: true }
  satellite(
    edit checks,
    "one time",
    BandScan { ..scan, times: 1, draws: 400 },
    k => k <= 340,
    _ => false,
  )
  satellite(edit checks, "both edges", scan, k => k < 170 or k >= 854, _ => false)
  satellite(edit checks, "a third beyond a gap", scan, k => k >= 924, k => 200 <= k < 924)
  satellite(edit checks, "half of each strip", scan, k => k < 640 and k % 32 < 17, _ => false)
  satellite(edit checks, "a comb of channels", scan, k => k >= 684, k => k % 4 != 0)
  checks.band_scan(
    "a ramp at the edge",
    scan,
    Limits { least_above: 100.0 },
    (_, k, _) => spoiled_if(k >= 683, F64(k - 653)),
  )

  // The line through two thirds of a bow is 8 too high at the far edge, which leaves little margin.
  for depth in [-5.0, 5.0] {
    checks.band_scan(
      "a bow of {depth} and a satellite",
      scan,
      Limits { least_caught: 100.0, least_above: 99.99 },
      (_, k, _) => {
        if k >= 683 { :spoiled(depth * bow(k) + 30.0) } else { :clean(depth * bow(k)) }
      },
    )
  }

  checks.band_scan(
    "dropouts and a satellite",
    scan,
    Limits { least_above: 100.0 },
    (_, k, drawn) => {
      if drawn < 0.05 and k > 340 { :clean(-1000.0) } else { spoiled_if(k <= 340, 30.0) }
    },
  )

  checks.band_scan("a satellite in half the band", scan, (_, k, _) => spoiled_if(k >= 512, 1000.0))
}

// A line through one group of channels says little about another that's far away.
fn far_groups(edit checks: Checks) {
  for (low, high) in [(16, 16), (32, 32), (40, 8), (100, 4)] {
    for noise in [1.0, 100.0] {
      name = "{low} and {high} channels with noise of {noise}"
      checks.band_scan(
        name,
        BandScan { times: 38, channels: 8192, noise, draws: 50 },
        (_, k, _) => {
          if low <= k < 8192 - high { :known_bad } else { :clean(0.0) }
        },
      )
    }

    checks.band_scan(
      "a satellite in {high / 2} channels, far from {low + high}",
      BandScan { times: 38 },
      Limits { least_above: 100.0 },
      (_, k, _) => {
        if low + high <= k < 1024 - high / 2 { :known_bad } else { spoiled_if(k > 512, 1000.0) }
      },
    )
  }
}
