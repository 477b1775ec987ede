// A short scan's drift is followed, and that hides no interference.

import ./checks { Checks, Limits }
import ./scans { Cell, Scan }

pub fn check(edit checks: Checks) {
  even_drifts(edit checks)
  spoiled_drifts(edit checks)
}

fn even_drifts(edit checks: Checks) {
  for times in [10, 15, 38, 64] {
    for drift in [0.0, 1.0, 3.0, -10.0] {
      checks.scan("a drift of {drift} in {times} times", Scan { times }, (time, _) => {
        :clean(drift * F64(time) / F64(times))
      })
    }
  }

  wide = Scan { times: 38, channels: 1024 }
  checks.scan("a drift that grows across the band", wide, (time, channel) => {
    :clean((1.0 + 4.0 * F64(channel) / 1023.0) * F64(time) / 38.0)
  })

  // This is the hardest drift to tell from a burst. One that's mistaken costs much of its scan.
  (shortest, limits) = (Scan { times: 10, draws: 10_000 }, Limits { most_lost: 0.003 })
  checks.scan("a faint drift in the shortest scan", shortest, limits, (time, _) => {
    :clean(F64(time) / 10.0)
  })
}

// A drift of 3 in 38 times.
fn rise(time: Int) -> F64 { 3.0 * F64(time) / 38.0 }

fn with_bad_start(time: Int, junk: F32) -> Cell {
  if time < 4 { :junk(junk) } else { :clean(rise(time)) }
}

fn spoiled_drifts(edit checks: Checks) {
  scan = Scan { times: 38 }
  checks.scan("a faint burst in a drift", scan, Limits { least_caught: 95.0 }, (time, _) => {
    if time == 2 { :spoiled(rise(time) + 1.5) } else { :clean(rise(time)) }
  })

  checks.scan("a streak in a drift", scan, Limits { least_caught: 90.0 }, (time, channel) => {
    if channel == 100 { :spoiled(rise(time) + 2.0) } else { :clean(rise(time)) }
  })

  checks.scan("a known bad start in a drift", scan, (time, _) => with_bad_start(time, 0.0))
  reasons = [F32(0), F32.nan(), 1e6].map(junk => List.filled_by(scan.draws, seed => {
    scan.draw(seed, (time, _) => with_bad_start(time, junk)).case.flags().reasons
  }))

  checks.report("what that start holds changes nothing", reasons.all(other => other == reasons[0]))
}
