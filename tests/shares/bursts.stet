// A burst across the band is caught, if it fills up to a third of a short scan.

import ./checks { Checks, Limits }
import ./scans { BandScan, Scan, spoiled_if }

pub fn check(edit checks: Checks) {
  long_bursts(edit checks)
  close_calls(edit checks)
  with_a_bandpass(edit checks)
}

fn long_bursts(edit checks: Checks) {
  for times in [15, 38, 64] {
    length = times / 3
    for start in [0, (times - length) / 2, times - length] {
      for (strength, least_caught) in [(3.0, 95.0), (20.0, 100.0), (1000.0, 100.0)] {
        name = "a long burst of {strength} from time {start} of {times}"
        checks.scan(name, Scan { times }, Limits { most_lost: 0.5, least_caught }, (time, _) => {
          spoiled_if(start <= time < start + length, strength)
        })
      }
    }
  }
}

// These are the hardest bursts to tell from a drift. One that's mistaken costs much of its scan.
fn close_calls(edit checks: Checks) {
  scan = Scan { times: 15, draws: 1000 }
  checks.scan(
    "a long burst as faint as the noise",
    scan,
    Limits { least_caught: 88.0 },
    (time, _) => spoiled_if(time < 5, 1.0),
  )

  for channels in [32, 33, 36, 65, 97] {
    checks.scan(
      "a long burst in {channels} channels",
      Scan { ..scan, channels },
      Limits { least_caught: 90.0 },
      (time, _) => spoiled_if(time < 5, 3.0),
    )
  }
}

fn with_a_bandpass(edit checks: Checks) {
  checks.band_scan(
    "a faint burst",
    BandScan { times: 450 },
    Limits { least_caught: 95.0 },
    (time, _, _) => spoiled_if(time == 100, 1.5),
  )

  checks.band_scan(
    "a long burst",
    BandScan { times: 38 },
    Limits { least_caught: 100.0 },
    (time, _, _) => spoiled_if(time <= 11, 20.0),
  )
}
