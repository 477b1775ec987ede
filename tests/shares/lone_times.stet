// What a few good times hold, among many known bad ones, costs no clean data at the others.

import ./checks { Checks }
import ./scans { BandScan, Cell, Scan }

pub fn check(edit checks: Checks) {
  in_a_long_gap(edit checks)
  with_a_bandpass(edit checks)
}

fn in_a_long_gap(edit checks: Checks) {
  scan = Scan { times: 450 }
  for lone_time in [167, 125] {
    for held in [Cell.unjudged(0.0), Cell.unjudged(1000.0), Cell.dropout] {
      checks.scan("a lone {held} at time {lone_time}", scan, (time, _) => {
        if time == lone_time { return held }
        if 60 <= time <= 339 { :junk(0.0) } else { :clean(0.0) }
      })
    }
  }

  checks.scan("a lone burst at time 146", scan, (time, _) => {
    if time == 146 { return :unjudged(1000.0) }
    if 80 <= time <= 438 { :junk(0.0) } else { :clean(0.0) }
  })
}

fn with_a_bandpass(edit checks: Checks) {
  for (span, extra) in [(341, 1000.0), (1024, 1000.0), (600, -1000.0)] {
    checks.band_scan(
      "{extra} in {span} channels of a lone time",
      BandScan { times: 450 },
      (time, k, _) => {
        if time == 167 {
          return :unjudged(if k < span { extra } else { 0.0 })
        }

        if 60 <= time <= 339 { :known_bad } else { :clean(0.0) }
      },
    )
  }
}
