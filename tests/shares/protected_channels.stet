// A protected channel keeps its clean data, and its blips are still caught.

import parallel
import rfi { Settings }
import ../cases { Case }
import ./checks { Checks, Limits }
import ./scans { BandScan, Scan, bell }

pub fn check(edit checks: Checks) {
  short_scans(edit checks)
  inside_a_satellite(edit checks)
}

// A protected channel has no neighbors to outvote it, if its own noise is taken for a burst.
fn short_scans(edit checks: Checks) {
  for times in [16, 20, 38] {
    checks.trials("{times} clean times in protected channels", 400, Limits {}, seed => {
      var trial = Scan { times }.draw(seed, (_, _) => :clean(0.0))
      trial.case.protected = List.filled_by(trial.case.channels, channel => channel)
      trial
    })
  }
}

fn inside_a_satellite(edit checks: Checks) {
  protected = List.filled_by(41, at => 430 + at)
  is_good = parallel.filled_by(20, seed => {
    trial = BandScan { times: 75 }.draw(seed, (time, k, _) => {
      :unjudged(
        50.0 * bell(k, 450, 5.0) + 1000.0 * F64(Int(400 <= k <= 499) + Int(k == 450 and time == 9))
      )
    })

    case = Case { ..trial.case, protected }
    usual = Case { ..case, settings: Settings {} }.flags()
    flags = case.flags()
    flags.reason(9, 450) == :blip
      and [F32(0), F32.nan()].all(
        number => with_number(copy case, protected, number).flags() == flags
      )
      and List.filled_by(case.power.size, at => at).all(at => {
        k = at % case.channels
        if protected.has(k) { return flags.reasons[at] == usual.reasons[at] }
        (flags.reasons[at] == :above_bandpass) == (400 <= k <= 499)
      })
  })

  checks.report("a protected line inside a satellite", not is_good.has(false))
}

fn with_number(take case: Case, channels: [Int], number: F32) -> Case {
  if edit case.settings.bandpass is some(numbers) {
    for channel in channels { numbers[channel] = number }
  }

  case
}
