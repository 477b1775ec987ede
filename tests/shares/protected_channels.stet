// A protected channel keeps its clean data, and its blips are still caught.

import ./checks { Checks, Limits }
import ./scans { Scan }

pub fn check(edit checks: Checks) { short_scans(edit checks) }

// A protected channel has no neighbors to outvote it, if its own noise is taken for a burst.
fn short_scans(edit checks: Checks) {
  for times in [16, 20, 38] {
    checks.trials("{times} clean times in protected channels", 400, Limits {}, seed => {
      var trial = Scan { times }.draw(seed, (_, _) => :clean(0.0))
      trial.case.protected = List.filled_by(trial.case.channels, channel => channel)
      trial
    })
  }
}
