// Prints a line for each check, and remembers whether any has failed.

import ./counts { pooled }
import ./scans { BandScan, Cell, Scan }
import ./trials { Trial }

pub type Checks { pub readonly has_failed: Bool = false }

pub fn Checks.new() -> Checks { Checks {} }

pub fn Checks.report(edit self, what: Str, is_good: Bool) {
  Console.print("{what}: {if is_good { "ok" } else { "FAILED" }}")
  if not is_good { @has_failed = true }
}

// These are percentages: of the clean cells that are flagged, of the spoiled ones that are, and of
// the spoiled ones that are above the bandpass. The loss has to be under its limit, and the others
// may reach theirs.
pub data Limits {
  most_lost: F64 = 0.1,
  least_caught: F64? = none,
  least_above: F64? = none,
  most_above: F64? = none,
}

// Checks the shares of some trials, which `draw` makes from their seeds.
pub fn Checks.trials(
  edit self,
  name: Str,
  draws: Int,
  limits: Limits,
  draw: pure fn(Int) -> Trial,
) {
  [lost, caught, above] = pooled(draws, seed => draw(seed).counts())
  var shares = "lost {lost.to_fixed(3)}%"
  if not caught.is_nan() {
    shares += ", caught {caught.to_fixed(2)}%, above {above.to_fixed(2)}%"
  }

  @report(
    "{name}: {shares}",
    lost < limits.most_lost
      and (limits.least_caught.map(least => caught >= least) else true)
      and (limits.least_above.map(least => above >= least) else true)
      and (limits.most_above.map(most => above <= most) else true),
  )
}

// `cell_at` is given a time and a channel.
pub fn Checks.scan(
  edit self,
  name: Str,
  scan: Scan,
  limits: Limits = Limits {},
  cell_at: pure fn(Int, Int) -> Cell,
) {
  @trials(name, scan.draws, limits, seed => scan.draw(seed, cell_at))
}

// `cell_at` is also given a number that's drawn evenly from 0 to 1.
pub fn Checks.band_scan(
  edit self,
  name: Str,
  scan: BandScan,
  limits: Limits = Limits {},
  cell_at: pure fn(Int, Int, F64) -> Cell,
) {
  @trials(
    "{name}, {scan.times} by {scan.channels}",
    scan.draws,
    limits,
    seed => scan.draw(seed, cell_at),
  )
}
