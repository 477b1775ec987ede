// Measures how much clean data is lost, and how much interference is caught, over many made-up
// observations. Each subject has a module. test/shares.sh runs it.

import ./bursts
import ./checks { Checks }
import ./drifts
import ./lone_times
import ./protected_channels
import ./satellites
import ./smooth_errors
import ./streaks
import ./uneven_noise
import ./whole_numbers

fn main() -> u8 {
  var checks = Checks()
  streaks.check(edit checks)
  bursts.check(edit checks)
  drifts.check(edit checks)
  lone_times.check(edit checks)
  protected_channels.check(edit checks)
  whole_numbers.check(edit checks)
  satellites.check(edit checks)
  uneven_noise.check(edit checks)
  smooth_errors.check(edit checks)
  u8(checks.has_failed)
}
