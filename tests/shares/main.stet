// Measures how much clean data is lost, and how much interference is caught, over many made-up
// observations. Each subject has a module. test/shares.sh runs it.

import ./checks { Checks }
import ./smooth_errors
import ./streaks
import ./uneven_noise
import ./whole_numbers

fn main() -> u8 {
  var checks = Checks()
  streaks.check(edit checks)
  whole_numbers.check(edit checks)
  uneven_noise.check(edit checks)
  smooth_errors.check(edit checks)
  u8(checks.has_failed)
}
