// `rfi.flag`, with a claim that the tests try on their own calls and on generated ones. It's here
// so that the package doesn't import the plain version, which isn't proved free of panics.

import rfi { Flags, Problem, Settings }
import ../src/plain/plain

pub fn flag(
  power: [F32],
  channels: Int,
  known_bad: [Bool]? = none,
  protected: [Int] = [],
  settings: Settings = Settings {},
) -> Flags fails Problem {
  tested claim if succeeds {
    result.reasons == plain.reasons(power, channels, known_bad, protected, settings)
  }

  rfi.flag(power, channels, known_bad, protected, settings)
}
