// Compares the built code with the plain version, on grids of many shapes and with many settings.
// Its argument is how many to try. test/varied.sh runs it.

import random
import ../src/plain
import ./cases

// Short sides are as likely as long ones.
fn side(longest: Int, edit rng: random.Rng) -> Int {
  1 + rng.below(max(longest >> rng.below(8), 1))
}

fn agrees(seed: Int) -> Bool {
  var rng = random.new(seed)
  channels = side(5000, edit rng)
  var case = cases.observation(side(200_000 / channels, edit rng), channels, edit rng)

  // The usual reach and the usual block each have code of their own.
  if rng.chance(0.5) { case.settings.channel_reach = 31 }
  if rng.chance(0.5) { case.settings.block_times = 64 }

  flags = case.flags()
  reasons = plain.reasons(case.power, channels, case.known_bad, case.protected, case.settings)
  var lost = List.filled(channels, 0)
  for at, reason in reasons { lost[at % channels] += Int(reason != :clean) }
  flags.reasons == reasons
    and flags.mask == reasons.map(reason => reason != :clean)
    and flags.lost == lost
}

fn main() -> u8 {
  count = Env.args().first()?.to_int() else 100
  for seed in 0..count {
    if not agrees(seed) {
      Log.line("the two versions disagree on case {seed}")
      return 1
    }
  }

  Console.print("the two versions agree on {count} cases")
  0
}
