// Compares the built code with the plain version, on grids of many shapes and with many settings.
// Its argument is how many seeds to try. test/varied.sh runs it.

import parallel
import random
import rfi { Settings }
import ./cases { Case }
import ./chains

// Short sides are as likely as long ones.
fn side(longest: Int, edit rng: random.Rng) -> Int {
  1 + rng.below(max(longest >> rng.below(8), 1))
}

fn usual_case(seed: Int) -> Case {
  var rng = random.new(seed)
  channels = side(5000, edit rng)
  var case = cases.observation(side(200_000 / channels, edit rng), channels, edit rng)

  // The usual reach and the usual block each have code of their own.
  if rng.chance(0.5) { case.settings.channel_reach = 31 }
  if rng.chance(0.5) { case.settings.block_times = 64 }
  case
}

// Half of these grids are tall and narrow, so that long windows and blocks fit along time too.
fn extreme_case(seed: Int) -> Case {
  var rng = random.new(seed)
  long = side(10_000, edit rng)
  short = side(min(100_000 / long, 10_000), edit rng)
  (times, channels) = if rng.chance(0.5) { (long, short) } else { (short, long) }
  cases.extreme(times, channels, 1_000_000, edit rng)
}

// One line of cells that the longest window fits in. Its noise is skewed, so that the mean is a
// little over the median, and only that window can tell.
fn longest_case(is_along_time: Bool) -> Case {
  var rng = random.new(1)
  size = 131_100
  channels = if is_along_time { 1 } else { size }
  Case {
    power: List.filled_by(size, _ => if rng.chance(0.02) { F32(101) } else { F32(100) }),
    channels,
    known_bad: List.filled_by(size, _ => rng.chance(0.001)),
    protected: [],
    settings: Settings { longest_window: 131_072, noise: List.filled(channels, 0.9) },
  }
}

fn agrees(case: Case) -> Bool { case.flags() == case.plain_flags() }

fn main() -> u8 {
  count = Env.args().first()?.to_int() else 100
  is_wrong = parallel.filled_by(count, seed => {
    var rng = random.new(seed)
    usual = [usual_case(seed), extreme_case(seed), chains.case(160, edit rng)]
    shaped = cases.with_bandpass(usual[seed % 2], edit rng)
    busy = cases.with_lower_share(if seed % 3 == 0 { shaped } else { usual[seed % 2] }, edit rng)
    not (usual.all(agrees) and agrees(shaped) and agrees(busy))
  })

  if is_wrong.find(true) is some(seed) {
    Log.line("the two versions disagree on seed {seed}")
    return 1
  }

  if parallel.map([true, false], is_along_time => agrees(longest_case(is_along_time))).has(false) {
    Log.line("the two versions disagree on the longest window")
    return 1
  }

  Console.print("the two versions agree on {count} cases of each kind")
  0
}
