// Times the flagger on a made-up observation. Its arguments are the times, the channels and
// optionally --compare, which also runs the plain version and fails unless the two agree.

import random
import rfi { Settings }
import ../src/plain

data Observation { power: List<F32>, known_bad: List<Bool> }

// About a tenth of the cells are spoiled, by streaks, bursts, blips and dead channels.
fn observe(times: Int, channels: Int) -> Observation {
  var rng = random.new(1)
  streaks = List.filled_by(channels, _ => if rng.chance(0.05) { strength(edit rng) } else { 0.0 })
  is_dead = List.filled_by(channels, _ => rng.chance(0.02))
  band = List.filled_by(channels, channel => 1000.0 + 50.0 * (F64(channel) / 700.0).sin())
  var power = List<F32>(), known_bad = List<Bool>()
  for time in 0..times {
    gain = 1.0 + 0.01 * (F64(time) / 500.0).sin()
    burst = if rng.chance(0.02) { strength(edit rng) } else { 0.0 }
    for channel in 0..channels {
      blip = if rng.chance(0.001) { 100.0 } else { 0.0 }
      power.push(F32(band[channel] * gain + rng.normal() + streaks[channel] + burst + blip))
    }

    known_bad.extend(is_dead)
  }

  Observation { power, known_bad }
}

fn strength(edit rng: random.Rng) -> F64 { (4.0 * rng.float()).exp() }

fn speed(took: Duration, cells: Int) -> Text {
  "{took}, {(took.float_seconds() * 1e9 / F64(cells)).to_fixed(2)} ns a cell"
}

fn usage() -> u8 {
  Log.line("usage: bench TIMES CHANNELS [--compare]")
  2
}

fn main() -> u8 {
  args = Env.args()
  should_compare = args.size == 3 and args[2] == "--compare"
  if args.size != 2 and not should_compare { return usage() }
  times = args[0].to_int() else return usage()
  channels = args[1].to_int() else return usage()
  if times < 1 or channels < 1 or times.checked_mul(channels) is none { return usage() }

  seen = observe(times, channels)
  protected = List.filled_by(channels / 100, at => channels / 2 + at)
  for _ in 0..3 {
    start = Clock.monotonic()
    flags = rfi.flag(seen.power, channels, seen.known_bad, protected)
    took = Clock.monotonic() - start
    Console.print("fast:  {speed(took, seen.power.size)}, {flags.lost.sum()} cells flagged")
  }

  if should_compare {
    start = Clock.monotonic()
    reasons = plain.reasons(seen.power, channels, seen.known_bad, protected, Settings {})
    Console.print("plain: {speed(Clock.monotonic() - start, seen.power.size)}")
    flags = rfi.flag(seen.power, channels, seen.known_bad, protected)
    if flags.reasons != reasons or flags.mask != reasons.map(reason => reason != :clean) {
      Log.line("the two versions disagree")
      return 1
    }

    Console.print("the two versions agree")
  }

  0
}
