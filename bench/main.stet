// Times the flagger on a made-up observation. Its arguments are the times, the channels and
// three options. --compare also runs the plain version, and fails unless the two agree. --bandpass
// passes the band's true shape. --busy sets `busy_share` to 0, which leaves the most to drop.

import rfi { Settings }
import ../src/plain/plain
import ./sky { Observation, Sky }

fn speed(took: Duration, cells: Int) -> Text {
  "{took}, {(took.float_seconds() * 1e9 / F64(cells)).to_fixed(2)} ns a cell"
}

fn usage() -> u8 {
  Log.line("usage: bench TIMES CHANNELS [--compare] [--bandpass] [--busy]")
  2
}

fn main() -> u8 {
  args = Env.args()
  should_compare = args.any(arg => arg == "--compare")
  has_bandpass = args.any(arg => arg == "--bandpass")
  drops_busy = args.any(arg => arg == "--busy")
  if args.size != 2 + Int(should_compare) + Int(has_bandpass) + Int(drops_busy) { return usage() }
  times = args[0].to_int() else return usage()
  channels = args[1].to_int() else return usage()
  if times < 1 or channels < 1 or times.checked_mul(channels) is none { return usage() }

  var source = Sky.new(channels), seen = Observation { power: [], known_bad: [], protected: [] }
  source.observe(times, channels, edit seen)
  protected = seen.protected
  var settings = Settings { bandpass: if has_bandpass { seen.bandpass } else { none } }
  if drops_busy { settings.busy_share = 0.0 }
  var best = 24h, flagged = 0, calls = 0
  began = Clock.monotonic()
  while calls == 0 or (not should_compare and Clock.monotonic() - began < 2s) {
    start = Clock.monotonic()
    flagged = rfi.flag(seen.power, channels, seen.known_bad, protected, settings).lost.sum()
    best = min(best, Clock.monotonic() - start)
    calls += 1
  }

  Console.print("fast:  {speed(best, seen.power.size)}, best of {calls}, {flagged} cells flagged")

  if should_compare {
    start = Clock.monotonic()
    reasons = plain.reasons(seen.power, channels, seen.known_bad, protected, settings)
    Console.print("plain: {speed(Clock.monotonic() - start, seen.power.size)}")
    flags = rfi.flag(seen.power, channels, seen.known_bad, protected, settings)
    if flags.reasons != reasons or flags.mask != reasons.map(reason => reason != :clean) {
      Log.line("the two versions disagree")
      return 1
    }

    Console.print("the two versions agree")
  }

  0
}
