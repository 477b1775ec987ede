// Times the flagger on a night's observing, one grid after another. Making them up isn't timed.

import rfi
import ./sky { Observation, Sky }

const night = [(1000, 75, 4096), (100, 113, 32_768), (4, 3600, 32_768)]

fn main() {
  var total = 0s
  for (count, times, channels) in night {
    var source = Sky.new(channels), seen = Observation { power: [], known_bad: [], protected: [] }
    var took = 0s, flagged = 0
    for _ in 0..count {
      source.observe(times, channels, edit seen)
      start = Clock.monotonic()
      flagged += rfi.flag(seen.power, channels, seen.known_bad, seen.protected).lost.sum()
      took += Clock.monotonic() - start
    }

    Console.print("{count} grids of {times} by {channels}: {took}, {flagged} cells flagged")
    total += took
  }

  Console.print("the night: {total}")
}
