import random
import ../helpers { words_of }
import ../plain/plain

fn drifts_of(grid: Grid, protected: [Bool], reach: Size = 31) -> List<F32> {
  words = words_of(protected)
  drift = Drift.of(grid, Band { channels: grid.channels, protected: words, reach }, 100)
  List.filled_by(grid.channels, channel => {
    if drift.in_strip(channel / width) is some(slopes) { slopes[channel % width] } else { 0.0 }
  })
}

test "a drift is found past a burst, a dropout and blips, but not in a protected channel" {
  power = List.filled_by(30 * 40, at => {
    (time, channel) = (at / 40, at % 40)
    if time == 20 {
      F32(0)
    } else if time < 8 or time == channel {
      1e6
    } else {
      F32(900 + 2 * time)
    }
  })

  known_bad = List.filled(power.size, false)
  protected = List.filled_by(40, channel => channel == 7)
  for channel, drift in drifts_of(Grid { power, known_bad, times: 30, channels: 40 }, protected) {
    expect if protected[channel] { drift == 0.0 } else { drift.is_near(2.0, 1e-6) }
  }
}

type Times = Int where 8 <= it <= 102
type Channels = Int where 30 <= it <= 700

test "it finds what the plain version does" (times: Times, channels: Channels, seed: u32) {
  var rng = random.new(seed)
  (slope, bad_share) = (rng.normal() * rng.float().powi(3), rng.float().powi(3))
  bursts = List.filled_by(times, _ => if rng.chance(0.2) { 5.0 * rng.normal() } else { 0.0 })
  power = List.filled_by(times * channels, at => {
    F32(slope * F64(at / channels) + bursts[at / channels] + rng.normal())
  })

  (bad_times, bad_channels) = (rng.below(times), rng.below(2 * channels))
  known_bad = List.filled_by(power.size, at => {
    rng.chance(bad_share) or (at / channels < bad_times and at % channels < bad_channels)
  })

  protected = List.filled_by(channels, _ => rng.chance(0.1))
  reach = rng.below(50)
  expect drifts_of(Grid { power, known_bad, times, channels }, protected, reach)
    == plain.drifts(plain.readings(power, known_bad, channels), protected, 100, reach)
}
