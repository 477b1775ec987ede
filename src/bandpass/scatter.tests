import random
import ../helpers { are_same, words_of }
import ../plain/plain { Line }
import ../survey/rounding { Rounded }

type Times = Int where 1 <= it <= 45
type Channels = Int where 1 <= it <= 200

test "it estimates what the plain version does" (times: Times, channels: Channels, seed: u32) {
  var rng = random.new(seed)
  (bad_share, fitted_share) = (rng.float().powi(3), 2.0 * rng.float())
  (first, span) = (rng.below(channels), rng.below(channels))
  power = List.filled_by(times * channels, at => {
    if rng.chance(bad_share) { return [F32(0), missing][rng.below(2)] }
    extra = if first <= at % channels < first + span { 100.0 * rng.float() } else { 0.0 }
    F32(100.0 + extra + F64(1 + at % channels) / 20.0 * rng.normal())
  })

  levels = List<Level?>.filled_by(times, _ => {
    if rng.float() > fitted_share { return none }
    Level { center: 50.0, height: F32(100.0 + rng.normal()), slope: F32(0.01 * rng.normal()) }
  })

  protected = List.filled_by(channels, _ => rng.chance(0.05))
  rows = List.filled_by(times, time => List.filled_by(channels, at => {
    if protected[at] { missing } else { power[time * channels + at] }
  }))

  lines = levels.map(found => found.map(level => {
    Line { center: level.center, height: level.height, slope: level.slope }
  }))

  (known_bad, block_times) = (List<Bool>(), 1 + rng.below(8))
  (words, rounded) = (words_of(protected), List<Rounded>())
  band = OpenBand(channels, words, rounded)
  fast = of(Grid { power, known_bad, times, channels }, levels, band, 0.01, block_times)
  expect are_same(fast else [], plain.noise_across(rows, lines, 0.01, block_times) else [])
}
