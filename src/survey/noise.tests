import random
import ../common/grid
import ../helpers { are_same, words_of }
import ../plain/plain
import ../settings { Settings }
import ./survey { Survey }

fn estimate(grid: grid.Grid, protected: [Bool], block_times: Size, reach: Size) -> List<F32> {
  words = words_of(protected)
  band = Band { channels: grid.channels, protected: words, reach }
  surveyed = Survey.of(grid, band, Settings { block_times }, least_stripe: 1)
  var sigmas = List<F32>()
  for strip in 0..grid.strips() {
    sigmas.extend(surveyed.sigmas(band, Settings {}, Range { start: strip, end: strip + 1 })[0])
  }

  sigmas.truncate(grid.channels)
  sigmas
}

test "it finds the noise under spikes and a streak, and a protected channel's own" {
  var rng = random.new(7)
  power = List.filled_by(512 * 24, at => {
    sigma = if at % 24 == 20 { 9.0 } else { 3.0 }
    interference = if at % 24 == 5 or rng.chance(0.01) { 1e6 } else { 0.0 }
    F32(100.0 + sigma * rng.normal() + interference)
  })

  known_bad = List.filled(power.size, false)
  grid = grid.Grid { power, known_bad, times: 512, channels: 24 }
  protected = List.filled_by(24, channel => channel == 20)
  for channel, sigma in estimate(grid, protected, 64, 8) {
    expect if protected[channel] { sigma.is_near(9.0, 0.9) } else { sigma.is_near(3.0, 0.2) }
  }
}

type Side = Int where 1 <= it <= 70

test "it estimates what the plain version does" (times: Side, channels: Side, seed: u32) {
  var rng = random.new(seed)
  bad_share = rng.float()
  power = List.filled_by(times * channels, _ => F32(50.0 + rng.normal()))
  known_bad = List.filled_by(power.size, _ => rng.chance(bad_share))
  protected = List.filled_by(channels, _ => rng.chance(0.2))
  block_times = 1 + rng.below(30)
  reach = rng.below(12)

  grid = grid.Grid { power, known_bad, times, channels }
  found = estimate(grid, protected, block_times, reach)
  cells = plain.readings(power, known_bad, channels)
  base = plain.background(cells, protected, block_times, reach)
  expect are_same(found, plain.noise(cells, base, protected, block_times, reach))
}
