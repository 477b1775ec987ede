import random
import ../common/spectrum { Band }
import ../common/grid { Grid }
import ../helpers { are_same, words_of }
import ../plain/plain
import ../settings { Settings }
import ./survey { Survey }

// Returns the background of every cell, in the readings' order.
fn cells_of(grid: Grid, protected: [Bool], block_times: Size, reach: Size) -> List<F32> {
  words = words_of(protected)
  band = Band { channels: grid.channels, protected: words, reach }
  surveyed = Survey.of(grid, band, Settings { block_times }, least_stripe: 1)
  var cells = List<F32>()
  for at, block in surveyed.blocks {
    for time in block.start..block.end {
      for strip in 0..grid.strips() {
        row = surveyed.piece(at, strip).row(block.offset(time))
        cells.extend(row.first_items(grid.channels - strip * width))
      }
    }
  }

  cells
}

// This is 24 times by 10 channels.
const tilted = List.filled_by(240, at => F32(1000 + 4 * (at / 10) + 16 * (at % 10)))

test "a tilted plane is its own background, whatever its known bad cells hold" {
  // The start of the first block is bad, and so is one channel.
  known_bad = List.filled_by(240, at => at < 50 or at % 10 == 3)
  junk = each(F32(0), 1e30, missing)
  power = List.filled_by(240, at => if known_bad[at] { junk } else { tilted[at] })
  grid = Grid { power, known_bad, times: 24, channels: 10 }
  expect cells_of(grid, List.filled(10, false), 8, 4) == tilted
}

test "a streak isn't background, unless its channel is protected" {
  power = List.filled_by(240, at => tilted[at] + if at % 10 == 5 { 500.0 } else { 0.0 })
  known_bad = List.filled(240, false)
  grid = Grid { power, known_bad, times: 24, channels: 10 }
  expect cells_of(grid, List.filled(10, false), 8, 4) == tilted
  expect cells_of(grid, List.filled_by(10, channel => channel == 5), 8, 4) == power
}

type Side = Int where 1 <= it <= 70

test "it fits what the plain version does" (times: Side, channels: Side, seed: u32) {
  var rng = random.new(seed)
  bad_share = rng.float()
  power = List.filled_by(times * channels, at => F32(F64(at) / 50.0 + rng.normal()))
  known_bad = List.filled_by(power.size, _ => rng.chance(bad_share))
  protected = List.filled_by(channels, _ => rng.chance(0.2))
  block_times = 1 + rng.below(30)
  reach = rng.below(12)
  fitted = cells_of(Grid { power, known_bad, times, channels }, protected, block_times, reach)
  expected =
    plain.background(plain.readings(power, known_bad, channels), protected, block_times, reach)
  expect are_same(fitted, expected.flatten())
}

test "it does with many stripes and blocks, and with a very long block" {
  (times, channels, block_times) = each((20, 200, 3), (70, 33, 1), (8400, 1, 4200))
  var rng = random.new(1)
  power = List.filled_by(times * channels, at => F32(500.0 + F64(at) / 50.0 + rng.normal()))
  known_bad = List.filled_by(power.size, _ => rng.chance(0.1))
  protected = List.filled(channels, false)
  fitted = cells_of(Grid { power, known_bad, times, channels }, protected, block_times, 31)
  cells = plain.readings(power, known_bad, channels)
  expect are_same(fitted, plain.background(cells, protected, block_times, 31).flatten())
}

test "it does where so few channels are usable that a rise reaches far into the next stripe" {
  (channels, reach) = (700, each(16, 31, 32))
  var rng = random.new(each(0..4))
  power = List.filled_by(channels, at => F32(500.0 + F64(at) + rng.normal()))
  known_bad = List.filled_by(channels, _ => rng.chance(0.7))
  protected = List.filled(channels, false)
  fitted = cells_of(Grid { power, known_bad, times: 1, channels }, protected, 1, reach)
  cells = plain.readings(power, known_bad, channels)
  expect are_same(fitted, plain.background(cells, protected, 1, reach).flatten())
}
