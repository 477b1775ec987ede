import random
import ./helpers { are_same }
import ./plain

// Returns the background of every cell, in the readings' order.
fn cells_of(grid: Grid, protected: [Bool], block_times: Size, reach: Size) -> List<F32> {
  var cells = List<F32>()
  for part in fit(grid, protected, block_times, reach) {
    for time in part.block.start..part.block.end {
      for channel in 0..grid.channels { cells.push(part.row(time, channel / 32)[channel % 32]) }
    }
  }

  cells
}

// This is 24 times by 10 channels.
const tilted = List.filled_by(240, at => F32(1000 + 4 * (at / 10) + 16 * (at % 10)))

test "a tilted plane is its own background, whatever its known bad cells hold" {
  // The start of the first block is bad, and so is one channel.
  known_bad = List.filled_by(240, at => at < 50 or at % 10 == 3)
  junk = each(F32(0), 1e30, missing)
  power = List.filled_by(240, at => if known_bad[at] { junk } else { tilted[at] })
  grid = Grid { power, known_bad, times: 24, channels: 10 }
  expect cells_of(grid, List.filled(10, false), 8, 4) == tilted
}

test "a streak isn't background, unless its channel is protected" {
  power = List.filled_by(240, at => tilted[at] + if at % 10 == 5 { 500.0 } else { 0.0 })
  known_bad = List.filled(240, false)
  grid = Grid { power, known_bad, times: 24, channels: 10 }
  expect cells_of(grid, List.filled(10, false), 8, 4) == tilted
  expect cells_of(grid, List.filled_by(10, channel => channel == 5), 8, 4) == power
}

type Side = Int where 1 <= it <= 70

test "it fits what the plain version does" (times: Side, channels: Side, seed: u32) {
  var rng = random.new(seed)
  bad_share = rng.float()
  power = List.filled_by(times * channels, at => F32(F64(at) / 50.0 + rng.normal()))
  known_bad = List.filled_by(power.size, _ => rng.chance(bad_share))
  protected = List.filled_by(channels, _ => rng.chance(0.2))
  block_times = 1 + rng.below(30)
  reach = rng.below(12)
  fitted = cells_of(Grid { power, known_bad, times, channels }, protected, block_times, reach)
  expected =
    plain.background(plain.readings(power, known_bad, channels), protected, block_times, reach)
  expect are_same(fitted, expected.flatten())
}
