import random
import ../helpers { are_same, words_of }
import ../plain/plain

fn smoothed(levels: [F32], protected: [Bool], reach: Size) -> List<F32> {
  across(levels, protected, reach, smooth)
}

fn pooled(levels: [F32], protected: [Bool], reach: Size) -> List<F32> {
  across(levels, protected, reach, running_median)
}

fn across(
  levels: [F32],
  protected: [Bool],
  reach: Size,
  filter: fn([Lanes], Band, Range) -> List<Lanes>,
) -> List<F32> {
  words = words_of(protected)
  band = Band { channels: levels.size, protected: words, reach }
  filtered = filter(in_strips(levels), band, Range { start: 0, end: words.size })
  List.filled_by(levels.size, channel => filtered[channel / width][channel % width])
}

test "a streak on a steep slope is smoothed away, even at the band's edge" {
  slope = List.filled_by(40, channel => F32(1000 + 50 * channel))
  var levels = copy slope
  levels[each(0, 17, 39)] += each(F32(3), 1e9)
  expect smoothed(levels, List.filled(40, false), 8) == slope
}

test "a curved band is followed exactly, away from its edges" {
  levels = List.filled_by(80, channel => F32(5000 - (channel - 40) * (channel - 40)))
  expect smoothed(levels, List.filled(80, false), 8)[16..64] == levels[16..64]
}

test "protected channels keep their levels, and don't raise their neighbors'" {
  levels: List<F32> = [1.0, 70.0, 90.0, 80.0, 1.0]
  protected: List<Bool> = [false, true, true, true, false]
  expect smoothed(levels, protected, 4) == levels
  expect pooled(levels, protected, 4) == levels
}

type Channels = Int where 1 <= it <= 70

test "it smooths as the plain version does" (channels: Channels, reach: u8, seed: u32) {
  var rng = random.new(seed)
  missing_share = rng.float()
  protected = List.filled_by(channels, _ => rng.chance(0.1))
  levels = List.filled_by(channels, channel => {
    if rng.chance(missing_share) { missing } else { F32(F64(channel) + rng.normal()) }
  })

  expect are_same(smoothed(levels, protected, reach), plain.smooth(levels, protected, reach))
  medians = pooled(levels, protected, reach)
  expect are_same(medians, plain.running_median(levels, protected, reach))
}

type WideChannels = Int where 65 <= it <= 600

// The levels cross powers of two and zero, and have steps, spikes and gaps, so that some strips can
// share their sums and others can't.
test "sliding is exact, whatever the sizes of the levels" (channels: WideChannels, seed: u32) {
  var rng = random.new(seed)
  unit = [1.0, -1.0, 1e-26, 1e-41, 3e25, 3e35][rng.below(6)]
  var level = [1000.0, 1024.0, 700.0, 30.0][rng.below(4)]
  slope = 8.0 * rng.normal() * rng.float().powi(4)
  scatter = 300.0 * rng.float().powi(8)
  missing_share = [0.0, 0.01, 0.2, 0.95][rng.below(4)]
  odd: List<F32> = [0.0, 1e-3, F32.max_value(), -F32.max_value(), F32.infinity(), -F32.infinity()]
  protected = List.filled_by(channels, _ => rng.chance(missing_share / 4.0))
  var levels = List<F32>()
  for _ in 0..channels {
    level += slope + if rng.chance(0.003) { 200.0 * rng.normal() } else { 0.0 }
    spike = if rng.chance(0.05) { (15.0 * rng.float()).exp() } else { 0.0 }
    value = F32(unit * (level + scatter * rng.normal() + spike))
    usable = if rng.chance(0.002) { odd[rng.below(odd.size)] } else { value }
    levels.push(if rng.chance(missing_share) { missing } else { usable })
  }

  expect are_same(smoothed(levels, protected, 31), plain.smooth(levels, protected, 31))
  expect are_same(pooled(levels, protected, 31), plain.running_median(levels, protected, 31))
}
