import random
import ./helpers { are_same }
import ./plain

test "a streak on a steep slope is smoothed away, even at the band's edge" {
  slope = List.filled_by(40, channel => F32(1000 + 50 * channel))
  var levels = copy slope
  levels[each(0, 17, 39)] += each(F32(3), 1e9)
  expect smooth(levels, List.filled(40, false), 8) == slope
}

test "a curved band is followed exactly, away from its edges" {
  levels = List.filled_by(80, channel => F32(5000 - (channel - 40) * (channel - 40)))
  expect smooth(levels, List.filled(80, false), 8)[16..64] == levels[16..64]
}

test "protected channels keep their levels, and don't raise their neighbors'" {
  levels: List<F32> = [1.0, 70.0, 90.0, 80.0, 1.0]
  protected: List<Bool> = [false, true, true, true, false]
  expect smooth(levels, protected, 4) == levels
  expect running_median(levels, protected, 4) == levels
}

type Channels = Int where 1 <= it <= 70

test "it smooths as the plain version does" (channels: Channels, reach: u8, seed: u32) {
  var rng = random.new(seed)
  missing_share = rng.float()
  protected = List.filled_by(channels, _ => rng.chance(0.1))
  levels = List.filled_by(channels, channel => {
    if rng.chance(missing_share) { missing } else { F32(F64(channel) + rng.normal()) }
  })

  expect are_same(smooth(levels, protected, reach), plain.smooth(levels, protected, reach))
  medians = running_median(levels, protected, reach)
  expect are_same(medians, plain.running_median(levels, protected, reach))
}
