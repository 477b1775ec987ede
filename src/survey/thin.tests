import random

type Times = Int where 4 <= it <= 200

test "a lane that isn't worth trying would have kept its own times" (times: Times, seed: u32) {
  var rng = random.new(seed)
  share = 0.3 * rng.float()
  known_bad = List.filled_by(times * width, _ => not rng.chance(share))
  power = known_bad.map(_ => F32(1))
  grid = Grid { power, known_bad, times, channels: width }
  start = rng.below(times - 3)
  block = Range { start, end: min(start + 4 + rng.below(60), times) }
  nearby = Nearby.of(grid, block, 0, width)
  tried = nearby.worth_trying(u32.max_value())
  for channel in 0..width {
    own = List.filled_by(block.size(), at => start + at).filter(at => grid.is_usable(at, channel))
    if own.size >= needed(block.size()) or strips.has_lane(tried, channel) { continue }
    expect nearby.times_for(grid, channel).map(time => Int(time)) == own
  }
}
