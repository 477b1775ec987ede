// Deals with a block that's thin in some channel: it has usable cells there, but too few for their
// median to outvote a spike, or to say much about the noise.

import ./grid { Grid }
import ./median { Gaps }
import ./strips { Range }

// One spike moves the median of this many cells by only about a third of their noise.
pub const most_needed = 5

// Returns how many usable cells are enough, in a block of this many times.
fn needed(times: Size) -> Size { min(most_needed, times / 2) }

// Returns a strip's thin lanes, given a word of unusable cells for each of the block's times.
pub fn lanes_in(unusable: [u32], gaps: Gaps) -> u32 {
  // Item n has the lanes that have shown at least n usable cells so far.
  var at_least = [u32(0); most_needed + 1]
  at_least[0] = ~gaps.empty_lanes
  enough = needed(unusable.size)
  for word in unusable {
    if at_least[enough] == at_least[0] { break }
    for count in reverse 0..most_needed { at_least[count + 1] |= at_least[count] & ~word }
  }

  at_least[0] & ~at_least[enough]
}

// Returns the times to take a thin block's median from. Those are its own and some just outside it,
// or if that's still too few, the nearest others. They're never a mix of times that are far apart,
// since under a drifting gain, the median of those isn't the level at their mean.
pub fn times_for(grid: Grid, block: Range, channel: Size) -> List<Size> {
  proved require block.end <= grid.times and channel < grid.channels
  claim result.size <= most_needed and every time in result { time < grid.times }

  var own = List<Size>()
  for time in block.start..block.end {
    if grid.is_usable(time, channel) { own.push(time) }
  }

  enough = needed(block.size())
  near = topped_up(own, enough, enough, grid, channel)
  if near.size == enough { return near }
  next = topped_up(near, enough, block.size(), grid, channel).get(near.size) else return near
  others = topped_up([next], enough, enough, grid, channel)
  if others.size == enough { others } else { near }
}

// Adds the usable times within `reach` on each side, nearest first, until there are `count` in all.
fn topped_up(
  take times: List<Size>,
  count: Size,
  reach: Size,
  grid: Grid,
  channel: Size,
) -> List<Size> {
  proved require channel < grid.channels and every time in times { time < grid.times }
  claim result.size <= count and every time in result { time < grid.times }

  (some(first), some(last)) = (times.min(), times.max()) else return times
  for distance in 1..=reach {
    if times.size >= count { break }
    for time in [first - distance, last + distance] {
      if 0 <= time < grid.times and grid.is_usable(time, channel) { times.push(time) }
    }
  }

  times.truncate(count)
  times
}
