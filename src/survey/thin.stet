// Deals with a block that's thin in some channel: it has usable cells there, but too few for their
// median to outvote a spike, or to say much about the noise.

import ../common/grid { Grid }
import ../common/median { Gaps }
import ../common/strips { Range, has_lane, width }
import ./slab { Slab }

// One spike moves the median of this many cells by only about a third of their noise.
pub const most_needed = 5

// Returns how many usable cells are enough, in a block of this many times.
fn needed(times: Size) -> Size { min(most_needed, times / 2) }

// Returns the thin lanes of one of a slab's strips, which has to have been gathered. A bright cell
// is still usable, so it makes no lane thin.
pub inline fn lanes_in(slab: Slab, strip: Size) -> u32 {
  proved require (strip + 1) * slab.times <= slab.unusable.size

  unusable = Gaps.of(slab.unusable_in(strip))
  ~unusable.empty_lanes & ~with_enough(unusable.words, ~unusable.empty_lanes, needed(slab.times))
}

// Returns those of the lanes that have enough usable cells.
inline fn with_enough(unusable: [u32], lanes: u32, enough: Size) -> u32 {
  proved require enough <= most_needed

  // Item n has the lanes that have shown at least n usable cells so far.
  var at_least = [u32(0); most_needed + 1]
  at_least[0] = lanes
  for word in unusable {
    if at_least[enough] == lanes { break }
    for count in reverse 0..most_needed { at_least[count + 1] |= at_least[count] & ~word }
  }

  at_least[enough]
}

// It takes this many searches for it to be quicker to read all of a strip's nearby times first.
const least_together = 6

// One strip around a block. It may have a word of unusable cells for each of the `seen` times,
// which changes no answer. A satellite that flickers leaves a few scattered cells in each of many
// channels.
pub type Nearby { pub readonly block: Range, seen: Range, unusable: List<u32> = [] }
  claim @seen.start <= @block.start and @block.end <= @seen.end
  claim @unusable.size == 0 or @unusable.size == @seen.size()

// `searches` is how often the caller will look through the times around the block.
pub simd fn Nearby.of(grid: Grid, block: Range, strip: Size, searches: Int) -> Nearby {
  proved require block.end <= grid.times and strip < grid.strips()
  claim result.block == block

  seen = block.widened(block.size() + most_needed, grid.times)
  if searches < least_together or (strip + 1) * width > grid.channels {
    return Nearby { block, seen }
  }

  var unusable = List.filled(seen.size(), u32(0))
  for step, edit word in unusable { word = ~grid.usable_lanes(seen.start + step, strip) }
  Nearby { block, seen, unusable }
}

pub inline fn Nearby.usable_lanes(self, grid: Grid, time: Size, strip: Size) -> u32 {
  proved require time < grid.times and strip < grid.strips()

  ~(@unusable.get(time - @seen.start) else return grid.usable_lanes(time, strip))
}

// The channel has to be in the strip.
inline fn Nearby.is_usable(self, grid: Grid, time: Size, channel: Size) -> Bool {
  proved require time < grid.times and channel < grid.channels

  word = @unusable.get(time - @seen.start) else return grid.is_usable(time, channel)
  not has_lane(word, channel % width)
}

// Drops thin lanes for which `times_for` would only find the block's own times.
pub fn Nearby.worth_trying(self, lanes: u32) -> u32 {
  if @unusable.is_empty() { return lanes }
  unusable = @unusable[..]

  // Other times are used if they're just across one of the block's ends, or enough are together.
  own = @block.within(@seen)
  var found: u32 = 0
  for end in [own.start, own.end] {
    before = with_enough(unusable[..end].last_items(most_needed), lanes, 1)
    found |= with_enough(unusable[end..].first_items(most_needed), before, 1)
  }

  for start in 0..unusable.size by most_needed {
    found |= with_enough(
      unusable[start..].first_items(3 * most_needed),
      lanes & ~found,
      needed(@block.size()),
    )
  }

  found
}

// Returns the times to take a thin block's median from. Those are its own and some just outside it,
// or if that's still too few, the nearest others. They're never a mix of times that are far apart,
// since under a drifting gain, the median of those isn't the level at their mean.
pub fn Nearby.times_for(self, grid: Grid, channel: Size) -> List<Size> {
  proved require @block.end <= grid.times and channel < grid.channels
  claim result.size <= most_needed and every time in result { time < grid.times }

  var own = List<Size>()
  for time in @block.start..@block.end {
    if @is_usable(grid, time, channel) { own.push(time) }
  }

  enough = needed(@block.size())
  near = @topped_up(own, enough, enough, grid, channel)
  if near.size == enough { return near }
  next = @topped_up(near, enough, @block.size(), grid, channel).get(near.size) else return near
  others = @topped_up([next], enough, enough, grid, channel)
  if others.size == enough { others } else { near }
}

// Adds the usable times within `reach` on each side, nearest first, until there are `count` in all.
fn Nearby.topped_up(
  self,
  take times: List<Size>,
  count: Size,
  reach: Size,
  grid: Grid,
  channel: Size,
) -> List<Size> {
  proved require channel < grid.channels and every time in times { time < grid.times }
  claim result.size <= count and every time in result { time < grid.times }

  (some(first), some(last)) = (times.min(), times.max()) else return times
  for distance in 1..=reach {
    if times.size >= count { break }
    for time in [first - distance, last + distance] {
      if 0 <= time < grid.times and @is_usable(grid, time, channel) { times.push(time) }
    }
  }

  times.truncate(count)
  times
}
