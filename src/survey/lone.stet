// Deals with a cell that has no other usable one in its channel within a block's length. Nothing
// can outvote it, so it has no say in the background or the noise of any cell that isn't lone too.

import ../common/grid { Grid }
import ../common/lanes { Lanes, finite_or, missing, not_finite }
import ../common/median { Gaps }
import ../common/strips { Range, has_lane, width }
import ./slab { Slab }
import ./thin { Nearby }

// Returns the lanes whose only usable cell in a block is lone, in one of the block's strips. That
// has to have been gathered, and `at` counts from the slab's first.
pub inline fn lanes_in(grid: Grid, slab: Slab, at: Size) -> u32 {
  proved require slab.fits(grid) and at < slab.strips.size()

  // A single spectrum has no other times to spoil, so it needn't be smoothed twice.
  if grid.times == 1 { return 0 }

  unusable = slab.unusable_in(at)
  var seen: u32 = 0, single = ~Gaps.of(unusable).empty_lanes
  for word in unusable {
    single &= word | ~seen
    seen |= ~word
    if single == 0 { return 0 }
  }

  (block, strip) =
    (Range { start: slab.start, end: slab.start + slab.times }, slab.strips.start + at)
  nearby = Nearby.of(grid, block, strip, unusable.count(word => (single & ~word) != 0))
  var found: u32 = 0
  for step, word in unusable {
    if (single & ~word) == 0 { continue }
    found |= isolated(grid, nearby, block.start + step, strip, single & ~word, block.size())
  }

  found
}

// Returns those of the lanes that have no usable cell within `reach` on either side of a time.
simd fn isolated(
  grid: Grid,
  nearby: Nearby,
  time: Size,
  strip: Size,
  lanes: u32,
  reach: Size,
) -> u32 {
  proved require strip < grid.strips()

  var left = lanes
  for distance in 1..=reach {
    for other in [time - distance, time + distance] {
      if left == 0 { return 0 }
      if 0 <= other < grid.times { left &= ~nearby.usable_lanes(grid, other, strip) }
    }
  }

  left
}

// A value for each channel, and a word for each strip with the values that come from lone cells.
pub data Estimates { values: List<Lanes> = [], lone_lanes: List<u32> = [] }

pub spec fn Estimates.has_strips(self, count: Int) -> Bool {
  @values.size == count and @lone_lanes.size == count
}

pub inline fn Estimates.blank(strips: Size) -> Estimates {
  Estimates { values: List.filled(strips, [missing; width]), lone_lanes: List.filled(strips, 0) }
}

// Returns those of a strip's values that other cells may go by.
pub inline fn Estimates.trusted(self, strip: Size) -> Lanes {
  proved require strip < min(@values.size, @lone_lanes.size)

  var lanes = @values[strip]
  word = @lone_lanes[strip]
  if word == 0 { return lanes }
  for k in 0..width {
    lanes[k] = if has_lane(word, k) { missing } else { lanes[k] }
  }

  lanes
}

// Smooths along frequency by `filter`. Lone values only count where the others give no answer.
pub inline fn Estimates.smoothed(self, filter: pure fn([Lanes]) -> List<Lanes>) -> Estimates {
  proved require @has_strips(@values.size)

  var values = filter(@values)
  var lone_lanes = List.filled(values.size, u32(0))
  if @lone_lanes.any(word => word != 0) {
    for strip, trusted in filter(List.filled_by(@values.size, at => @trusted(at))) {
      lone_lanes[strip] = not_finite(trusted)
      for k in 0..width { values[strip][k] = finite_or(trusted[k], values[strip][k]) }
    }
  }

  Estimates { values, lone_lanes }
}
