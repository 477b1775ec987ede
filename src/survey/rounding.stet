// Deals with noisy readings that were rounded to whole numbers.
//
// The median of those is a whole number, and may be off by half. So wherever a level or a noise is
// estimated, each is first dithered: moved to some place in the range that it could have been
// rounded from. The place depends only on which cell it is. Cells are still judged by their own
// readings.

import masks
import parallel
import ../common/grid { Grid }
import ../common/lanes { Lanes, finite_or, missing, strip_of }
import ../common/spectrum { Band }
import ../common/strips { Lane, has_lane, width }
import ./background

// One strip's rounding. A step is what 1 in the caller's readings stands for, or 0 in a channel
// that isn't rounded.
pub data Rounded { steps: Lanes, protected: u32 }

// A protected channel has to get the same answer wherever it is, so its dither goes by time alone.
pub inline fn Rounded.dithered(self, reading: F32, time: Size, strip: Size, lane: Lane) -> F32 {
  channel = if has_lane(@protected, lane) { 0 } else { u32.wrap(strip) *% width +% u32(lane) }
  var hash = u32.wrap(time) *% 0x9E37_79B1 +% channel *% 0x85EB_CA6B
  hash = (hash ^ (hash >> 16)) *% 0x7FEB_352D
  hash = (hash ^ (hash >> 15)) *% 0x846C_A68B
  finite_or(reading + @steps[lane] * ((F32(i32(hash >> 16)) - 32_767.5) / 65_536.0), reading)
}

// Dithers a strip's readings at one time.
pub inline fn Rounded.dither(self, edit readings: [F32], time: Size, strip: Size) {
  proved require readings.size <= width

  for k in 0..readings.size { readings[k] = @dithered(readings[k], time, strip, k) }
}

// Readings are noisy if over one change in this many is up by 1, and as many are down by 1. That's
// so of noise from about 0.25 to 9. Any less may be no noise at all, and any more needs no dither.
const changes_per_unit = 32.0

// A change is from one usable reading to the next, if that's within a block and this many times.
const longest_change = 64

// The strips are shared among the cores in sections of this many.
const section_strips = 32

// Returns each strip's rounding, or nothing if no channel is rounded. `gains` has what each channel
// is divided by, if there's a bandpass.
pub fn of(grid: Grid, band: Band, gains: [F32]?, block_times: Size) -> List<Rounded> {
  proved require band.is_valid() and band.channels == grid.channels and block_times > 0
  proved require if gains is some(all) { all.size == grid.channels }

  reach = F32(min(background.shortest_block(grid.times, block_times), longest_change))
  var rounded = List.filled_by(grid.strips(), strip => {
    var steps = if gains is some(all) { strip_of(all, strip) } else { [F32(1); width] }
    for k in 0..width { steps[k] = 1.0 / steps[k] }
    Rounded { steps, protected: band.protected[strip] }
  })

  parallel.each_index(rounded.size.ceil_div(section_strips), at => {
    keep_rounded(grid, at * section_strips, reach, edit rounded.chunk_up_to(at, section_strips))
  })

  if rounded.all(one => masks.bitmask_x32(k => one.steps[k] > 0.0) == 0) { rounded.clear() }
  rounded
}

// Clears the steps of the channels that aren't rounded, in the strips from `first` on.
simd fn keep_rounded(grid: Grid, first: Size, reach: F32, edit section: [Rounded]) {
  proved require first + section.size <= grid.strips()

  // Most grids show a fraction in every channel at once, and then the rest needn't be read.
  var walks = List.filled_by(section.size, at => {
    Walk {
      open: ~masks.bitmask_x32(k => section[at].steps[k].is_nan())
        & ~strips.lanes_from(grid.channels - (first + at) * width),
    }
  })

  var open = List.filled_by(section.size, at => at)
  for time in 0..grid.times {
    for at in open {
      edit walk = walks[at]
      walk.age()
      if not grid.has_usable(time, first + at, walk.open) { continue }
      usable = walk.open & grid.usable_lanes(time, first + at)
      readings = strip_of(grid.power.chunk(time, grid.channels), first + at)
      if grid.times == 1 { walk.start_beside(readings, usable & ~section[at].protected) }
      walk.step_to(readings, usable, reach)
    }

    open.retain(at => walks[at].open != 0)
    if open.is_empty() { break }
  }

  for at, edit one in section {
    lanes = walks[at].rounded_lanes(one.protected)
    for k in 0..width {
      one.steps[k] = if has_lane(lanes, k) { one.steps[k] } else { 0.0 }
    }
  }
}

// Goes down one strip, and counts each lane's changes. A lane is `open` until one of those is to or
// from a fraction. `ages` says how long ago its latest reading was.
data Walk {
  open: u32,
  latest: Lanes = [missing; width],
  ages: Lanes = [F32.infinity(); width],
  changes: Lanes = [0.0; width],
  ups: Lanes = [0.0; width],
  downs: Lanes = [0.0; width],
}

// A single spectrum has no changes in time, so those from channel to channel stand in for them.
inline fn Walk.start_beside(edit self, readings: Lanes, shared: u32) {
  for k in 1..width {
    @latest[k] = readings[k - 1]
    @ages[k] = if has_lane(shared & (shared <<% 1), k) { 1.0 } else { F32.infinity() }
  }
}

inline fn Walk.age(edit self) {
  for k in 0..width { @ages[k] += 1.0 }
}

inline fn Walk.step_to(edit self, readings: Lanes, usable: u32, reach: F32) {
  changed = usable & masks.bitmask_x32(k => @ages[k] <= reach)
  whole = masks.bitmask_x32(
    k => (readings[k] == readings[k].floor()) & (@latest[k] == @latest[k].floor())
  )
  @open &= whole | ~changed
  for k in 0..width {
    change = if has_lane(changed, k) { readings[k] - @latest[k] } else { 0.0 }
    @changes[k] += if has_lane(changed, k) { 1.0 } else { 0.0 }
    @ups[k] += if change == 1.0 { 1.0 } else { 0.0 }
    @downs[k] += if change == -1.0 { 1.0 } else { 0.0 }
    @latest[k] = if has_lane(usable, k) { readings[k] } else { @latest[k] }
    @ages[k] = if has_lane(usable, k) { 0.0 } else { @ages[k] }
  }
}

// A protected channel goes by its own changes. The others pool theirs, in case there are few times.
inline fn Walk.rounded_lanes(self, protected: u32) -> u32 {
  if @open == 0 { return 0 }
  var changes = 0.0, ups = 0.0, downs = 0.0
  for k in 0..width {
    if not has_lane(@open & ~protected, k) { continue }
    (changes, ups, downs) = (changes + F64(@changes[k]), ups + F64(@ups[k]), downs + F64(@downs[k]))
  }

  own = masks.bitmask_x32(k => is_noisy(F64(@changes[k]), F64(@ups[k]), F64(@downs[k])))
  @open & ((own & protected) | if is_noisy(changes, ups, downs) { ~protected } else { 0 })
}

inline fn is_noisy(changes: F64, ups: F64, downs: F64) -> Bool {
  (changes_per_unit * ups > changes) & (changes_per_unit * downs > changes)
}
