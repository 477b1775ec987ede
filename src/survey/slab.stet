// One block's readings in some strips.
//
// A median needs a strip at all of a block's times. Reading a wide grid that way is slow, since the
// processor only follows a few rows at once, and with a power of two of channels, they all fall on
// the same place in its cache. So a wide grid is copied, in sweeps of a few times across the
// strips. So is a grid of whole numbers, to be dithered.

import ../common/grid { Columns, Grid }
import ../common/lanes { Lanes, load, not_finite }
import ../common/strips { Range, width }

const longest_sweep = 16

// A block of up to this many cells fits in the cache however its rows fall, so it isn't copied.
const most_in_place = 1 << 18

// `copied` goes by sweep, then strip, then time, and `unusable` by strip and then time. No sweep
// crosses the middle of the block.
pub type Slab {
  pub readonly start: Size = 0,
  pub readonly times: Size = 0,
  pub readonly strips: Range = Range { start: 0, end: 0 },
  pub readonly sweeps: List<Range> = [],
  copied: List<F32> = [],
  pub readonly unusable: List<u32> = [],
}

spec fn Slab.is_within(self, grid: Grid) -> Bool {
  @start < @start + @times <= grid.times
    and @strips.start < @strips.end <= grid.strips()
    and @unusable.size == @strips.size() * @times
    and every sweep in @sweeps { sweep.start < sweep.end <= @times }
}

// Every reading is either in the copy, or in a whole strip of the grid.
pub spec fn Slab.fits(self, grid: Grid) -> Bool {
  @is_within(grid)
    and if @copied.size == 0 {
      @strips.end * width <= grid.channels
    } else {
      @copied.size == @times * @strips.size() * width
    }
}

pub fn Slab.empty() -> Slab { Slab {} }

pub fn Slab.of(grid: Grid, start: Size, times: Size, wanted: Range) -> Slab {
  proved require start < start + times <= grid.times and wanted.start < wanted.end <= grid.strips()
  claim result.fits(grid) and result.times == times and result.strips == wanted

  var slab = Slab { start, times, strips: wanted, unusable: List.filled(wanted.size() * times, 0) }
  is_in_place = times * grid.channels <= most_in_place
    and wanted.end * width <= grid.channels
    and grid.rounded.is_empty()
  if not is_in_place { slab.copied.reserve_exact(wanted.size() * times * width) }
  slab.add_sweeps(grid, Range { start: 0, end: times / 2 }, is_in_place)
  slab.add_sweeps(grid, Range { start: times / 2, end: times }, is_in_place)
  if not grid.rounded.is_empty() { slab.dither(grid) }
  slab
}

fn Slab.add_sweeps(edit self, grid: Grid, half: Range, is_in_place: Bool) {
  proved require @is_within(grid) and half.end <= @times
  claim @is_within(grid)
  claim @copied.size
    == old @copied.size + if is_in_place { 0 } else { half.size() * @strips.size() * width }

  count = half.size().ceil_div(if is_in_place { @times } else { longest_sweep })
  wanted = @strips
  var start: Size = half.start
  for at in 0..count {
    invariant @is_within(grid)
      and start == if at == 0 { half.start } else { half.boundary(at, count) }
    invariant @copied.size
      == old @copied.size
        + if is_in_place { 0 } else { (start - half.start) * @strips.size() * width }

    proof strips.parts_have_items(half.size(), at, count)
    sweep = Range { start, end: half.boundary(at + 1, count) }
    start = sweep.end
    @sweeps.push(sweep)
    if is_in_place { continue }
    grid.each_part(wanted, @start + sweep.start, sweep.size(), (columns, part) => {
      @copy_strips(columns, part, sweep)
    })
  }
}

simd fn Slab.dither(edit self, grid: Grid) {
  proved require @is_within(grid) and @copied.size == @times * @strips.size() * width
  claim @copied.size == old @copied.size

  for sweep in @sweeps {
    for strip in 0..@strips.size() {
      rounded = grid.rounded.get(@strips.start + strip) else break
      first = (sweep.start * @strips.size() + strip * sweep.size()) * width
      edit own = @copied[first..first + sweep.size() * width]
      for step in 0..sweep.size() {
        rounded.dither(
          edit own.chunk(step, width),
          @start + sweep.start + step,
          @strips.start + strip,
        )
      }
    }
  }
}

simd fn Slab.copy_strips(edit self, columns: Columns, part: Range, sweep: Range) {
  proved require sweep.start < sweep.end <= @times and part.end * @times <= @unusable.size
  proved require columns.has(sweep.size() - 1, (part.size() - 1) * width)
  claim @unusable.size == old @unusable.size
  claim @copied.size == old @copied.size + part.size() * sweep.size() * width

  for strip in part.start..part.end {
    across = (strip - part.start) * width
    for step, edit word in @unusable.chunk(strip, @times)[sweep.start..sweep.end] {
      columns.prefetch(step, across)
      columns.prefetch_flags(step, across)
      @copied.prefetch(@copied.size + 16 * width)
      @copied.prefetch(@copied.size + 16 * width + width / 2)
      @copied.extend(columns.readings(step, across))
      word = columns.flags(step, across)
    }
  }
}

// One strip's readings in one sweep. Those of a later strip start at `next`.
pub type Swept { power: [F32], stride: Size, next: Size }

pub spec fn Swept.has(self, step: Int) -> Bool { step * @stride + width <= @power.size }

// `step` counts times from the start of the sweep.
pub inline fn Swept.readings(self, step: Size) -> Lanes {
  proved require @has(step)

  @power.prefetch(step * @stride + @next)
  @power.prefetch(step * @stride + @next + width / 2)
  load(@power, step * @stride)
}

pub inline fn Slab.swept(self, grid: Grid, strip: Size, sweep: Range) -> Swept {
  proved require @fits(grid) and strip < @strips.size() and sweep.start < sweep.end <= @times
  claim result.has(sweep.size() - 1)

  if @copied.is_empty() {
    first = (@start + sweep.start) * grid.channels + (@strips.start + strip) * width
    Swept { power: grid.power[first..], stride: grid.channels, next: 2 * width }
  } else {
    first = (sweep.start * @strips.size() + strip * sweep.size()) * width
    Swept { power: @copied[first..], stride: width, next: sweep.size() * width }
  }
}

// Returns a word for each time, with the cells that are known to be bad or aren't finite. The strip
// has to have been gathered.
pub inline fn Slab.unusable_in(self, strip: Size) -> [u32] {
  proved require (strip + 1) * @times <= @unusable.size

  @unusable.chunk(strip, @times)
}

// Copies a strip's readings out in order of time, and finds which of them are unusable.
pub inline fn Slab.gather(edit self, grid: Grid, strip: Size, edit rows: [Lanes]) {
  proved require @fits(grid) and strip < @strips.size() and @times <= rows.size
  claim @fits(grid)

  var sums = [F32(0); width]
  if @copied.is_empty() {
    columns = grid.columns(@strips.start + strip, @start)
    for step, edit word in @unusable.chunk(strip, @times) {
      columns.prefetch(step, 0)
      columns.prefetch_flags(step, 0)
      keep(columns.readings(step, 0), edit rows[step], edit sums)
      word = columns.flags(step, 0)
    }
  } else {
    for sweep in @sweeps {
      swept = @swept(grid, strip, sweep)
      for step, edit row in rows[sweep.start..sweep.end] {
        keep(swept.readings(step), edit row, edit sums)
      }
    }
  }

  // A sum can only be finite if all of its readings are.
  if not_finite(sums) != 0 {
    for step, edit word in @unusable.chunk(strip, @times) { word |= not_finite(rows[step]) }
  }
}

inline fn keep(readings: Lanes, edit row: Lanes, edit sums: Lanes) {
  row = readings
  for k in 0..width { sums[k] += readings[k] }
}
