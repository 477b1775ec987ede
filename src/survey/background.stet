// Estimates the power that each cell would have without interference.
//
// Time is cut into blocks. Each channel's median over a block is its level there, and each block's
// levels are smoothed along frequency. Straight lines then join the blocks' centers. Medians aren't
// moved far by interference, and the bright cells are left out of them. A grid of one block has no
// centers to join, so its slopes come from drift.stet.

import ../common/grid { Grid }
import ../common/lanes { Lanes, finite_or, missing, not_finite }
import ../common/median { Gaps }
import ../common/strips { Range, has_lane, width }
import ./bright { Bright }
import ./drift { Drift }
import ./lone { Estimates }
import ./slab { Slab }
import ./thin

// A range of times.
pub data Block { start: Size, end: Size } where start < end

// Each time is in exactly one block.
pub spec fn are_blocks_of(blocks: [Block], times: Int) -> Bool {
  blocks.size > 0
    and blocks[0].start == 0
    and blocks[blocks.size - 1].end == times
    and (every block in blocks { block.end <= times })
    and every at in 1..blocks.size { blocks[at].start == blocks[at - 1].end }
}

// Returns the blocks in order of time. Their sizes are as equal as they can be.
pub fn blocks_of(times: Size, block_times: Size) -> List<Block> {
  require block_times > 0
  claim if times > 0 { are_blocks_of(result, times) }

  count = times.ceil_div(block_times)
  all = Range { start: 0, end: times }
  List.filled_by(count, at => {
    Block { start: all.boundary(at, count), end: all.boundary(at + 1, count) }
  })
}

// Returns the size of the shortest of those blocks.
pub fn shortest_block(times: Size, block_times: Size) -> Size {
  proved require times > 0 and block_times > 0

  times / times.ceil_div(block_times)
}

pub fn Block.size(self) -> Size { @end - @start }

fn Block.times(self) -> Range { Range { start: @start, end: @end } }

// Returns how long after the block's center a time is.
pub inline fn Block.offset(self, time: Size) -> F32 { 0.5 * F32(2 * time - (@start + @end - 1)) }

// Returns how long after this block's center another's is.
fn Block.distance(self, other: Block) -> F32 {
  0.5 * F32((other.start + other.end) - (@start + @end))
}

// For some strips, each channel's median over a block, and the mean offset of the cells that it was
// taken from. `left_out` has the cells that are unusable or bright, by strip and then time.
pub data Sample {
  block: Block,
  slab: Slab,
  left_out: List<u32>,
  medians: Estimates,
  offsets: List<Lanes>,
}

pub spec fn Sample.has_strips(self, count: Int) -> Bool {
  @medians.has_strips(count) and @offsets.size == count
}

pub spec fn Sample.is_of(self, grid: Grid, block: Block, wanted: Range) -> Bool {
  @block == block
    and @has_strips(wanted.size())
    and @slab.fits(grid)
    and @slab.times == block.size()
    and @slab.strips == wanted
    and @left_out.size == wanted.size() * block.size()
}

pub simd fn sample(grid: Grid, block: Block, wanted: Range, drift: Drift) -> Sample {
  proved require block.end <= grid.times and wanted.start < wanted.end <= grid.strips()
  claim result.is_of(grid, block, wanted)

  var slab = Slab.of(grid, block.start, block.size(), wanted), rows = median.scratch(block.size())
  var medians = List<Lanes>(), offsets = List<Lanes>(), lone_lanes = List<u32>()
  var left_out = List.filled(wanted.size() * block.size(), u32(0))
  medians.reserve(wanted.size())
  lone_lanes.reserve(wanted.size())
  offsets.reserve(wanted.size())
  for strip in 0..wanted.size() {
    slab.gather(grid, strip, edit rows)
    lone_lanes.push(lone.lanes_in(grid, slab, strip))
    edit skipped = left_out.chunk(strip, block.size())
    skipped.copy_from(slab.unusable_in(strip))
    slopes = drift.in_strip(wanted.start + strip)
    if slopes is some(lanes) { remove_drift(edit rows, block, lanes, edit skipped) }
    medians.push(without_bright(edit rows, edit skipped))
    offsets.push(mean_offsets(block, Gaps.of(skipped)))

    // Only a grid of one block has a drift, so there's nothing to top it up from.
    if slopes is not none { continue }
    thin_lanes = thin.lanes_in(slab, strip)
    if thin_lanes != 0 {
      top_up(
        grid,
        block,
        wanted.start + strip,
        thin_lanes,
        edit medians[strip],
        edit offsets[strip],
      )
    }
  }

  Sample { block, slab, left_out, medians: Estimates { values: medians, lone_lanes }, offsets }
}

// Carries the readings along the slopes to the block's center, and leaves out any that overflow.
inline fn remove_drift(edit rows: [Lanes], block: Block, slopes: Lanes, edit left_out: [u32]) {
  proved require left_out.size == block.size() and left_out.size <= rows.size

  for step, edit word in left_out {
    rows[step] = along(rows[step], slopes, -block.offset(block.start + step))
    word |= not_finite(rows[step])
  }
}

// Returns the medians of the cells that aren't left out, once the bright ones are too.
simd fn without_bright(edit rows: [Lanes], edit left_out: [u32]) -> Lanes {
  proved require median.padded(left_out.size) <= rows.size

  gaps = Gaps.of(left_out)
  rough = median.without(edit rows, gaps)
  found = Bright.find(rows, rough, gaps)
  if found.lanes == 0 { return rough }
  for step, edit word in left_out { word |= found.lanes_in(rows[step]) }
  median.without(edit rows, Gaps.of(left_out))
}

// Takes some lanes' medians again, with the help of cells from outside the block.
fn top_up(
  grid: Grid,
  block: Block,
  strip: Size,
  thin_lanes: u32,
  edit medians: Lanes,
  edit offsets: Lanes,
) {
  proved require block.end <= grid.times and strip < grid.strips()

  nearby = thin.Nearby.of(grid, block.times(), strip, thin_lanes.count_ones())
  lanes = nearby.worth_trying(thin_lanes)
  if lanes == 0 { return }
  var rows = median.scratch(thin.most_needed)
  for k in 0..min(width, grid.channels - strip * width) {
    if not has_lane(lanes, k) { continue }
    channel = strip * width + k
    times = nearby.times_for(grid, channel)
    var sum = F32(0)
    for at, time in times {
      rows[at][k] = grid.dithered(time, channel)
      sum += block.offset(time)
    }

    offsets[k] = sum / F32(times.size)
  }

  found = median.of_rows(edit rows, thin.most_needed)
  for k in 0..width {
    if has_lane(lanes, k) { medians[k] = found[k] }
  }
}

// Up to this many times, a sum of offsets is exact in any order, and that of all of them is 0.
const longest_exact_block = 4096

inline fn mean_offsets(block: Block, left_out: Gaps) -> Lanes {
  require left_out.words.size == block.size()

  var sums = [F32(0); width], counts = [F32(0); width]
  if block.size() > longest_exact_block {
    for step, word in left_out.words {
      tally(edit sums, edit counts, ~word, block.offset(block.start + step), 1.0)
    }
  } else if left_out.are_scattered {
    counts = [F32(block.size()); width]
    left_out.each_scattered((step, word) => {
      tally(edit sums, edit counts, word, -block.offset(block.start + step), -1.0)
    })
  } else {
    return sums
  }

  for k in 0..width { sums[k] /= counts[k] }
  sums
}

inline fn tally(edit sums: Lanes, edit counts: Lanes, lanes: u32, offset: F32, count: F32) {
  for k in 0..width {
    sums[k] += if has_lane(lanes, k) { offset } else { 0.0 }
    counts[k] += if has_lane(lanes, k) { count } else { 0.0 }
  }
}

// Returns the levels at a block's center. Where one end of the block is known to be bad, the median
// belongs to another time, so it's moved along the drift that the blocks on each side show. At each
// end of the grid, a block is its own neighbor.
pub simd fn centered(previous: Sample, own: Sample, next: Sample) -> Estimates {
  spec count = own.offsets.size

  proved require previous.has_strips(count) and own.has_strips(count) and next.has_strips(count)
  claim result.has_strips(count)

  var levels = copy own.medians
  (back, ahead) = (previous.block.distance(own.block), own.block.distance(next.block))
  across = previous.block.distance(next.block)
  for strip, edit level in levels.values {
    (before, offset, after) = (previous.offsets[strip], own.offsets[strip], next.offsets[strip])
    (earlier, later) = (previous.medians.trusted(strip), next.medians.trusted(strip))
    for k in 0..width {
      (has_earlier, has_later) = (earlier[k].is_finite(), later[k].is_finite())
      to_later = if has_earlier { across } else { ahead }
      to_own = if has_earlier { back } else { 0.0 }
      moved = (if has_later { after[k] } else { offset[k] })
        - (if has_earlier { before[k] } else { offset[k] })
      elapsed = (if has_later { to_later } else { to_own }) + moved
      change = finite_or(later[k], level[k]) - finite_or(earlier[k], level[k])
      level[k] -= finite_or(change / elapsed, 0.0) * offset[k]
    }
  }

  levels
}

// The background of one strip in one block: its levels at the center, and the slopes on each side.
pub data Piece { levels: Lanes, early: Lanes, late: Lanes }

// `levels` has an item for each block. Where there's no level to trust on one side, the slope from
// the other side is carried on. A block that's its own neighbor gives no slope, as 0 / 0 is NaN.
pub inline fn piece(
  blocks: [Block],
  levels: [Estimates],
  at: Size,
  strip: Size,
  drift: Lanes?,
) -> Piece {
  proved require at < blocks.size and min(at + 1, blocks.size - 1) < levels.size
  proved require every of_block in levels {
    strip < min(of_block.values.size, of_block.lone_lanes.size)
  }

  (previous, next) = (max(at - 1, 0), min(at + 1, blocks.size - 1))
  (back, ahead) = (blocks[at].distance(blocks[previous]), blocks[at].distance(blocks[next]))
  (earlier, later) = (levels[previous].trusted(strip), levels[next].trusted(strip))
  own = levels[at].values[strip]
  slopes = drift else [F32(0); width]
  var early = [missing; width], late = [missing; width]
  for k in 0..width {
    (before, after) = ((earlier[k] - own[k]) / back, (later[k] - own[k]) / ahead)
    early[k] = finite_or(before, finite_or(after, slopes[k]))
    late[k] = finite_or(after, finite_or(before, slopes[k]))
  }

  Piece { levels: own, early, late }
}

pub inline fn Piece.row(self, offset: F32) -> Lanes {
  along(@levels, if offset < 0.0 { @early } else { @late }, offset)
}

pub inline fn along(levels: Lanes, slopes: Lanes, offset: F32) -> Lanes {
  var lanes = [missing; width]
  for k in 0..width { lanes[k] = levels[k] + slopes[k] * offset }
  lanes
}
