// Estimates the power that each cell would have without interference.
//
// Time is cut into blocks. Each channel's median over a block is its level there, and each block's
// levels are smoothed along frequency. Straight lines then join the blocks' centers. Medians aren't
// moved far by interference, and the bright cells are left out of them. A grid of one block has no
// centers to join, so its slopes come from drift.stet.

import ../common/lanes { Lanes, finite_or, missing }
import ../common/strips { Range, width }
import ./lone { Estimates }
import ./sample { Sample }

// A range of times.
pub data Block { start: Size, end: Size } where start < end

// Each time is in exactly one block.
pub spec fn are_blocks_of(blocks: [Block], times: Int) -> Bool {
  blocks.size > 0
    and blocks[0].start == 0
    and blocks[blocks.size - 1].end == times
    and (every block in blocks { block.end <= times })
    and every at in 1..blocks.size { blocks[at].start == blocks[at - 1].end }
}

// Returns the blocks in order of time. Their sizes are as equal as they can be.
pub fn blocks_of(times: Size, block_times: Size) -> List<Block> {
  require block_times > 0
  claim if times > 0 { are_blocks_of(result, times) }

  count = times.ceil_div(block_times)
  all = Range { start: 0, end: times }
  List.filled_by(count, at => {
    Block { start: all.boundary(at, count), end: all.boundary(at + 1, count) }
  })
}

// Returns the size of the shortest of those blocks.
pub fn shortest_block(times: Size, block_times: Size) -> Size {
  proved require times > 0 and block_times > 0

  times / times.ceil_div(block_times)
}

pub fn Block.size(self) -> Size { @end - @start }

pub fn Block.times(self) -> Range { Range { start: @start, end: @end } }

// Returns how long after the block's center a time is.
pub inline fn Block.offset(self, time: Size) -> F32 { 0.5 * F32(2 * time - (@start + @end - 1)) }

// Returns how long after this block's center another's is.
fn Block.distance(self, other: Block) -> F32 {
  0.5 * F32((other.start + other.end) - (@start + @end))
}

// Returns the levels at a block's center. Where one end of the block is known to be bad, the median
// belongs to another time, so it's moved along the drift that the blocks on each side show. At each
// end of the grid, a block is its own neighbor.
pub simd fn centered(previous: Sample, own: Sample, next: Sample) -> Estimates {
  spec count = own.offsets.size

  proved require previous.has_strips(count) and own.has_strips(count) and next.has_strips(count)
  claim result.has_strips(count)

  var levels = copy own.medians
  (back, ahead) = (previous.block.distance(own.block), own.block.distance(next.block))
  across = previous.block.distance(next.block)
  for strip, edit level in levels.values {
    (before, offset, after) = (previous.offsets[strip], own.offsets[strip], next.offsets[strip])
    (earlier, later) = (previous.medians.trusted(strip), next.medians.trusted(strip))
    for k in 0..width {
      (has_earlier, has_later) = (earlier[k].is_finite(), later[k].is_finite())
      to_later = if has_earlier { across } else { ahead }
      to_own = if has_earlier { back } else { 0.0 }
      moved = (if has_later { after[k] } else { offset[k] })
        - (if has_earlier { before[k] } else { offset[k] })
      elapsed = (if has_later { to_later } else { to_own }) + moved
      change = finite_or(later[k], level[k]) - finite_or(earlier[k], level[k])
      level[k] -= finite_or(change / elapsed, 0.0) * offset[k]
    }
  }

  levels
}

// The background of one strip in one block: its levels at the center, and the slopes on each side.
pub data Piece { levels: Lanes, early: Lanes, late: Lanes }

// `levels` has an item for each block. Where there's no level to trust on one side, the slope from
// the other side is carried on. A block that's its own neighbor gives no slope, as 0 / 0 is NaN.
pub inline fn piece(
  blocks: [Block],
  levels: [Estimates],
  at: Size,
  strip: Size,
  drift: Lanes?,
) -> Piece {
  proved require at < blocks.size and min(at + 1, blocks.size - 1) < levels.size
  proved require every of_block in levels {
    strip < min(of_block.values.size, of_block.lone_lanes.size)
  }

  (previous, next) = (max(at - 1, 0), min(at + 1, blocks.size - 1))
  (back, ahead) = (blocks[at].distance(blocks[previous]), blocks[at].distance(blocks[next]))
  (earlier, later) = (levels[previous].trusted(strip), levels[next].trusted(strip))
  own = levels[at].values[strip]
  slopes = drift else [F32(0); width]
  var early = [missing; width], late = [missing; width]
  for k in 0..width {
    (before, after) = ((earlier[k] - own[k]) / back, (later[k] - own[k]) / ahead)
    early[k] = finite_or(before, finite_or(after, slopes[k]))
    late[k] = finite_or(after, finite_or(before, slopes[k]))
  }

  Piece { levels: own, early, late }
}

pub inline fn Piece.row(self, offset: F32) -> Lanes {
  along(@levels, if offset < 0.0 { @early } else { @late }, offset)
}

pub inline fn along(levels: Lanes, slopes: Lanes, offset: F32) -> Lanes {
  var lanes = [missing; width]
  for k in 0..width { lanes[k] = levels[k] + slopes[k] * offset }
  lanes
}
