// Estimates the power that each cell would have without interference.
//
// Time is cut into blocks. Each channel's median over a block is its level there, and each block's
// levels are smoothed along frequency. Straight lines then join the blocks' centers. Medians aren't
// moved far by interference, however bright it is, so one round is enough.

import parallel
import ./grid { Grid }
import ./median { Lanes, missing }
import ./spectrum { Band, finite_or }
import ./strips { Range, width }

// A range of times.
pub data Block { start: Size, end: Size } where start < end

pub fn Block.size(self) -> Size { @end - @start }

// Returns how long after the block's center a time is.
pub inline fn Block.offset(self, time: Size) -> F32 { 0.5 * F32(2 * time - (@start + @end - 1)) }

// Returns how long after this block's center another's is.
fn Block.distance(self, other: Block) -> F32 {
  0.5 * F32((other.start + other.end) - (@start + @end))
}

// The background of one block: each channel's level at its center, and the slopes on either side.
pub data Piece { block: Block, levels: List<Lanes>, early: List<Lanes>, late: List<Lanes> }

pub inline fn Piece.row(self, time: Size, strip: Size) -> Lanes {
  offset = @block.offset(time)
  slopes = if offset < 0.0 { @early[strip] } else { @late[strip] }
  levels = @levels[strip]
  var lanes = [missing; width]
  for k in 0..width { lanes[k] = levels[k] + slopes[k] * offset }
  lanes
}

// Returns the pieces in order of time. Their sizes are as equal as they can be.
pub fn fit(grid: Grid, protected: [Bool], block_times: Size, reach: Size) -> List<Piece> {
  require block_times > 0

  count = grid.times.ceil_div(block_times)
  blocks = List.filled_by(count, at => {
    Block { start: at * grid.times / count, end: (at + 1) * grid.times / count }
  })

  samples = parallel.map(blocks, block => sample(grid, block))
  words = strips.words_of(protected)
  band = Band { channels: grid.channels, protected: words, reach }
  levels = parallel.filled_by(count, at => {
    rough = spectrum.in_strips(centered(samples, at))
    smoothed = spectrum.smooth(rough, band, Range { start: 0, end: rough.size })
    List.filled_by(grid.channels, channel => smoothed[channel / width][channel % width])
  })

  parallel.filled_by(count, at => piece(blocks, levels, at))
}

// Each channel's median over a block, and the mean offset of the cells that it was taken from.
data Sample { block: Block, medians: List<F32>, offsets: List<F32> }

simd fn sample(grid: Grid, block: Block) -> Sample {
  var rows = median.scratch(block.size()), medians = List<F32>(), offsets = List<F32>()
  for first in 0..grid.channels by width {
    var sums = [F32(0); width], counts = [F32(0); width]
    for time in block.start..block.end {
      readings = grid.row(time, first)
      offset = block.offset(time)
      for k in 0..width {
        sums[k] += if readings[k].is_finite() { offset } else { 0.0 }
        counts[k] += if readings[k].is_finite() { 1.0 } else { 0.0 }
      }

      rows[time - block.start] = readings
    }

    for k in 0..width { sums[k] /= counts[k] }
    offsets.extend(sums)
    medians.extend(median.of_rows(edit rows, block.size()))
  }

  medians.truncate(grid.channels)
  offsets.truncate(grid.channels)
  Sample { block, medians, offsets }
}

// Returns the levels at a block's center. Where one end of the block is known to be bad, the median
// belongs to another time, so it's moved along the drift that the blocks on each side show.
fn centered(samples: [Sample], at: Size) -> List<F32> {
  own = samples[at]
  previous = samples[max(at - 1, 0)]
  next = samples[min(at + 1, samples.size - 1)]
  List.filled_by(own.medians.size, channel => {
    if own.offsets[channel] == 0.0 { return own.medians[channel] }
    from = if previous.medians[channel].is_finite() { previous } else { own }
    to = if next.medians[channel].is_finite() { next } else { own }
    elapsed = from.block.distance(to.block) + (to.offsets[channel] - from.offsets[channel])
    drift = (to.medians[channel] - from.medians[channel]) / elapsed
    own.medians[channel] - finite_or(drift, 0.0) * own.offsets[channel]
  })
}

// Where there's no level on one side, the slope from the other side is carried on. A block is its
// own neighbor at each end of the grid, which gives no slope, as 0 / 0 is NaN.
fn piece(blocks: [Block], levels: [List<F32>], at: Size) -> Piece {
  before = slopes_to(blocks, levels, at, max(at - 1, 0))
  after = slopes_to(blocks, levels, at, min(at + 1, blocks.size - 1))
  early = List.filled_by(before.size, c => finite_or(before[c], finite_or(after[c], 0.0)))
  late = List.filled_by(before.size, c => finite_or(after[c], finite_or(before[c], 0.0)))
  Piece {
    block: blocks[at],
    levels: spectrum.in_strips(levels[at]),
    early: spectrum.in_strips(early),
    late: spectrum.in_strips(late),
  }
}

fn slopes_to(blocks: [Block], levels: [List<F32>], at: Size, other: Size) -> List<F32> {
  distance = blocks[at].distance(blocks[other])
  List.filled_by(levels[at].size, c => (levels[other][c] - levels[at][c]) / distance)
}
