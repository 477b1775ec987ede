// Estimates the standard deviation of each channel's noise, from how far its readings usually are
// from the background.

import masks
import ./background { Block, Piece, along }
import ./grid { Column, Grid }
import ./median { Lanes, greater, missing }
import ./spectrum { Band }
import ./strips { Range, has_lane, width }

// Gaussian noise has a standard deviation of this many times its median distance from its center.
const sigma_per_median: F32 = 1.4826

// No reading counts as closer to its background than this share of it. Otherwise, in data with no
// noise, the rounding of an F32 would be flagged where it adds up along a slope.
const resolution: F32 = 1.0 / 131_072.0

// Returns each channel's median distance from the background in block `at`. The levels are those of
// the wanted strips, and so are the words that say which cells are unusable.
pub simd fn median_distances(
  grid: Grid,
  blocks: [Block],
  levels: [List<Lanes>],
  at: Size,
  wanted: Range,
  unusable: [u32],
) -> List<Lanes> {
  block = blocks[at]
  count = block.size()
  offsets = List.filled_by(count, step => block.offset(block.start + step))
  var rows = median.scratch(count), medians = List<Lanes>()
  medians.reserve(wanted.size())
  for strip in 0..wanted.size() {
    piece = background.piece(blocks, levels, at, strip)
    words = unusable.chunk(strip, count)
    gaps = median.gaps_in(words)
    grid.with_column(wanted.start + strip, block.start, count, column => {
      measure(column, piece, offsets, edit rows)
    })

    middle = median.middle_of_usable(edit rows, words, gaps)
    if (unsure_lanes(middle.below, piece, offsets) & ~gaps.empty_lanes) == 0 {
      medians.push(middle.median(gaps))
    } else {
      grid.with_column(wanted.start + strip, block.start, count, column => {
        measure_with_care(column, piece, offsets, words, edit rows)
      })

      medians.push(median.of_rows(edit rows, count))
    }
  }

  medians
}

// This leaves out the resolution and overflow, which seldom matter.
simd fn measure(column: Column, piece: Piece, offsets: [F32], edit rows: [Lanes]) {
  require offsets.size <= rows.size

  half = offsets.size / 2
  measure_steps(column, piece.levels, piece.early, offsets[..half], 0, edit rows)
  measure_steps(column, piece.levels, piece.late, offsets, half, edit rows)
}

inline fn measure_steps(
  column: Column,
  levels: Lanes,
  slopes: Lanes,
  offsets: [F32],
  from: Size,
  edit rows: [Lanes],
) {
  var held_levels = levels, held_slopes = slopes
  for step in from..offsets.size {
    readings = column.readings(step)
    expected = along(held_levels, held_slopes, offsets[step])
    for k in 0..width { rows[step][k] = (readings[k] - expected[k]).abs() }
  }
}

// Returns the lanes in which they may have mattered. The background is greatest at the block's
// center or at one of its ends, and up to 1e30 it's too small to make a distance overflow.
inline fn unsure_lanes(lower_medians: Lanes, piece: Piece, offsets: [F32]) -> u32 {
  first = along(piece.levels, piece.early, offsets[0])
  last = along(piece.levels, piece.late, offsets[offsets.size - 1])
  ~masks.bitmask_x32(k => {
    greatest = greater(greater(first[k].abs(), last[k].abs()), piece.levels[k].abs())
    (greatest < 1e30) & (lower_medians[k] >= resolution * greatest)
  })
}

simd fn measure_with_care(
  column: Column,
  piece: Piece,
  offsets: [F32],
  unusable: [u32],
  edit rows: [Lanes],
) {
  for step, offset in offsets {
    (readings, expected, word) = (column.readings(step), piece.row(offset), unusable[step])
    for k in 0..width {
      distance = (readings[k] - expected[k]).abs()
      least = resolution * expected[k].abs()
      floored = if distance < least { least } else { distance }  // This keeps a NaN.
      rows[step][k] = if has_lane(word, k) { missing } else { floored }
    }
  }
}

// Returns each channel's median over the blocks.
pub fn over_blocks(distances: [List<Lanes>]) -> List<Lanes> {
  var rows = median.scratch(distances.size)
  List.filled_by(distances[0].size, strip => {
    for at, of_block in distances { rows[at] = of_block[strip] }
    median.of_rows(edit rows, distances.size)
  })
}

// The distances are pooled with neighboring channels', so that a streak doesn't pass for noise. A
// protected channel has only its own. The result is NaN where there's nothing to go by.
pub simd fn pooled(distances: [Lanes], band: Band, wanted: Range) -> List<Lanes> {
  var sigmas = spectrum.running_median(distances, band, wanted)
  for edit lanes in sigmas {
    for k in 0..width { lanes[k] *= sigma_per_median }
  }

  sigmas
}
