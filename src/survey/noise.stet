// Estimates the standard deviation of each channel's noise, from how far its readings usually are
// from the background.

import masks
import ../common/grid { Grid }
import ../common/lanes { Lanes, greater, missing, not_finite }
import ../common/median { Gaps }
import ../common/spectrum { Band }
import ../common/strips { Range, has_lane, width }
import ./background { Block, Piece, along }
import ./drift { Drift }
import ./lone { Estimates }
import ./sample { Sample }
import ./slab { Slab }

// Gaussian noise has a standard deviation of this many times its median distance from its center.
const sigma_per_median: F32 = 1.4826

// No reading counts as closer to its background than this share of it. Otherwise, in data with no
// noise, the rounding of an F32 would be flagged where it adds up along a slope.
const resolution: F32 = 1.0 / 131_072.0

// So no estimate of the noise is under this share of the background.
pub const least_share = sigma_per_median * resolution

// One strip's median distances in one block, and the lanes in which that block is thin or lone.
pub data Distances { medians: Lanes, thin_lanes: u32, lone_lanes: u32 }

// Returns each channel's median distance from the background in block `at`. The levels are those of
// the sample's wanted strips.
pub simd fn median_distances(
  grid: Grid,
  sample: Sample,
  wanted: Range,
  blocks: [Block],
  levels: [Estimates],
  drift: Drift,
  at: Size,
) -> List<Distances> {
  proved require at < blocks.size and min(at + 1, blocks.size - 1) < levels.size
  proved require sample.is_of(grid, blocks[at], sample.slab.strips)
    and wanted.end <= sample.slab.strips.size()
  proved require every of_block in levels { of_block.has_strips(wanted.size()) }
  claim result.size == wanted.size()

  (block, slab) = (blocks[at], sample.slab)
  offsets = List.filled_by(block.size(), step => block.offset(block.start + step))
  var rows = median.scratch(block.size()), found = List<Distances>()
  found.reserve(wanted.size())
  for strip in wanted.start..wanted.end {
    slopes = drift.in_strip(slab.strips.start + strip)
    piece = background.piece(blocks, levels, at, strip - wanted.start, slopes)
    left_out = Gaps.of(sample.left_out.chunk(strip, block.size()))
    measure(grid, slab, strip, piece, offsets, edit rows)
    middle = median.middle_without(edit rows, left_out)
    medians = if (unsure_lanes(middle.below, piece, offsets) & ~left_out.empty_lanes) == 0 {
      middle.median(left_out)
    } else {
      measure_with_care(grid, slab, strip, left_out.words, piece, offsets, edit rows)
      median.of_rows(edit rows, block.size())
    }

    found.push(Distances {
      medians,
      thin_lanes: sample.thin_lanes[strip],
      lone_lanes: sample.medians.lone_lanes[strip],
    })
  }

  found
}

// This leaves out the resolution and overflow, which seldom matter.
inline fn measure(
  grid: Grid,
  slab: Slab,
  strip: Size,
  piece: Piece,
  offsets: [F32],
  edit rows: [Lanes],
) {
  proved require slab.fits(grid) and strip < slab.strips.size()
  proved require offsets.size == slab.times and slab.times <= rows.size

  for sweep in slab.sweeps {
    slopes = if offsets[sweep.start] < 0.0 { piece.early } else { piece.late }
    swept = slab.swept(grid, strip, sweep)
    for step in sweep.start..sweep.end {
      readings = swept.readings(step - sweep.start)
      expected = along(piece.levels, slopes, offsets[step])
      for k in 0..width { rows[step][k] = (readings[k] - expected[k]).abs() }
    }
  }
}

// Returns the lanes in which they may have mattered. The background is greatest at the block's
// center or at one of its ends, and up to 1e30 it's too small to make a distance overflow.
inline fn unsure_lanes(lower_medians: Lanes, piece: Piece, offsets: [F32]) -> u32 {
  first = along(piece.levels, piece.early, offsets[0])
  last = along(piece.levels, piece.late, offsets[offsets.size - 1])
  ~masks.bitmask_x32(k => {
    greatest = greater(greater(first[k].abs(), last[k].abs()), piece.levels[k].abs())
    (greatest < 1e30) & (lower_medians[k] >= resolution * greatest)
  })
}

simd fn measure_with_care(
  grid: Grid,
  slab: Slab,
  strip: Size,
  left_out: [u32],
  piece: Piece,
  offsets: [F32],
  edit rows: [Lanes],
) {
  proved require slab.fits(grid) and strip < slab.strips.size() and left_out.size == slab.times
  proved require offsets.size == slab.times and slab.times <= rows.size

  for sweep in slab.sweeps {
    swept = slab.swept(grid, strip, sweep)
    for step in sweep.start..sweep.end {
      readings = swept.readings(step - sweep.start)
      (expected, word) = (piece.row(offsets[step]), left_out[step])
      for k in 0..width {
        distance = (readings[k] - expected[k]).abs()
        least = resolution * expected[k].abs()
        floored = if distance < least { least } else { distance }  // This keeps a NaN.
        rows[step][k] = if has_lane(word, k) { missing } else { floored }
      }
    }
  }
}

// Returns each channel's median over the blocks. The thin ones only count if it has no others, and
// the lone ones only if it has no thin ones either.
pub simd fn over_blocks(distances: [List<Distances>]) -> Estimates {
  proved require distances.size > 0
    and every of_block in distances { of_block.size == distances[0].size }
  claim result.has_strips(distances[0].size)

  var rows = median.scratch(distances.size)
  var found = Estimates.blank(distances[0].size)
  for strip in 0..distances[0].size {
    var has_trusted: u32 = 0, has_enough: u32 = 0
    for of_block in distances {
      trusted = ~(of_block[strip].lone_lanes | not_finite(of_block[strip].medians))
      has_trusted |= trusted
      has_enough |= trusted & ~of_block[strip].thin_lanes
    }

    for at, of_block in distances {
      ignored =
        (of_block[strip].thin_lanes & has_enough) | (of_block[strip].lone_lanes & has_trusted)
      found.lone_lanes[strip] |= of_block[strip].lone_lanes & ~ignored
      for k in 0..width {
        rows[at][k] = if has_lane(ignored, k) { missing } else { of_block[strip].medians[k] }
      }
    }

    found.values[strip] = median.of_rows(edit rows, distances.size)
  }

  found
}

// The distances are pooled with neighboring channels', so that a streak doesn't pass for noise. A
// protected channel has only its own. The result is NaN where there's nothing to go by.
pub simd fn pooled(distances: Estimates, band: Band, wanted: Range) -> List<Lanes> {
  proved require band.is_valid()
    and wanted.end <= band.protected.size
    and distances.has_strips(band.protected.size)
  claim result.size == wanted.size()

  var sigmas = distances.smoothed(values => spectrum.running_median(values, band, wanted)).values
  for edit lanes in sigmas {
    for k in 0..width { lanes[k] *= sigma_per_median }
  }

  sigmas
}
