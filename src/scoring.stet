// Turns readings into scores: how far each one is above its background, as an integer.

import arrays
import masks
import parallel
import ./grid { Grid }
import ./median { Lanes }
import ./strips { Cells, Row, Scores, Shape, width }
import ./survey { Survey }
import ./windows { full_scale }

// Both are laid out along frequency. A cell is unusable if it's known to be bad or isn't finite.
pub data Scored { scores: Scores, unusable: Cells }

// A reading that's `threshold` times its channel's noise above the background scores full_scale.
pub fn score(grid: Grid, surveyed: Survey, noise: [Lanes], threshold: F32) -> Scored {
  units = noise.map(sigmas => arrays.map(sigmas, sigma => unit(sigma, threshold)))
  shape = Shape { lanes: grid.times, positions: grid.channels }
  stride = shape.stride()
  var scores = Scores.zeros(shape), unusable = Cells.empty(shape)
  edit rows = scores.rows
  edit words = unusable.words
  parallel.each_index(shape.strips(), band => {
    score_band(
      grid,
      surveyed,
      units,
      band * width,
      edit rows.chunk(band, stride),
      edit words.chunk(band, stride),
    )
  })

  Scored { scores, unusable }
}

// Returns the power that one point of score stands for. It's never 0, so that a reading that equals
// its background scores 0 even if there's no noise.
fn unit(sigma: F32, threshold: F32) -> F32 {
  (sigma * (threshold / F32(full_scale))).max_ignoring_nan(F32.smallest_normal())
}

// Scores up to 32 times from `start` on, a tile at a time.
simd fn score_band(
  grid: Grid,
  surveyed: Survey,
  units: [Lanes],
  start: Size,
  edit rows: [Row],
  edit unusable: [u32],
) {
  blocks = surveyed.blocks
  first_block = blocks.partition_point(block => block.end <= start)
  count = min(width, grid.times - start)
  var tile = [[i16(0); width]; width], words = [u32(0); width]
  for strip in 0..units.size {
    grid.with_column(strip, start, count, column => {
      var at = first_block, piece = surveyed.piece(at, strip)
      for step in 0..count {
        if start + step == blocks[at].end {
          at += 1
          piece = surveyed.piece(at, strip)
        }

        column.prefetch(step)
        var readings = column.readings(step)
        flags = column.flags(step)
        for k in 0..width {
          readings[k] = if strips.has_lane(flags, k) { F32.nan() } else { readings[k] }
        }

        tile[step] = score_row(readings, piece.row(blocks[at].offset(start + step)), units[strip])
        words[step] = masks.bitmask_x32(k => not readings[k].is_finite())
      }
    })

    strips.transpose_rows(tile, edit rows.chunk(strip, width))
    strips.add_transposed_bits(words, edit unusable.chunk(strip, width))
  }
}

// Nothing is lost by the upper limit, since a cell that reaches it is flagged by itself. The lower
// one keeps a single dropout from hiding a long streak. NaN goes to the top, so a reading whose
// background overflowed is flagged.
inline fn score_row(readings: Lanes, expected: Lanes, units: Lanes) -> Row {
  var scores = [i16(0); width]
  for k in 0..width {
    exact = (readings[k] - expected[k]) / units[k]
    capped = if exact < F32(full_scale + 1) { exact } else { F32(full_scale + 1) }
    score = i16(capped.to_int_clamped(-full_scale, full_scale + 1))
    scores[k] = if readings[k].is_finite() { score } else { 0 }
  }

  scores
}
