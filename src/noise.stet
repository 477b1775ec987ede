// Estimates the standard deviation of each channel's noise, from how far its readings usually are
// from the background.

import parallel
import ./background { Piece }
import ./grid { Grid }
import ./median { Lanes, missing }
import ./spectrum { Band }
import ./strips { Range, width }

// Gaussian noise has a standard deviation of this many times its median distance from its center.
const sigma_per_median: F32 = 1.4826

// No reading counts as closer to its background than this share of it. Otherwise, in data with no
// noise, the rounding of an F32 would be flagged where it adds up along a slope.
const resolution: F32 = 1.0 / 131_072.0

// The distances are pooled with neighboring channels', so that a streak doesn't pass for noise. A
// protected channel has only its own. The result is NaN where there's nothing to go by.
pub fn estimate(grid: Grid, pieces: [Piece], protected: [Bool], reach: Size) -> List<F32> {
  by_block = parallel.map(pieces, piece => median_distances(grid, piece))
  by_channel = parallel.filled_by(grid.channels.ceil_div(width), strip => {
    var rows = median.scratch(by_block.size)
    for at, distances in by_block { rows[at] = distances[strip] }
    median.of_rows(edit rows, by_block.size)
  })

  words = strips.words_of(protected)
  band = Band { channels: grid.channels, protected: words, reach }
  pooled = spectrum.running_median(by_channel, band, Range { start: 0, end: by_channel.size })
  List.filled_by(grid.channels, at => sigma_per_median * pooled[at / width][at % width])
}

simd fn median_distances(grid: Grid, piece: Piece) -> List<Lanes> {
  block = piece.block
  var rows = median.scratch(block.size()), medians = List<Lanes>()
  for strip in 0..piece.levels.size {
    for time in block.start..block.end {
      readings = grid.row(time, strip * width)
      expected = piece.row(time, strip)
      var distances = [missing; width]
      for k in 0..width {
        distance = (readings[k] - expected[k]).abs()
        least = resolution * expected[k].abs()
        distances[k] = if distance < least { least } else { distance }  // This keeps a NaN.
      }

      rows[time - block.start] = distances
    }

    medians.push(median.of_rows(edit rows, block.size()))
  }

  medians
}
