// Estimates the noise that the windows go by.

part of plain

// Gaussian noise has a standard deviation of this many times its median distance from its center.
const sigma_per_median: F32 = 1.4826

// No reading counts as closer to its background than one part in this many, so that the rounding of
// an F32 isn't flagged.
const parts_in_level: F32 = 131_072.0

// Returns each channel's standard deviation, from its cells' distances to the background `base`.
pub fn noise(
  cells: Table,
  base: Table,
  protected: [Bool],
  block_times: Int,
  reach: Int,
) -> List<F32> {
  blocks = blocks_of(cells.size, block_times)
  steady = without_drift(cells, drifts(cells, protected, block_times, reach), blocks[0])
  var trusted = List<F32>(), all = List<F32>()
  for channel in 0..protected.size {
    kept =
      blocks.map(block => without_bright(steady, channel, usable_times(steady, channel, block)))
    by_block = kept.map(times => median(times.map(time => {
      distance = (cells[time][channel] - base[time][channel]).abs()
      least = base[time][channel].abs() / parts_in_level
      if distance < least { least } else { distance }
    })))

    thin = blocks.map(block => usable_times(cells, channel, block).size < enough_for(block))
    not_lone = without(by_block, blocks.map(block => is_lone(cells, channel, block)))
    without_thin = median(without(not_lone, thin))
    trusted.push(if without_thin.is_nan() { median(not_lone) } else { without_thin })
    all.push(median(by_block))
  }

  distances =
    or_else(running_median(trusted, protected, reach), running_median(all, protected, reach))
  distances.map(distance => sigma_per_median * distance)
}
