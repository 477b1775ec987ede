// Estimates the power that each cell would have without interference.

part of plain

// One spike moves the median of this many cells by only about a third of their noise.
const cells_for_a_median = 5

// Returns each cell's background: its block's smooth level, carried along the slope to the next.
pub fn background(cells: Table, protected: [Bool], block_times: Int, reach: Int) -> Table {
  blocks = blocks_of(cells.size, block_times)
  drift = drifts(cells, protected, block_times, reach)
  steady = without_drift(cells, drift, blocks[0])
  by_channel = List.filled_by(protected.size, channel => levels_of(steady, channel, blocks))
  trusted = List.filled_by(blocks.size, block => {
    lone = List.filled_by(protected.size, channel => is_lone(cells, channel, blocks[block]))
    smooth(without(by_channel.map(channel => channel[block]), lone), protected, reach)
  })

  levels = List.filled_by(blocks.size, block => {
    or_else(trusted[block], smooth(by_channel.map(channel => channel[block]), protected, reach))
  })

  var rows: Table = []
  for block, times in blocks {
    for time in times {
      offset = F32(F64(time) - center(times))
      near_then_far = if offset < 0.0 { [block - 1, block + 1] } else { [block + 1, block - 1] }
      rows.push(List.filled_by(protected.size, channel => {
        level = levels[block][channel]
        for other in near_then_far {
          if other < 0 or other >= blocks.size { continue }
          slope = (trusted[other][channel] - level) / F32(center(blocks[other]) - center(times))
          if slope.is_finite() { return level + slope * offset }
        }

        level + drift[channel] * offset
      }))
    }
  }

  rows
}

// Returns one channel's level at the center of each block.
fn levels_of(cells: Table, channel: Int, blocks: [List<Int>]) -> List<F32> {
  sampled = blocks.map(block => sampled_times(cells, channel, block))
  medians = sampled.map(times => median(times.map(time => cells[time][channel])))
  offsets = List.filled_by(blocks.size, block => {
    var sum = F32(0)
    for time in sampled[block] { sum += F32(F64(time) - center(blocks[block])) }
    sum / F32(sampled[block].size)
  })

  trusted = without(medians, blocks.map(block => is_lone(cells, channel, block)))
  List.filled_by(blocks.size, block => {
    from = if block > 0 and trusted[block - 1].is_finite() { block - 1 } else { block }
    to = if block + 1 < blocks.size and trusted[block + 1].is_finite() { block + 1 } else { block }
    elapsed = F32(center(blocks[to]) - center(blocks[from])) + (offsets[to] - offsets[from])
    drift = (medians[to] - medians[from]) / elapsed
    if drift.is_finite() { medians[block] - drift * offsets[block] } else { medians[block] }
  })
}

// Returns the times that a block's median is taken from.
fn sampled_times(cells: Table, channel: Int, block: [Int]) -> List<Int> {
  (own, enough) = (usable_times(cells, channel, block), enough_for(block))
  if own.is_empty() or own.size >= enough { return without_bright(cells, channel, own) }
  near = with_nearby(cells, channel, own, enough)
  if near.size >= enough { return near[..enough] }
  next = with_nearby(cells, channel, near, block.size).get(near.size) else return near
  others = with_nearby(cells, channel, [next], enough)
  if others.size >= enough { others[..enough] } else { near }
}

// A block with fewer usable cells than this is thin.
fn enough_for(block: [Int]) -> Int { min(cells_for_a_median, block.size / 2) }

// Returns some times, and then the usable ones within reach on each side of them, nearest first.
fn with_nearby(cells: Table, channel: Int, times: [Int], reach: Int) -> List<Int> {
  sorted = times.sorted()
  nearby = List.filled_by(2 * reach, at => {
    if at % 2 == 0 { sorted[0] - 1 - at / 2 } else { sorted[times.size - 1] + 1 + at / 2 }
  })

  times + usable_times(cells, channel, nearby)
}

// In a block with fewer cells than this, none is called bright.
const least_cells_for_bright = 5

// A spread is the mean depth of a block's lower half under its median, leaving out any dropout
// that's deeper than this many.
const spreads_in_dropout: F32 = 4.0

// Returns how many spreads over the median a bright cell is. That's 4 in a long block. The spread
// of a few cells may be small by chance, so it rises to 5 for 32 cells, and stops at 10 for 12.
fn spreads_to_be_bright(count: F32) -> F32 {
  if count <= 12.0 { 10.0 } else { 4.0 + 1000.0 / (count * count) }
}

// Noise alone puts a few cells just over that limit, and more in a longer block. So the bright
// cells' heights have to add up to this many limits: 2.5, and one more for each 64 cells.
fn limits_in_all(count: F32) -> F32 { 2.5 + count / 64.0 }

// Returns those of some usable times at which a channel isn't far above its median.
fn without_bright(cells: Table, channel: Int, times: [Int]) -> List<Int> {
  if times.size < least_cells_for_bright { return times }
  (middle, count) = (median(times.map(time => cells[time][channel])), F32(times.size))
  depths =
    times.map(time => middle - cells[time][channel]).filter(depth => 0.0 < depth < F32.infinity())
  rough = depths.sum() / (0.5 * count)
  spread = depths.filter(depth => depth <= spreads_in_dropout * rough).sum() / (0.5 * count)
  limit = spread * spreads_to_be_bright(count)
  in_all = times.map(time => cells[time][channel] - middle).filter(height => height > limit).sum()
  if not (in_all > limits_in_all(count) * limit) { return times }
  times.filter(time => not (cells[time][channel] - middle > limit))
}

// Whether a block has just one usable cell in a channel, with no other within the block's length.
fn is_lone(cells: Table, channel: Int, block: [Int]) -> Bool {
  own = usable_times(cells, channel, block)
  own.size == 1 and with_nearby(cells, channel, own, block.size).size == 1
}

// Each channel within reach gives an estimate of a channel's level, which is its own level less the
// band's slope between the two. The median of those is the smooth level.
pub fn smooth(levels: [F32], protected: [Bool], reach: Int) -> List<F32> {
  open = without(levels, protected)
  rises = List.filled_by(open.size - 1, channel => rise_after(open, channel, reach))
  slopes = List.filled_by(rises.size, channel => {
    slope = median(around(rises, channel, reach))
    if slope.is_finite() { slope } else { 0.0 }
  })

  List.filled_by(levels.size, channel => {
    if protected[channel] { return levels[channel] }
    var estimates: List<F32> = [open[channel]], rise = F32(0), fall = F32(0)
    for other in channel + 1..open.size {
      if other - channel > reach { break }
      rise += slopes[other - 1]
      estimates.push(open[other] - rise)
    }

    for other in reverse 0..channel {
      if channel - other > reach { break }
      fall += slopes[other]
      estimates.push(open[other] + fall)
    }

    median(estimates)
  })
}

// Returns how far apart a pair should be: an odd distance of about a sixth of the reach, and at least
// 5. A closer pair shows mostly noise, and a wider one more often straddles a streak's edge.
fn far_enough(reach: Int) -> Int { max((reach / 6) | 1, 5) }

// Returns the rise from a channel to the next, as shown by a pair of channels around those two.
// That's the closest pair that's far enough apart, or failing that, the closest of all.
fn rise_after(levels: [F32], channel: Int, reach: Int) -> F32 {
  widest = min(reach, levels.size)
  var closest: F32? = none
  for distance in 1..=widest {
    low = levels.get(channel - (distance - 1) / 2) else break
    high = levels.get(channel + 1 + distance / 2) else break
    if not (high - low).is_finite() { continue }
    rise = (low + (high - low) / F32(distance)) - low
    if distance >= far_enough(widest) { return rise }
    if closest is none { closest = rise }
  }

  closest else F32.nan()
}
