// Finds the cells that are far above the rest of their channel's block. However bright they are, a
// median only counts them, but a third of a block still raises the level by two thirds of the noise
// and doubles the estimate of that noise. So they're left out of both.

import masks
import ../common/lanes { Lanes, greater, lesser }
import ../common/median { Gaps }
import ../common/strips { has_lane, width }

// A spread is the mean depth of a block's lower half under its median, which interference adds
// little to. It's 0.8 of the noise, or 1.1 if a third of the block is bright. A cell is bright if
// it's this many spreads over the median. A few cells may be close by chance, so they get more
// room.
inline fn most_spreads(count: F32) -> F32 { lesser(4.0 + 1000.0 / (count * count), 10.0) }

// In a block with fewer cells than this, a spread says too little for any to be called bright.
const least_cells: F32 = 5.0

// A cell that's this many spreads under the median is a dropout, and the spread is taken again
// without it.
const spreads_in_dropout: F32 = 4.0

// Noise alone puts a few cells just over that height, and leaving those out would make a channel
// seem quieter than it is. So their own heights have to add up to this many times as much.
inline fn least_total(count: F32) -> F32 { 2.5 + count / 64.0 }

// The lanes of a strip that have bright cells, which are those over their median by more than their
// limit.
pub data Bright { lanes: u32, medians: Lanes, limits: Lanes }

// `rows` is as `median.without` leaves it, with an infinity in each gap.
pub inline fn Bright.find(rows: [Lanes], medians: Lanes, left_out: Gaps) -> Bright {
  proved require left_out.words.size <= rows.size

  own = rows[..left_out.words.size]
  var counts = [F32(own.size); width]
  left_out.each_scattered((_, word) => {
    for k in 0..width {
      counts[k] -= if has_lane(word, k) { 1.0 } else { 0.0 }
    }
  })

  var limits = spreads(own, medians, counts, [F32.max_value(); width])
  for k in 0..width {
    limits[k] = lesser(spreads_in_dropout * limits[k], F32.max_value())
  }

  limits = spreads(own, medians, counts, limits)
  for k in 0..width { limits[k] *= most_spreads(counts[k]) }

  var totals = [F32(0); width]
  for row in own {
    for k in 0..width {
      height = row[k] - medians[k]
      totals[k] += if (height > limits[k]) & (row[k] < F32.infinity()) { height } else { 0.0 }
    }
  }

  lanes = masks.bitmask_x32(k => {
    (counts[k] >= least_cells) & (totals[k] > least_total(counts[k]) * limits[k])
  })

  Bright { lanes, medians, limits }
}

// Returns the bright cells of one of those rows.
pub inline fn Bright.lanes_in(self, row: Lanes) -> u32 {
  @lanes & masks.bitmask_x32(k => row[k] - @medians[k] > @limits[k])
}

// Returns each lane's spread, from the cells that are under its median by at most `deepest`.
inline fn spreads(rows: [Lanes], medians: Lanes, counts: Lanes, deepest: Lanes) -> Lanes {
  var sums = [F32(0); width]
  for row in rows {
    for k in 0..width {
      depth = greater(medians[k] - row[k], 0.0)
      sums[k] += if depth <= deepest[k] { depth } else { 0.0 }
    }
  }

  for k in 0..width { sums[k] /= 0.5 * counts[k] }
  sums
}
