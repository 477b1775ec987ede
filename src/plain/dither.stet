// Finds the channels of noisy whole numbers, and dithers them.

part of plain

// Whole numbers are noisy if over one change in this many is up by 1, and as many are down by 1.
const changes_per_unit = 32

// A change is between readings that are at most a block and this many times apart.
const longest_change = 64

// An F32 that counts by ones stops here.
const largest_count = 1 << 24

// The top 16 bits of a cell's hash choose among this many places in its step.
const dither_places = 65_536

// Returns 1 for each channel of noisy whole numbers, and 0 for the others.
fn rounding_steps(cells: Table, protected: [Bool], gains: [F32], block_times: Int) -> List<F32> {
  reach = min(blocks_of(cells.size, block_times)[0].size, longest_change)
  is_shared =
    List.filled_by(gains.size, channel => not protected[channel] and not gains[channel].is_nan())
  changes = List.filled_by(gains.size, channel => changes_in(cells, channel, is_shared, reach))
  is_whole = changes.map(pairs => pairs.all(((a, b)) => a == a.floor() and b == b.floor()))
  List.filled_by(gains.size, channel => channel).chunks(group_size).list().flat_map(group => {
    pooled = is_noisy(group.filter(at => is_shared[at] and is_whole[at]).map(at => changes[at]))
    group.map(at => {
      if is_whole[at] and if protected[at] { is_noisy(changes[at..at + 1]) } else { pooled } {
        F32(1)
      } else {
        F32(0)
      }
    })
  })
}

// Returns each usable reading of a channel that has another shortly before it, with that other.
// In a single spectrum, that's the reading of the unprotected channel before it in its group.
fn changes_in(cells: Table, channel: Int, is_shared: [Bool], reach: Int) -> List<(F32, F32)> {
  if cells.size == 1 {
    if channel % group_size == 0 or not (is_shared[channel - 1] and is_shared[channel]) {
      return []
    }

    pair = (cells[0][channel - 1], cells[0][channel])
    return if pair.0.is_finite() and pair.1.is_finite() { [pair] } else { [] }
  }

  times = usable_times(cells, channel, List.filled_by(cells.size, time => time))
  List
    .filled_by(times.size, at => at)
    .filter(at => at > 0 and times[at] - times[at - 1] <= reach)
    .map(at => (cells[times[at - 1]][channel], cells[times[at]][channel]))
}

// Whether enough of some channels' changes are up by 1, and enough are down by 1. Each count stops
// where an F32's would.
fn is_noisy(channels: [List<(F32, F32)>]) -> Bool {
  all = channels.sum(pairs => min(pairs.size, largest_count))
  [F32(1), -1.0].all(unit => {
    changes_per_unit
        * channels.sum(pairs => min(pairs.count(pair => pair.1 - pair.0 == unit), largest_count))
      > all
  })
}

// Moves each reading of one time by up to half of its step, by a hash of which cell it is. The
// hash's numbers mean nothing, and only have to mix well.
fn dither(row: [F32], time: Int, steps: [F32], protected: [Bool]) -> List<F32> {
  List.filled_by(row.size, channel => {
    key = if protected[channel] { 0 } else { channel }
    var hash = u32.wrap(time) *% 0x9E37_79B1 +% u32.wrap(key) *% 0x85EB_CA6B
    hash = (hash ^ (hash >> 16)) *% 0x7FEB_352D
    hash = (hash ^ (hash >> 15)) *% 0x846C_A68B
    moved =
      row[channel] + steps[channel] * ((F32(hash / dither_places) + 0.5) / F32(dither_places) - 0.5)
    if moved.is_finite() { moved } else { row[channel] }
  })
}
