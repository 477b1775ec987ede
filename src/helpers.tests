// Lets tests work with tiles a cell at a time.

import ./tile { Marks, Tile }
import ./strips

// Returns a tile that keeps all of its scores, with nothing flagged or protected.
pub fn blank_tile(times: Size, channels: Size) -> Tile {
  Tile.new(times, channels, List.filled(channels.ceil_div(32), u32(0)), times.round_up(16))
}

pub fn set_bit(edit words: [u32], pitch: Size, time: Int, channel: Int) {
  words[channel / 32 * pitch + time] |= u32(1) << (channel % 32)
}

// Returns a cell's bits in `by_time`, `by_frequency` and `other`.
pub fn bits_of(marks: Marks, time: Int, channel: Int) -> (Bool, Bool, Bool) {
  (at, lane) = (channel / 32 * marks.pitch + time, channel % 32)
  (
    strips.has_lane(marks.by_time[at], lane),
    strips.has_lane(marks.by_frequency[at], lane),
    strips.has_lane(marks.other[at], lane),
  )
}

// Whether two lists have equal numbers, with NaN in the same places.
pub fn are_same(a: [F32], b: [F32]) -> Bool {
  a.size == b.size
    and List
      .filled_by(a.size, at => { a[at] == b[at] or (a[at].is_nan() and b[at].is_nan()) })
      .all(is_same => is_same)
}
