// Lets tests work with tiles a cell at a time.

import ./common/strips { depth, has_lane, width }
import ./search/tile { Marks, Score, Tile }

// Returns a tile that keeps all of its scores, with nothing flagged or protected.
pub fn blank_tile(times: Size, channels: Size) -> Tile {
  protected = List.filled(channels.ceil_div(width), u32(0))
  var tile = Tile.new(times, channels, protected, max(times.ceil_div(depth), 1))
  tile.scores.grow_to(tile.layers() * tile.stride(), [[0; width]; depth])
  tile.marks.grow_to(tile.layers() * tile.stride(), Marks {})
  tile
}

pub fn patch_of(stride: Size, time: Int, channel: Int) -> Int {
  time / depth * stride + channel / width
}

pub fn score_of(tile: Tile, time: Int, channel: Int) -> edit Score {
  tile.scores[patch_of(tile.stride(), time, channel)][time % depth][channel % width]
}

pub fn mark(edit tile: Tile, time: Int, channel: Int, by_time: Bool, by_frequency: Bool) {
  edit marks = tile.marks[patch_of(tile.stride(), time, channel)]
  marks.by_time[time % depth] |= u32(by_time) << (channel % width)
  marks.by_frequency[time % depth] |= u32(by_frequency) << (channel % width)
}

// Returns a cell's bits in `by_time`, `by_frequency` and `other`.
pub fn bits_of(patches: [Marks], stride: Size, time: Int, channel: Int) -> (Bool, Bool, Bool) {
  (marks, step, lane) = (patches[patch_of(stride, time, channel)], time % depth, channel % width)
  (
    has_lane(marks.by_time[step], lane),
    has_lane(marks.by_frequency[step], lane),
    has_lane(marks.other[step], lane),
  )
}

// Whether two lists have equal numbers, with NaN in the same places.
pub fn are_same(a: [F32], b: [F32]) -> Bool {
  a.size == b.size
    and List
      .filled_by(a.size, at => { a[at] == b[at] or (a[at].is_nan() and b[at].is_nan()) })
      .all(is_same => is_same)
}

// Returns a word for each strip, with the bits of the chosen lanes.
pub fn words_of(chosen: [Bool]) -> List<u32> {
  var words = List.filled(chosen.size.ceil_div(width), u32(0))
  for lane, is_chosen in chosen { words[lane / width] |= u32(is_chosen) << (lane % width) }
  words
}
