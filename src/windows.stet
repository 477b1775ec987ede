// Slides a window along 32 lanes at once.

import masks
import parallel
import ./strips { Cells, Row, Scores, has_lane, width }

// A single cell is flagged if its score is over this. Scores run from -full_scale to one more than
// full_scale, so the sum of the longest window fits in 32 bits.
pub const full_scale = 8192

pub type Length = Int where 1 <= it <= 131_072 and it.is_power_of_two()

// The threshold is for the mean score of the window's cells.
pub data Window { length: Length, threshold: Int where 0 <= it <= full_scale }

// Returns the cells that aren't flagged yet, and lie in a window whose sum is over its limit.
//
// A flagged cell is left out of the sum. If it's in one of the `runs` that shorter windows found in
// this direction, it takes a whole threshold off the limit, so the rest of a streak only needs its
// mean to be over the threshold. Any other flag is no sign of a streak, and takes off half. With a
// whole one, plain noise next to a block of known bad cells would often be flagged.
pub fn slide(scores: Scores, flagged: Cells, runs: Cells, window: Window) -> Cells {
  require scores.shape == flagged.shape, runs.shape == flagged.shape

  shape = scores.shape
  var found = Cells.empty(shape)
  if window.length > shape.positions { return found }
  stride = shape.stride()
  edit words = found.words
  parallel.each_index(shape.strips(), strip => {
    edit hits = words.chunk(strip, stride)[..shape.positions]
    if mark_starts(
      scores.strip(strip),
      flagged.strip(strip),
      runs.strip(strip),
      window,
      edit hits,
    ) {
      cover(edit hits, window.length, flagged.strip(strip))
    }
  })

  found
}

// Sets a bit where each window that's over its limit starts, and returns whether there are any.
simd fn mark_starts(
  rows: [Row],
  flagged: [u32],
  runs: [u32],
  window: Window,
  edit starts: [u32],
) -> Bool {
  require flagged.size == rows.size, runs.size == rows.size, starts.size == rows.size
  require window.length <= rows.size

  length = window.length
  limit = i32(window.threshold * length)
  threshold = i16(window.threshold)
  var sums = [i32(0); width], any_start: u32 = 0
  for at in 0..length - 1 {
    entering = counted(rows[at], flagged[at], runs[at], threshold)
    for k in 0..width { sums[k] = sums[k] +% i32(entering[k]) }
  }

  var leaving = [i16(0); width]
  for start in 0..rows.size - length + 1 {
    last = start + length - 1
    rows.prefetch(last + 48)
    entering = counted(rows[last], flagged[last], runs[last], threshold)

    // Nothing wraps, given the range of a score. These operators only leave out the guards.
    for k in 0..width { sums[k] = sums[k] +% i32(entering[k] -% leaving[k]) }
    over = masks.bitmask_x32(k => sums[k] > limit)
    starts[start] = over
    any_start |= over
    leaving = counted(rows[start], flagged[start], runs[start], threshold)
  }

  any_start != 0
}

// A flagged cell's score is replaced by what it takes off the limit, so that the limit stays fixed.
inline fn counted(row: Row, flagged: u32, runs: u32, threshold: i16) -> Row {
  var values = [i16(0); width]
  for k in 0..width {
    values[k] = if has_lane(flagged, k) { threshold >> 1 } else { row[k] }
  }

  for k in 0..width {
    values[k] = if has_lane(runs, k) { threshold } else { values[k] }
  }

  values
}

// Turns the windows' starts into the unflagged cells that they cover.
simd fn cover(edit hits: [u32], length: Length, flagged: [u32]) {
  require flagged.size == hits.size

  strips.spread(edit hits, length)
  for at in 0..hits.size { hits[at] &= ~flagged[at] }
}
