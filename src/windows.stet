// Slides a window along 32 lanes at once.

import masks
import parallel
import ./strips { Cells, Row, Scores, has_lane, width }

// A single cell is flagged if its score is over this. Scores run from -full_scale to one more than
// full_scale, so the sum of the longest window fits in 32 bits.
pub const full_scale = 8192

pub type Length = Int where 1 <= it <= 131_072 and it.is_power_of_two()

// The threshold is for the mean score of the window's cells.
pub data Window { length: Length, threshold: Int where 0 <= it <= full_scale }

// Finds the unflagged cells that lie in a window whose sum is over its limit, and adds them to both
// `flagged` and `runs`.
//
// A flagged cell is left out of the sum. If it's in one of the `runs` that shorter windows found in
// this direction, it takes a whole threshold off the limit, so the rest of a streak only needs its
// mean to be over the threshold. Any other flag is no sign of a streak, and takes off half. With a
// whole one, plain noise next to a block of known bad cells would often be flagged.
pub fn slide(scores: Scores, window: Window, edit flagged: Cells, edit runs: Cells) {
  require flagged.shape == scores.shape, runs.shape == scores.shape

  positions = scores.shape.positions
  if window.length > positions { return }
  stride = scores.shape.stride()
  edit flagged_words = flagged.words
  edit run_words = runs.words
  parallel.each_index(scores.shape.strips(), strip => {
    edit strip_flagged = flagged_words.chunk(strip, stride)[..positions]
    edit strip_runs = run_words.chunk(strip, stride)[..positions]
    var hits = List.filled(positions, u32(0))
    if mark_starts(scores.strip(strip), strip_flagged, strip_runs, window, edit hits) {
      strips.spread(edit hits, window.length)
      record(hits, edit strip_flagged, edit strip_runs)
    }
  })
}

// Sets a bit where each window that's over its limit starts, and returns whether there are any.
simd fn mark_starts(
  rows: [Row],
  flagged: [u32],
  runs: [u32],
  window: Window,
  edit starts: [u32],
) -> Bool {
  require flagged.size == rows.size, runs.size == rows.size, starts.size == rows.size
  require window.length <= rows.size

  length = window.length
  limit = i32(window.threshold * length)
  threshold = i16(window.threshold)
  var sums = [i32(0); width], any_start: u32 = 0
  for at in 0..length - 1 {
    entering = counted(rows[at], flagged[at], runs[at], threshold)
    for k in 0..width { sums[k] = sums[k] +% i32(entering[k]) }
  }

  var leaving = [i16(0); width]
  for start in 0..rows.size - length + 1 {
    last = start + length - 1
    rows.prefetch(last + 48)  // Without this, half of the loop's time is spent waiting for memory.
    entering = counted(rows[last], flagged[last], runs[last], threshold)

    // Nothing wraps, given the range of a score. These operators only leave out the guards.
    for k in 0..width { sums[k] = sums[k] +% i32(entering[k] -% leaving[k]) }
    over = masks.bitmask_x32(k => sums[k] > limit)
    starts[start] = over
    any_start |= over
    leaving = counted(rows[start], flagged[start], runs[start], threshold)
  }

  any_start != 0
}

// A flagged cell's score is replaced by what it takes off the limit, so that the limit stays fixed.
inline fn counted(row: Row, flagged: u32, runs: u32, threshold: i16) -> Row {
  var values = [i16(0); width]
  for k in 0..width {
    values[k] = if has_lane(flagged, k) { threshold >> 1 } else { row[k] }
  }

  for k in 0..width {
    values[k] = if has_lane(runs, k) { threshold } else { values[k] }
  }

  values
}

simd fn record(hits: [u32], edit flagged: [u32], edit runs: [u32]) {
  require flagged.size == hits.size, runs.size == hits.size

  for at in 0..hits.size {
    runs[at] |= hits[at] & ~flagged[at]
    flagged[at] |= hits[at]
  }
}
