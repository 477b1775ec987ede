// Slides a window along time, in 32 channels at once.

import masks
import ./strips { Range, Words, load, store, width }
import ./tile { Row, Tile, Window, counted }

// One length of window, which is moved on through a tile a stretch of times at a time. It holds
// back the hits on times past the stretch, since the next stretch's windows have to see those
// unflagged.
pub type Pass { window: Window, held: List<u32> = [], is_held: List<Bool> = [] }

pub fn Pass.new(window: Window) -> Pass { Pass { window } }

// How far past a stretch its windows reach, in whole registers.
pub fn lag(window: Window) -> Size { (window.length - 1).round_up(16) }

// `hits` is all zeros between uses, apart from its first register.
pub type Scratch { hits: List<u32>, values: List<Row> }

pub fn Scratch.new(kept: Size) -> Scratch {
  Scratch { hits: List.filled(2 * kept + 48, 0), values: List.filled(kept, [0; width]) }
}

// Flags the open cells of a stretch that are in a window whose sum is over its limit. Stretches
// start and end on multiples of 16, and come in order.
pub simd fn Pass.run(edit self, edit tile: Tile, stretch: Range, edit scratch: Scratch) {
  (length, extra) = (@window.length, lag(@window))
  if length > tile.times { return }
  is_last = stretch.end >= tile.times
  if not is_last and @held.is_empty() {
    @held = List.filled(tile.strips * extra, 0)
    @is_held = List.filled(tile.strips, false)
  }

  count = min(stretch.end + length - 1, tile.times) - stretch.start
  edit marks = tile.marks
  for strip in 0..tile.strips {
    at = strip * marks.pitch + stretch.start
    was_held = not @is_held.is_empty() and @is_held[strip]
    is_hit = count >= length
      and mark_starts(
        tile.scores[strip * tile.kept + stretch.start..][..count],
        marks.by_time[at..at + count],
        marks.by_frequency[at..at + count],
        @window,
        edit scratch,
      )

    if not (is_hit or was_held) { continue }
    edit hits = scratch.hits[16..]
    if is_hit { spread(edit hits[..count.round_up(16)], length) }
    if was_held { add_words(@held.chunk(strip, extra), edit hits) }
    end = at + stretch.size()
    record(edit hits, marks.by_frequency[at..end], edit marks.by_time[at..end])
    if not is_last {
      @is_held[strip] = move_words(edit hits[stretch.size()..], edit @held.chunk(strip, extra))
    }
  }
}

// Sets a bit where each window that's over its limit starts, and returns whether there are any.
inline fn mark_starts(
  rows: [Row],
  in_runs: [u32],
  flagged: [u32],
  window: Window,
  edit scratch: Scratch,
) -> Bool {
  edit ends = scratch.hits[17 - min(window.length, 16)..]
  if window.length == 2 {
    by_doubling(rows, in_runs, flagged, window, 2, edit ends)
  } else if window.length == 4 {
    by_doubling(rows, in_runs, flagged, window, 4, edit ends)
  } else if window.length == 8 and window.limit() < i16.max_value() {
    by_doubling(rows, in_runs, flagged, window, 8, edit ends)
  } else {
    by_running_sum(rows, in_runs, flagged, window, edit scratch.values, edit scratch.hits[16..])
  }

  var any_start = [u32(0); 16]
  for at in 16..16 + rows.size - window.length + 1 by 16 {
    starts = load(scratch.hits, at)
    for k in 0..16 { any_start[k] |= starts[k] }
  }

  masks.bitmask_x16(k => any_start[k] != 0) != 0
}

// Adds up a short window in 16 bits. Four cells fit, since windows of two have flagged any pair at
// full scale. A sum of eight may saturate, but that leaves it on the same side of the limit.
inline fn by_doubling(
  rows: [Row],
  in_runs: [u32],
  flagged: [u32],
  window: Window,
  length: Int,
  edit ends: [u32],
) {
  require in_runs.size == rows.size, flagged.size == rows.size, ends.size >= rows.size

  (threshold, limit) = (i16(window.threshold), i16(window.limit()))
  var one = [i16(0); width], twos = [one; 2], fours = [one; 4]
  for at in 0..rows.size {
    entering = counted(rows[at], in_runs[at], flagged[at], threshold)
    two = plus(entering, one)
    four = plus(two, twos[0])
    sums = if length == 2 { two } else if length == 4 { four } else { plus(four, fours[0]) }
    ends[at] = masks.bitmask_x32(k => sums[k] > limit)
    one = entering
    twos = [twos[1], two]
    fours = [fours[1], fours[2], fours[3], four]
  }
}

inline fn plus(a: Row, b: Row) -> Row {
  var sums = [i16(0); width]
  for k in 0..width { sums[k] = a[k].saturating_add(b[k]) }
  sums
}

simd fn by_running_sum(
  rows: [Row],
  in_runs: [u32],
  flagged: [u32],
  window: Window,
  edit values: [Row],
  edit starts: [u32],
) {
  require in_runs.size == rows.size, flagged.size == rows.size, window.length <= rows.size
  require values.size > rows.size, starts.size >= rows.size

  (length, threshold, limit) = (window.length, i16(window.threshold), i32(window.limit()))
  var sums = [i32(0); width]
  values[0] = [0; width]
  for at in 0..length - 1 {
    entering = counted(rows[at], in_runs[at], flagged[at], threshold)
    values[at + 1] = entering
    for k in 0..width { sums[k] = sums[k] +% i32(entering[k]) }
  }

  for start in 0..rows.size - length + 1 {
    last = start + length - 1
    entering = counted(rows[last], in_runs[last], flagged[last], threshold)
    values[last + 1] = entering
    leaving = values[start]

    // Nothing wraps, given the range of a score. These operators only leave out the guards.
    for k in 0..width { sums[k] = sums[k] +% i32(entering[k] -% leaving[k]) }
    starts[start] = masks.bitmask_x32(k => sums[k] > limit)
  }
}

// Stretches each bit forward to cover `length` words, doubling its reach in each round.
inline fn spread(edit words: [u32], length: Size) {
  var before = [[u32(0); 16]; 4]
  for at in 0..words.size by 16 {
    var covered = load(words, at)
    for round in 0..4 {
      (earlier, reach) = (before[round], 1 << round)
      before[round] = covered
      if reach < length { covered = with_earlier(covered, earlier, reach) }
    }

    store(edit words, at, covered)
  }

  for round in 4..u64(length - 1).bit_width() {
    reach = 1 << round
    for register in reverse reach / 16..words.size / 16 {
      var covered = load(words, 16 * register)
      earlier = load(words, 16 * register - reach)
      for k in 0..16 { covered[k] |= earlier[k] }
      store(edit words, 16 * register, covered)
    }
  }
}

inline fn with_earlier(own: Words, earlier: Words, reach: Int) -> Words {
  var both = [u32(0); 16]
  for k in 0..16 {
    both[k] = own[k] | if k >= reach { own[(k - reach) & 15] } else { earlier[(k - reach) & 15] }
  }

  both
}

// Adds the hits on open cells to the runs, and clears them.
inline fn record(edit hits: [u32], flagged: [u32], edit runs: [u32]) {
  for at in 0..runs.size by 16 {
    (hit, closed) = (load(hits, at), load(flagged, at))
    var run = load(runs, at)
    for k in 0..16 { run[k] |= hit[k] & ~closed[k] }
    store(edit runs, at, run)
    store(edit hits, at, [0; 16])
  }
}

inline fn add_words(from: [u32], edit to: [u32]) {
  for at in 0..from.size by 16 {
    var both = load(to, at)
    more = load(from, at)
    for k in 0..16 { both[k] |= more[k] }
    store(edit to, at, both)
  }
}

// Leaves zeros behind, and returns whether it moved anything else.
inline fn move_words(edit from: [u32], edit to: [u32]) -> Bool {
  var any_bit = [u32(0); 16]
  for at in 0..to.size by 16 {
    moved = load(from, at)
    for k in 0..16 { any_bit[k] |= moved[k] }
    store(edit to, at, moved)
    store(edit from, at, [0; 16])
  }

  masks.bitmask_x16(k => any_bit[k] != 0) != 0
}
