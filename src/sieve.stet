// Rules out most windows along frequency, from sums over blocks of 8 channels.
//
// The sieve only ever overestimates a window, so it changes no answer. It works on groups of 8
// times, and a register has a lane for each time of a strip's first block, then its second, and so
// on.

import masks
import ./strips { Range, has_lane, width }
import ./tile { Row, Tile, Window, full_scale }

pub const group_size = 8
pub type Blocks = [u16; width]

// A strip where a window that's over its limit may start, with a bit for each such time of a group.
pub data Suspect { strip: u32, steps: u8 }

// Windows up to this long are sifted by their peaks, and longer ones by their totals.
pub const longest_short = 8

// The totals of a window that's any longer wouldn't fit in 16 bits, so it's tried everywhere.
const longest_long = 256

// Both lists have a stretch of strips for each of the latest `groups`.
pub type Sieve {
  pub readonly peaks: Peaks,
  floor: i16,
  groups: Size,
  stride: Size,
  peaked: List<u8>,
  totals: List<Blocks>,
  running: List<u16>,
}

// `threshold` is the one for a single cell, in standard deviations.
pub fn Sieve.new(tile: Tile, ladder: [Window], threshold: F32) -> Sieve {
  (groups, stride) = (tile.kept / group_size, tile.strips + 1)
  Sieve {
    peaks: Peaks.of(ladder.filter(window => window.length <= longest_short)),
    floor: i16((-0.5 * F32(full_scale) / threshold).to_int_clamped(-full_scale / 2, 0)),
    groups,
    stride,
    peaked: List.filled(groups * stride, 0),
    totals: List.filled(groups * stride, [0; width]),
    running: List.filled((stride + 1) * width, 0),
  }
}

inline fn Sieve.start_of(self, time: Size) -> Size { time / group_size % @groups * @stride }

// A cell's peak is the part of its score that's over `base`. A short window lies in two blocks, and
// unless it has part of a run, it can only hit if their peaks add up to over `least`. That holds
// whichever of its cells are flagged later.
pub data Peaks { base: i16, least: i16 }

fn Peaks.of(windows: [Window]) -> Peaks {
  base = (windows.map(window => window.threshold).min() else 0) * 2 / 3
  var least = 2 * full_scale
  for window in windows {
    for open in 1..=window.length {
      needed = window.limit() - (window.length - open) * (window.threshold / 2)
      if needed < open * full_scale { least = min(least, needed - open * base) }
    }
  }

  Peaks { base: i16(base), least: i16(least) }
}

// Returns the sum of the peaks in each block. Flagged cells have to score 0.
pub inline fn Peaks.sums(self, rows: [Row]) -> Blocks {
  require rows.size == group_size

  var parts = [[u16(0); width]; group_size]
  for step in 0..group_size {
    for k in 0..width {
      parts[step][k] = u16.wrap(max(rows[step][k], @base) -% @base)
    }
  }

  add_blocks(parts, (a, b) => a.saturating_add(b))
}

// Notes where short windows may start, given the peaks of a strip and of the one before it.
pub inline fn Sieve.note_peaks(edit self, time: Size, strip: Size, before: Blocks, own: Blocks) {
  least = i32(@peaks.least)
  var pairs = [u16(0); width]
  for k in 0..width {
    pairs[k] = own[k].saturating_add(if k < 8 { before[(k - 8) & 31] } else { own[(k - 8) & 31] })
  }

  over = masks.bitmask_x32(k => pairs[k] > u16(least))
  at = @start_of(time) + strip
  @peaked[at] = u8.wrap((over >> 8) | (over >> 16) | (over >> 24))
  if strip > 0 { @peaked[at - 1] |= u8.wrap(over) }
}

// A run may reach into the next strip, and a window may reach into it from the one before.
pub inline fn Sieve.suspect_around(edit self, time: Size, strip: Size) {
  at = @start_of(time)
  for other in max(strip - 1, 0)..=strip + 1 { @peaked[at + other] |= u8(1) << (time % group_size) }
}

// A block's total is in units of this many points of score.
const unit = 128

// Adds up how far the open cells of each block are over the floor, which is half a standard
// deviation under the background. Nothing counts as under the floor, so the blocks that a window
// touches add up to at least as much as the window does.
pub simd fn Sieve.add_totals(edit self, tile: Tile, stretch: Range) {
  floor = @floor
  for time in stretch.start..min(stretch.end, tile.times) by group_size {
    edit totals = @totals[@start_of(time)..][..tile.strips]
    for strip, edit total in totals {
      rows = tile.scores[strip * tile.kept + time..][..group_size]
      closed = words_at(tile.marks.by_time, tile, strip, time)
      in_runs = words_at(tile.marks.by_frequency, tile, strip, time)
      lines = tile.lines[strip]
      var parts = [[u16(0); width]; group_size]
      for step in 0..group_size {
        flagged = closed[step] | in_runs[step] | lines
        for k in 0..width {
          score = if has_lane(flagged, k) { floor } else { max(rows[step][k], floor) }
          parts[step][k] = u16.wrap(score -% floor)
        }
      }

      means = add_blocks(parts, (a, b) => u16((u32(a) + u32(b) + 1) >> 1))
      for k in 0..width { total[k] = (means[k] +% (unit / 8 - 1)) / (unit / 8) }
    }
  }
}

inline fn words_at(words: [u32], tile: Tile, strip: Size, time: Size) -> [u32] {
  words[strip * tile.marks.pitch + time..][..group_size]
}

// Combines the 8 lanes of each block, in pairs.
inline fn add_blocks(rows: [Blocks; group_size], combine: fn(u16, u16) -> u16) -> Blocks {
  var twos = [[u16(0); width]; 4], fours = [[u16(0); width]; 2]
  for at in 0..4 {
    twos[at] = interleave(rows[2 * at], rows[2 * at + 1], 1, combine)
  }

  for at in 0..2 {
    fours[at] = interleave(twos[2 * at], twos[2 * at + 1], 2, combine)
  }

  interleave(fours[0], fours[1], 4, combine)
}

// Combines the halves of each block, and takes `size` lanes from `a` and from `b` in turn.
inline fn interleave(a: Blocks, b: Blocks, size: Int, combine: fn(u16, u16) -> u16) -> Blocks {
  var lows = [u16(0); width], highs = [u16(0); width], both = [u16(0); width]
  for k in 0..width {
    from = k / 8 * 8 + k % 8 / (2 * size) * size + k % size
    lows[k] = if (k & size) == 0 { a[from] } else { b[from] }
    highs[k] = if (k & size) == 0 { a[from + 4] } else { b[from + 4] }
  }

  for k in 0..width { both[k] = combine(lows[k], highs[k]) }
  both
}

// Lists the suspects in the group that starts at `time`, and returns how many there are.
pub simd fn Sieve.suspects(
  edit self,
  tile: Tile,
  window: Window,
  time: Size,
  edit found: [Suspect],
) -> Size {
  count = (tile.channels - window.length) / width + 1
  real_steps = ~u8.wrap(strips.lanes_from(tile.times - time))
  at = @start_of(time)
  if window.length <= longest_short {
    peaked = @peaked[at..at + count]
    return list(count, edit found, strip => peaked[strip] & real_steps)
  }

  if window.length > longest_long { return list(count, edit found, _ => real_steps) }
  add_up(tile, window, time, @floor, @totals[at..at + @stride], edit @running[8..])
  limit = u16(window.length * (window.threshold - @floor) / unit)
  (running, later) = (@running[..], @running[window.length + 8..])
  list(count, edit found, strip => {
    (from, to) = (running[strip * width..][..width], later[strip * width..][..width])
    over = masks.bitmask_x32(k => to[k] -% from[k] > limit)
    u8.wrap(over | (over >> 8) | (over >> 16) | (over >> 24)) & real_steps
  })
}

inline fn list(strip_count: Size, edit found: [Suspect], steps_of: fn(Size) -> u8) -> Size {
  var count: Size = 0
  for strip in 0..strip_count {
    steps = steps_of(strip)
    found[count] = Suspect { strip: u32(strip), steps }
    count += Int(steps != 0)
  }

  count
}

// Writes the running sums of the blocks, which wrap, though no window's sum does. Each flagged cell
// adds what it takes off the limit. If it was open when the totals were taken, it's counted twice.
inline fn add_up(
  tile: Tile,
  window: Window,
  time: Size,
  floor: i16,
  totals: [Blocks],
  edit running: [u16],
) {
  for_flag = u16((window.threshold / 2 - floor).ceil_div(unit))
  for_run = u16((window.threshold - floor).ceil_div(unit))
  var before = [u16(0); width]
  for strip, total in totals {
    closed = words_at(tile.marks.by_time, tile, strip, time)
    in_runs = words_at(tile.marks.by_frequency, tile, strip, time)
    lines = tile.lines[strip]
    var flags = [u32(0); group_size], runs = [u32(0); group_size], sums = [u16(0); width]
    for step in 0..group_size {
      flags[step] = closed[step] | lines
      runs[step] = in_runs[step] & ~closed[step]
    }

    (flag_counts, run_counts) = (counts(flags), counts(runs))
    for k in 0..width {
      sums[k] = total[k] +% flag_counts[k] *% for_flag +% run_counts[k] *% for_run
    }

    sums = plus_earlier(plus_earlier(sums, 8), 16)
    for k in 0..width { sums[k] = sums[k] +% before[24 + k % 8] }
    edit out = running[strip * width..][..width]
    for k in 0..width { out[k] = sums[k] }
    before = sums
  }
}

inline fn counts(words: [u32; group_size]) -> Blocks {
  var bytes = [u8(0); width], blocks = [u16(0); width]
  for k in 0..width { bytes[k] = u8.wrap(words[k / 4] >> (8 * (k % 4))) }
  for k in 0..width { bytes[k] = u8(bytes[k].count_ones()) }
  for k in 0..width { blocks[k] = u16(bytes[4 * (k % 8) + k / 8]) }
  blocks
}

inline fn plus_earlier(sums: Blocks, distance: Int) -> Blocks {
  var more = [u16(0); width]
  for k in 0..width {
    more[k] = sums[k] +% if k >= distance { sums[(k - distance) & 31] } else { 0 }
  }

  more
}
