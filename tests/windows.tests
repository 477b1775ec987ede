// One length of window, which has to flag the same cells along time and along frequency.

import random
import ../src/common/strips { Range, depth }
import ../src/helpers { bits_of, blank_tile, mark, score_of }
import ../src/plain/plain { Cell }
import ../src/search/along_frequency
import ../src/search/along_time { Pass }
import ../src/search/tile { Length, Scores, Tile, Window }
import ../src/sieve/sieve { Sieve }

// Flagged cells get a score too, which no window may use.
fn tile_of(lines: [List<Cell>], is_along_time: Bool) -> Tile {
  size = lines[0].size
  var tile = if is_along_time { blank_tile(size, lines.size) } else { blank_tile(lines.size, size) }
  for index, line in lines {
    for at, cell in line {
      (time, channel) = if is_along_time { (at, index) } else { (index, at) }
      score = if cell is :open(value) { value } else { 8193 - at % 2 * 16_385 }
      score_of(edit tile, time, channel) = i16(score)
      if cell is :open(_) { continue }
      (by_time, by_frequency) =
        (cell == :flagged or is_along_time, cell == :flagged or not is_along_time)
      mark(edit tile, time, channel, by_time, by_frequency)
    }
  }

  tile
}

// A run along time can only have come from a peak, so the sieve is shown one in each patch that has
// any.
fn sieve_of(tile: Tile, window: Window) -> Sieve {
  var sifted = Sieve.new(tile, [window], 6.0)
  for layer in 0..tile.layers() {
    for strip in 0..tile.strips {
      marks = tile.marks_in(layer)[strip]
      has_run = strips.without(marks.by_time, marks.by_frequency) != [0; depth]
      rows: Scores = if has_run { [[8192; 32]; depth] } else { tile.scores_in(layer)[strip] }
      sifted.add_peaks(tile.place(layer), strip, rows)
    }
  }

  sifted.add_totals(tile, Range { start: 0, end: tile.layers() })
  sifted
}

fn slide_along_time(edit tile: Tile, window: Window, stretch: Size) {
  var pass = Pass.new(window), sifted = sieve_of(tile, window), scratch = along_time.Scratch.new()
  for start in 0..tile.layers() by stretch {
    pass.run(
      edit tile,
      Range { start, end: min(start + stretch, tile.layers()) },
      edit sifted,
      edit scratch,
    )
  }
}

fn slide_along_frequency(edit tile: Tile, window: Window) {
  var sifted = sieve_of(tile, window), scratch = along_frequency.Scratch.new(tile.strips)

  // The sieve hears of each run from the window that found it.
  for at, marks in tile.marks {
    for step in 0..depth {
      if (marks.by_frequency[step] & ~marks.by_time[step]) == 0 { continue }
      sifted.suspect_around(at - at % tile.stride(), at % tile.stride(), step)
    }
  }

  along_frequency.run(
    edit tile,
    window,
    Range { start: 0, end: tile.layers() },
    edit sifted,
    edit scratch,
  )
}

// Returns the lines as they are after the window has been along them.
fn slid(
  lines: [List<Cell>],
  window: Window,
  is_along_time: Bool,
  stretch: Size = 1 << 20,
) -> List<List<Cell>> {
  var tile = tile_of(lines, is_along_time)
  if is_along_time {
    slide_along_time(edit tile, window, stretch)
  } else {
    slide_along_frequency(edit tile, window)
  }

  List.filled_by(lines.size, index => List<Cell>.filled_by(lines[0].size, at => {
    (time, channel) = if is_along_time { (at, index) } else { (index, at) }
    (by_time, by_frequency, _) = bits_of(tile.marks, tile.stride(), time, channel)
    (own, other) = if is_along_time { (by_time, by_frequency) } else { (by_frequency, by_time) }
    if other { :flagged } else if own { :in_run } else { lines[index][at] }
  }))
}

// Slides a window along one line, and returns the positions that it flags.
fn found_in(line: [Int], bad: [Int], length: Length, threshold: Int, run: [Int] = []) -> List<Int> {
  lines: List<List<Cell>> = [
    List<Cell>.filled_by(line.size, at => {
      if bad.has(at) { :flagged } else if run.has(at) { :in_run } else { :open(line[at]) }
    }),
  ]

  after = slid(lines, Window { length, threshold }, true)
  expect slid(lines, Window { length, threshold }, false) == after
  List.filled_by(line.size, at => at).filter(at => after[0][at] != lines[0][at])
}

test "a window is flagged only if it's over its limit" {
  expect found_in([0, 100, 100, 0], [], 2, 100) == []
  expect found_in([0, 100, 101, 0], [], 2, 100) == [1, 2]
  expect found_in([201, 0, 0, 0, 201], [], 2, 100) == [0, 1, 3, 4]
}

test "a window that doesn't fit flags nothing" {
  expect found_in([900, 900, 900], [], 4, 100) == []
}

test "a flagged spike doesn't inflate a window" {
  expect found_in([0, 8192, 0, 0], [], 4, 100) == [0, 1, 2, 3]
  expect found_in([0, 8193, 0, 0], [1], 4, 100) == []
}

test "a flagged cell takes half a threshold off the limit" {
  expect found_in([0, 0, 0, 250], [0, 1, 2], 4, 100) == []
  expect found_in([0, 0, 0, 251], [0, 1, 2], 4, 100) == [3]
}

test "a run is carried on by cells whose own mean is over the threshold" {
  expect found_in([8000, 8000, 100, 100], [], 4, 100, run: [0, 1]) == []
  expect found_in([8000, 8000, 100, 101], [], 4, 100, run: [0, 1]) == [2, 3]
}

test "the longest window holds the largest and smallest sums" {
  length = 131_072
  expect found_in(List.filled(length, 8193), [], length, 8191).size == length
  expect found_in(List.filled(length, -8192), [], length, 0) == []
}

type Side = Int where 1 <= it <= 70
type LongSide = Int where 1 <= it <= 600

fn expect_plain_runs(lines: [List<Cell>], window: Window, stretch: Size) {
  expected = lines.map(line => {
    hits = plain.runs(line, window.length, window.threshold)
    List<Cell>.filled_by(line.size, at => if hits[at] { :in_run } else { line[at] })
  })

  expect slid(lines, window, true, stretch) == expected
  expect slid(lines, window, false) == expected
}

test "it flags what the plain version does" (count: Side, size: Side, seed: u32) {
  var rng = random.new(seed)
  length = 2 << rng.below(6)
  threshold = rng.below(if rng.chance(0.3) { 8192 } else { 8192 / length })
  flagged_share = rng.float()
  lines = List.filled_by(count, _ => List<Cell>.filled_by(size, _ => {
    if not rng.chance(flagged_share) { return :open(rng.between(-8192, 8192)) }
    if rng.chance(0.5) { :in_run } else { :flagged }
  }))

  expect_plain_runs(lines, Window { length, threshold }, 1 + rng.below(5))
}

// The rest of each line is far under the limit, so the sieve has nothing else to go by.
test "it does for a window that's within a point of its limit" (size: LongSide, seed: u32) {
  var rng = random.new(seed)
  length = min(2 << rng.below(9), 1 << (size.bit_width() - 1))
  if length < 2 { return }
  threshold = 1 + rng.below(6000)
  lines = List.filled_by(9, _ => {
    var line = List<Cell>.filled(size, :open(-8192))
    (start, flagged_share) = (rng.below(size - length + 1), rng.float().powi(3))
    window = List.filled_by(length, at => start + at)
    open = window.filter(at => at == start or not rng.chance(flagged_share))
    needed = threshold * length - (length - open.size) * (threshold / 2) + rng.below(2)
    for at in window { line[at] = :flagged }
    for index, at in open {
      line[at] = :open(min(needed / open.size + Int(index < needed % open.size), 8191))
    }

    line
  })

  expect_plain_runs(lines, Window { length, threshold }, 1 + rng.below(9))
}
