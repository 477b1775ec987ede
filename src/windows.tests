import random
import ./helpers { cells_where, positions_in, scores_by }
import ./plain
import ./strips { Shape }

// Slides a window along one lane, and returns the positions that it flags.
fn found_in(line: [Int], bad: [Int], length: Length, threshold: Int, run: [Int] = []) -> List<Int> {
  shape = Shape { lanes: 1, positions: line.size }
  scores = scores_by(shape, (_, at) => line[at])
  var flagged = cells_where(shape, (_, at) => bad.has(at) or run.has(at))
  var runs = cells_where(shape, (_, at) => run.has(at))
  slide(scores, Window { length, threshold }, edit flagged, edit runs)
  positions_in(runs, 0).filter(at => not run.has(at))
}

test "a window is flagged only if it's over its limit" {
  expect found_in([0, 100, 100, 0], [], 2, 100) == []
  expect found_in([0, 100, 101, 0], [], 2, 100) == [1, 2]
  expect found_in([201, 0, 0, 0, 201], [], 2, 100) == [0, 1, 3, 4]
}

test "a window that doesn't fit flags nothing" {
  expect found_in([900, 900, 900], [], 4, 100) == []
}

test "a flagged spike doesn't inflate a window" {
  expect found_in([0, 8193, 0, 0], [], 4, 100) == [0, 1, 2, 3]
  expect found_in([0, 8193, 0, 0], [1], 4, 100) == []
}

test "a flagged cell takes half a threshold off the limit" {
  expect found_in([0, 0, 0, 250], [0, 1, 2], 4, 100) == []
  expect found_in([0, 0, 0, 251], [0, 1, 2], 4, 100) == [3]
}

test "a run is carried on by cells whose own mean is over the threshold" {
  expect found_in([8000, 8000, 100, 100], [], 4, 100, run: [0, 1]) == []
  expect found_in([8000, 8000, 100, 101], [], 4, 100, run: [0, 1]) == [2, 3]
}

test "the longest window holds the largest and smallest sums" {
  length = 131_072
  expect found_in(List.filled(length, 8193), [], length, 8192).size == length
  expect found_in(List.filled(length, -8192), [], length, 0) == []
}

type Side = Int where 1 <= it <= 70

test "it flags what the plain version does" (lanes: Side, positions: Side, seed: u32) {
  var rng = random.new(seed)
  length = 1 << rng.below(7)
  threshold = rng.below(8192 / length)
  flagged_share = rng.float()
  lines = List.filled_by(lanes, _ => List<plain.Cell>.filled_by(positions, _ => {
    if not rng.chance(flagged_share) { return :open(rng.between(-8192, 8193)) }
    if rng.chance(0.5) { :in_run } else { :flagged }
  }))

  shape = Shape { lanes, positions }
  scores =
    scores_by(shape, (lane, at) => if lines[lane][at] is :open(score) { score } else { 8193 })
  var flagged = cells_where(shape, (lane, at) => lines[lane][at] is not :open(_))
  var runs = cells_where(shape, (lane, at) => lines[lane][at] is :in_run)
  slide(scores, Window { length, threshold }, edit flagged, edit runs)

  hits = lines.map(line => plain.runs(line, length, threshold))
  expect runs == cells_where(shape, (lane, at) => hits[lane][at] or lines[lane][at] is :in_run)
  expect flagged
    == cells_where(shape, (lane, at) => hits[lane][at] or lines[lane][at] is not :open(_))
}
