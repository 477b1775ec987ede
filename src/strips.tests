import random
import ./helpers { cells_where, scores_by }

type Side = Int where 1 <= it <= 70

test "transposing swaps lanes and positions" (lanes: Side, positions: Side, seed: u32) {
  var rng = random.new(seed)
  chosen = List.filled_by(lanes * positions, _ => rng.chance(0.3))
  shape = Shape { lanes, positions }
  cells = cells_where(shape, (lane, at) => chosen[lane * positions + at])
  turned = cells_where(shape.transposed(), (lane, at) => chosen[at * positions + lane])
  expect cells.transposed() == turned
}

test "transposing scores does too" (lanes: Side, positions: Side) {
  shape = Shape { lanes, positions }
  scores = scores_by(shape, (lane, at) => 100 * lane - at)
  expect scores.transposed() == scores_by(shape.transposed(), (lane, at) => 100 * at - lane)
}
