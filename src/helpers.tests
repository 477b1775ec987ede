// Lets tests work with strips a cell at a time.

import ./strips { Cells, Scores, Shape }

pub fn cells_where(shape: Shape, is_in: fn(Int, Int) -> Bool) -> Cells {
  var cells = Cells.empty(shape)
  for lane in 0..shape.lanes {
    for position in 0..shape.positions {
      if is_in(lane, position) { cells.strip(lane / 32)[position] |= u32(1) << (lane % 32) }
    }
  }

  cells
}

pub fn scores_by(shape: Shape, score: fn(Int, Int) -> Int) -> Scores {
  var scores = Scores.zeros(shape)
  for lane in 0..shape.lanes {
    for position in 0..shape.positions {
      scores.strip(lane / 32)[position][lane % 32] = i16(score(lane, position))
    }
  }

  scores
}

// Returns the positions that a set has in one lane.
pub fn positions_in(cells: Cells, lane: Int) -> List<Int> {
  var positions = List<Int>()
  for position, word in cells.strip(lane / 32) {
    if ((word >> (lane % 32)) & 1) == 1 { positions.push(position) }
  }

  positions
}

// Whether two lists have equal numbers, with NaN in the same places.
pub fn are_same(a: [F32], b: [F32]) -> Bool {
  a.size == b.size
    and List
      .filled_by(a.size, at => { a[at] == b[at] or (a[at].is_nan() and b[at].is_nan()) })
      .all(is_same => is_same)
}
