// Lets tests work with strips a cell at a time.

import ./strips { Cells, Shape }

pub fn cells_where(shape: Shape, is_in: fn(Int, Int) -> Bool) -> Cells {
  var cells = Cells.empty(shape)
  for lane in 0..shape.lanes {
    for position in 0..shape.positions {
      if is_in(lane, position) { cells.strip(lane / 32)[position] |= u32(1) << (lane % 32) }
    }
  }

  cells
}
