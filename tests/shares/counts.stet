// Counts cells, and pools the counts of many draws. One observation says little, since a wrong
// background is rare and then costs many cells.

import parallel

// Of some cells, `found` is how many pass a test.
pub data Count { cells: Int = 0, found: Int = 0 }

pub fn count(size: Int, is_chosen: fn(Int) -> Bool, is_found: fn(Int) -> Bool) -> Count {
  var counted = Count {}
  for at in 0..size {
    if not is_chosen(at) { continue }
    counted.cells += 1
    counted.found += Int(is_found(at))
  }

  counted
}

// Returns each of a draw's counts as a percentage, pooled over the seeds from 0 on. It's NaN if no
// draw has such a cell, so that it meets no limit.
pub fn pooled<n, E>(draws: Int, draw: pure fn(Int) -> [Count; n] fails E) -> [F64; n] {
  drawn = parallel.filled_by(draws, draw)
  var percentages = [0.0; n]
  for at, edit percentage in percentages {
    (found, cells) = (drawn.sum(counts => counts[at].found), drawn.sum(counts => counts[at].cells))
    percentage = 100.0 * F64(found) / F64(cells)
  }

  percentages
}
