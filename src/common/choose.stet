// Chooses a few items that stand for a long list.

import ./strips { Range }

// Returns up to `most` places in a list of that size, evenly spread and in order, starting with 0.
pub fn evenly(size: Size, most: Size) -> List<Size> {
  claim every place in result { place < size }

  (all, count) = (Range { start: 0, end: size }, min(size, most))
  List.filled_by(count, at => all.boundary(at, count))
}

expect evenly(7, 3) == [0, 2, 4]
expect evenly(2, 3) == [0, 1]
