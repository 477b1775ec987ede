// Chooses a few items that stand for a long list.

import ./strips { Range }

// Returns up to `most` of the items, evenly spread and in order, starting with the first.
pub inline fn evenly<T: Plain>(items: [T], most: Size) -> List<T> {
  claim every item in result {
    any other in items { identical(item, other) }
  }

  (all, count) = (Range { start: 0, end: items.size }, min(items.size, most))
  List.filled_by(count, at => items[all.boundary(at, count)])
}

expect evenly([0, 1, 2, 3, 4, 5, 6], 3) == [0, 2, 4]
expect evenly([7, 8], 3) == [7, 8]
