// Joins nearby flags, by filling the short gaps between them.
//
// The anchors are the blips and runs. Each is first stretched forward over a gap's length. A cell
// is then in a gap, or is an anchor, if that left it and a gap's length after it all covered. A
// joined cell is no anchor, so one join never leads to another.

import ../common/strips { Words, both, depth, either, width, without }
import ./tile { Marks, Tile, spare_protected }

// Joins one strip's flags along time.
pub simd fn join_times(edit tile: Tile, strip: Size, longest_gap: Size, edit scratch: List<u32>) {
  proved require tile.is_valid() and tile.scored == tile.layers() and strip < tile.strips
  proved require spare_protected(tile.marks, tile.protected)
  claim tile.is_valid()
  claim spare_protected(tile.marks, tile.protected)

  gap = min(longest_gap, tile.times)
  (margin, layers, stride) = (gap.round_up(depth), tile.layers(), tile.stride())
  registers = layers + margin / depth
  scratch.grow_to(registers * depth + 2 * margin, 0)
  edit words = scratch[..]
  edit marks = tile.marks[strip..]
  for layer in 0..layers {
    marks.prefetch(layer * stride + 1)
    store(edit words, margin + layer * depth, anchors(marks[layer * stride]))
  }

  for layer in layers..registers { store(edit words, margin + layer * depth, [0; depth]) }
  each_doubling(gap + 1, distance => {
    for register in reverse 0..registers {
      at = margin + depth * register
      store(edit words, at, either(load(words, at), load(words, at - distance)))
    }
  })

  each_doubling(gap + 1, distance => {
    for register in 0..registers {
      at = margin + depth * register
      store(edit words, at, both(load(words, at), load(words, at + distance)))
    }
  })

  for layer in 0..layers {
    add_joined(edit marks[layer * stride], load(words, margin + layer * depth))
  }
}

inline fn load(words: [u32], at: Int) -> Words {
  part = words[at..at + depth]
  var loaded = [u32(0); depth]
  for k in 0..depth { loaded[k] = part[k] }
  loaded
}

inline fn store(edit words: [u32], at: Int, stored: Words) {
  edit part = words[at..at + depth]
  for k in 0..depth { part[k] = stored[k] }
}

// Joins one layer's flags along frequency, leaving out the protected channels.
pub simd fn join_channels(
  edit tile: Tile,
  layer: Size,
  longest_gap: Size,
  edit scratch: List<Words>,
) {
  proved require tile.is_valid() and layer < tile.scored
  proved require spare_protected(tile.marks, tile.protected)
  claim tile.is_valid()
  claim spare_protected(tile.marks, tile.protected)

  gap = min(longest_gap, tile.channels)
  margin = gap / width + 1
  scratch.grow_to(tile.strips + 3 * margin, [0; depth])
  edit words = scratch[..]
  edit marks = tile.marks.chunk(layer, tile.stride())[..tile.strips]
  for strip, patch in marks {
    words[margin + strip] = without(anchors(patch), [tile.protected[strip]; depth])
  }

  end = tile.strips + 2 * margin
  for at in end - margin..end { words[at] = [0; depth] }
  each_doubling(gap + 1, distance => {
    (whole, part) = (distance / width, distance % width)
    for at in reverse margin..end {
      words[at] =
        either(words[at], straddling(words[at - whole - 1], words[at - whole], width - part))
    }
  })

  each_doubling(gap + 1, distance => {
    (whole, part) = (distance / width, distance % width)
    for at in margin..end {
      words[at] = both(words[at], straddling(words[at + whole], words[at + whole + 1], part))
    }
  })

  for strip, edit patch in marks {
    add_joined(edit patch, without(words[margin + strip], [tile.protected[strip]; depth]))
  }
}

// Visits distances that take a reach of 1 to `length`, at most doubling it each time.
inline fn each_doubling(length: Size, visit: fn(Size)) {
  for round in 0..u64(length - 1).bit_width() { visit(min(1 << round, length - (1 << round))) }
}

// Returns the 32 channels of two strips that start at `lane` of the first.
inline fn straddling(first: Words, second: Words, lane: Int) -> Words {
  if lane == 0 { return first }
  if lane == width { return second }
  (down, up) = (lane & 31, (width - lane) & 31)
  var words = [u32(0); depth]
  for k in 0..depth { words[k] = (first[k] >> down) | (second[k] <<% up) }
  words
}

inline fn anchors(marks: Marks) -> Words {
  without(either(marks.by_time, marks.by_frequency), marks.other)
}

inline fn add_joined(edit marks: Marks, closed: Words) {
  marks.other = either(marks.other, without(closed, either(marks.by_time, marks.by_frequency)))
}
