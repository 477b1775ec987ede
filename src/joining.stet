// Joins nearby flags, by filling the short gaps between them.
//
// The anchors are the blips and runs. Each is first stretched forward over a gap's length. A cell
// is then in a gap, or is an anchor, if that left it and a gap's length after it all covered. A
// joined cell is no anchor, so one join never leads to another.

import ./strips { Range, Words, load, store, width }
import ./tile { Marks, Tile }

// Joins one strip's flags along time.
pub simd fn join_times(
  edit marks: Marks,
  times: Size,
  strip: Size,
  longest_gap: Size,
  edit scratch: List<u32>,
) {
  gap = min(longest_gap, times)
  (margin, size) = (gap.round_up(16), times.round_up(16))
  scratch.grow_to(size + 3 * margin, 0)
  edit words = scratch[..]
  first = strip * marks.pitch
  for at in 0..size by 16 { store(edit words, margin + at, anchors(marks, first + at)) }
  for at in size..size + margin by 16 { store(edit words, margin + at, [0; 16]) }

  registers = (size + margin) / 16
  each_doubling(gap + 1, distance => {
    for register in reverse 0..registers {
      at = margin + 16 * register
      store(edit words, at, either(load(words, at), load(words, at - distance)))
    }
  })

  each_doubling(gap + 1, distance => {
    for register in 0..registers {
      at = margin + 16 * register
      store(edit words, at, both(load(words, at), load(words, at + distance)))
    }
  })

  for at in 0..size by 16 { add_joined(edit marks, first + at, load(words, margin + at)) }
}

// Joins the flags of 16 times along frequency, leaving out the protected channels.
pub simd fn join_channels(
  edit tile: Tile,
  time: Size,
  longest_gap: Size,
  edit scratch: List<Words>,
) {
  gap = min(longest_gap, tile.channels)
  margin = gap / width + 1
  scratch.grow_to(tile.strips + 3 * margin, [0; 16])
  edit words = scratch[..]
  pitch = tile.marks.pitch
  for strip in 0..tile.strips {
    words[margin + strip] =
      both(anchors(tile.marks, strip * pitch + time), [~tile.lines[strip]; 16])
  }

  end = tile.strips + 2 * margin
  for at in end - margin..end { words[at] = [0; 16] }
  each_doubling(gap + 1, distance => {
    (whole, part) = (distance / width, distance % width)
    for at in reverse margin..end {
      words[at] =
        either(words[at], straddling(words[at - whole - 1], words[at - whole], width - part))
    }
  })

  each_doubling(gap + 1, distance => {
    (whole, part) = (distance / width, distance % width)
    for at in margin..end {
      words[at] = both(words[at], straddling(words[at + whole], words[at + whole + 1], part))
    }
  })

  for strip in 0..tile.strips {
    add_joined(
      edit tile.marks,
      strip * pitch + time,
      both(words[margin + strip], [~tile.lines[strip]; 16]),
    )
  }
}

// Visits distances that take a reach of 1 to `length`, at most doubling it each time.
inline fn each_doubling(length: Size, visit: fn(Size)) {
  for round in 0..u64(length - 1).bit_width() { visit(min(1 << round, length - (1 << round))) }
}

// Returns the 32 channels of two strips that start at `lane` of the first.
inline fn straddling(first: Words, second: Words, lane: Int) -> Words {
  if lane == 0 { return first }
  if lane == width { return second }
  (down, up) = (lane & 31, (width - lane) & 31)
  var words = [u32(0); 16]
  for k in 0..16 { words[k] = (first[k] >> down) | (second[k] <<% up) }
  words
}

inline fn anchors(marks: Marks, at: Size) -> Words {
  var found = either(load(marks.by_time, at), load(marks.by_frequency, at))
  unusable = load(marks.other, at)
  for k in 0..16 { found[k] &= ~unusable[k] }
  found
}

inline fn add_joined(edit marks: Marks, at: Size, closed: Words) {
  flagged = either(load(marks.by_time, at), load(marks.by_frequency, at))
  var other = load(marks.other, at)
  for k in 0..16 { other[k] |= closed[k] & ~flagged[k] }
  store(edit marks.other, at, other)
}

inline fn either(a: Words, b: Words) -> Words {
  var words = [u32(0); 16]
  for k in 0..16 { words[k] = a[k] | b[k] }
  words
}

inline fn both(a: Words, b: Words) -> Words {
  var words = [u32(0); 16]
  for k in 0..16 { words[k] = a[k] & b[k] }
  words
}
