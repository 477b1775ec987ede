// Joins nearby flags, by filling the short gaps between them.

import parallel
import ./strips { Cells }

// Returns the anchors, and each gap of at most `longest_gap` positions between two in a lane.
pub fn close_gaps(anchors: Cells, longest_gap: Size) -> Cells {
  shape = anchors.shape
  stride = shape.stride()
  var closed = Cells.empty(shape)
  edit words = closed.words
  parallel.each_index(shape.strips(), strip => {
    edit out = words.chunk(strip, stride)[..shape.positions]
    close_strip(anchors.strip(strip), min(longest_gap, shape.positions), edit out)
  })

  closed
}

// A cell stays open if it's in some stretch of gap + 1 cells with no anchor. Such a stretch may
// hang off either end.
simd fn close_strip(anchors: [u32], gap: Size, edit closed: [u32]) {
  require closed.size == anchors.size

  var words = List.filled(anchors.size + gap, u32(0))
  words[..anchors.size].copy_from(anchors)
  strips.spread(edit words, gap + 1)
  for edit word in words { word = ~word }  // A bit now marks the last cell of such a stretch.
  strips.spread(edit words, gap + 1)
  for at in 0..closed.size { closed[at] = ~words[at + gap] }
}
