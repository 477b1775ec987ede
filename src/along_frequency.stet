// Slides a window along frequency, wherever the sieve can't rule out a hit.

import masks
import ./sieve { Sieve, Suspect }
import ./strips { Range, Step, depth, lanes_from, most_items, width }
import ./tallies
import ./tile { Marks, Row, Scores, Tile, Window, counted, spare_lines }

// A bit for each window over its limit that starts in one strip at one time.
data Hit { strip: Size, step: Step, starts: u32 }

pub type Scratch { pub readonly suspects: List<Suspect>, hits: List<Hit> = [] }

pub fn Scratch.new(strips: Size) -> Scratch {
  proved require strips <= most_items

  Scratch { suspects: List.filled(strips + 1, Suspect { strip: 0, steps: 0 }) }
}

// One layer of a tile.
data Layer { scores: [Scores], marks: [Marks], lines: [u32], channels: Size }

spec fn Layer.is_valid(self) -> Bool {
  @marks.size == @channels.ceil_div(width) + 1
    and @scores.size == @marks.size
    and @lines.size == @marks.size
}

// Whether a window fits, if it starts at the first channel of this strip.
spec fn Layer.has_room(self, window: Window, strip: Int) -> Bool {
  strip * width + window.length <= @channels
}

// Flags the open cells of a stretch of layers that are in a window whose sum is over its limit.
pub simd fn run(
  edit tile: Tile,
  window: Window,
  stretch: Range,
  edit sifted: Sieve,
  edit scratch: Scratch,
) {
  proved require tile.is_valid() and sifted.fits(tile) and stretch.end <= tile.scored
  proved require window.length <= sieve.longest_short
    or sifted.totals.size >= tile.kept_patches(stretch.end)
  proved require scratch.suspects.size > tile.strips
  proved require spare_lines(tile.marks, tile.lines)
  claim tile.is_valid() and sifted.fits(tile) and scratch.suspects.size > tile.strips
  claim spare_lines(tile.marks, tile.lines)

  if window.length > tile.channels { return }
  for at in stretch.start..stretch.end {
    invariant spare_lines(tile.marks, tile.lines)

    count = sifted.suspects(tile, window, at, edit scratch.suspects)
    layer = Layer {
      scores: tile.scores_in(at),
      marks: tile.marks_in(at),
      lines: tile.lines,
      channels: tile.channels,
    }

    scratch.hits.clear()
    find_hits(layer, window, scratch.suspects[..count], edit scratch.hits)
    place = tile.place(at)
    proof strips.rows_repeat(at, tile.lines.size, tile.marks.size)
    edit marks = tile.marks.chunk(at, tile.stride())
    needs_tallies =
      tallies.shortest <= window.length <= tallies.longest and 2 * window.length <= tile.times
    prove every other, patch in marks { patch.spare(tile.lines[other]) }
    each_covered(scratch.hits, window.length, (strip, step, covered) => {
      invariant every other, patch in marks { patch.spare(tile.lines[other]) }

      found = marks[strip].add_frequency_runs(step, covered, tile.lines[strip])
      if needs_tallies {
        sifted.tallies[place + strip].add_flags(step, found, sifted.floor)
      }
    })

    if window.length < sieve.longest_short {
      for hit in scratch.hits { sifted.suspect_around(place, hit.strip, hit.step) }
    }
  }
}

simd fn find_hits(layer: Layer, window: Window, suspects: [Suspect], edit hits: List<Hit>) {
  proved require layer.is_valid() and hits.size == 0
  proved require every suspect in suspects { layer.has_room(window, suspect.strip) }
  claim every hit in hits { layer.has_room(window, hit.strip) }

  match window.length {
    2 => find_short(layer, window, 2, suspects, edit hits)
    4 => find_short(layer, window, 4, suspects, edit hits)
    8 => find_short(layer, window, 8, suspects, edit hits)
    16 => find_short(layer, window, 16, suspects, edit hits)
    else => {
      var carries = [Carry { strip: -1, sum: 0 }; depth]
      each_suspect(layer, window, suspects, edit hits, (strip, step) => {
        long_starts(layer, window, strip, step, edit carries[step])
      })
    }
  }
}

// The length is given apart from the window, so that it's a constant.
inline fn find_short(
  layer: Layer,
  window: Window,
  length: Int,
  suspects: [Suspect],
  edit hits: List<Hit>,
) {
  proved require layer.is_valid() and hits.size == 0
  proved require every suspect in suspects { layer.has_room(window, suspect.strip) }
  claim every hit in hits { layer.has_room(window, hit.strip) }

  each_suspect(layer, window, suspects, edit hits, (strip, step) => {
    short_starts(layer, window, length, strip, step)
  })
}

inline fn each_suspect(
  layer: Layer,
  window: Window,
  suspects: [Suspect],
  edit hits: List<Hit>,
  starts_in: fn(Size, Step) -> u32,
) {
  for suspect in suspects {
    strip = Int(suspect.strip)
    fitting = ~lanes_from(layer.channels - window.length + 1 - strip * width)
    var steps = u64(suspect.steps)
    while steps != 0 {
      step: Step = masks.first_set_bit(steps)
      steps = masks.clear_first_set_bit(steps)
      starts = starts_in(strip, step) & fitting
      if starts != 0 { hits.push(Hit { strip, step, starts }) }
    }
  }
}

// To these windows, a protected channel looks flagged. So it's neither summed nor marked.
inline fn values_at(layer: Layer, window: Window, strip: Size, step: Step) -> Row {
  proved require layer.is_valid() and strip < layer.marks.size

  marks = layer.marks[strip]
  flagged = marks.by_time[step] | layer.lines[strip]
  counted(layer.scores[strip][step], marks.by_frequency[step], flagged, i16(window.threshold))
}

// Four cells fit in 16 bits, since windows of two have flagged any pair at full scale.
inline fn short_starts(layer: Layer, window: Window, length: Int, strip: Size, step: Step) -> u32 {
  proved require layer.is_valid() and layer.has_room(window, strip)

  var own = values_at(layer, window, strip, step), next = values_at(layer, window, strip + 1, step)
  double(edit own, edit next, 1)
  if length > 2 { double(edit own, edit next, 2) }
  if length <= 4 {
    limit = i16(window.limit())
    return masks.bitmask_x32(k => own[k] > limit)
  }

  var sums = [i32(0); width]
  for quarter in 0..4 {
    if 4 * quarter >= length { continue }
    fours = shifted(own, next, 4 * quarter)
    for k in 0..width { sums[k] = sums[k] +% i32(fours[k]) }
  }

  limit = i32(window.limit())
  masks.bitmask_x32(k => sums[k] > limit)
}

// Adds the lane that's `distance` further on to each one. The last few of `next` come out wrong.
inline fn double(edit own: Row, edit next: Row, distance: Int) {
  (later, last) = (shifted(own, next, distance), shifted(next, next, distance))
  for k in 0..width { own[k] = own[k].saturating_add(later[k]) }
  for k in 0..width { next[k] = next[k].saturating_add(last[k]) }
}

inline fn shifted(own: Row, next: Row, distance: Int) -> Row {
  var lanes = [i16(0); width]
  for k in 0..width {
    lanes[k] = if k + distance < width {
      own[(k + distance) & 31]
    } else {
      next[(k + distance) & 31]
    }
  }

  lanes
}

// The sum of the window that starts at a strip's first channel.
data Carry { strip: Int, sum: i32 }

// Nothing wraps here, given the range of a score. The operators only leave out the guards.
inline fn long_starts(
  layer: Layer,
  window: Window,
  strip: Size,
  step: Step,
  edit carry: Carry,
) -> u32 {
  proved require layer.is_valid() and layer.has_room(window, strip)

  span = window.length / width
  if carry.strip != strip {
    var total = [i32(0); width]
    for other in strip..strip + span {
      values = values_at(layer, window, other, step)
      for k in 0..width { total[k] = total[k] +% i32(values[k]) }
    }

    carry.sum = 0
    for k in 0..width { carry.sum = carry.sum +% total[k] }
  }

  (leaving, entering) =
    (values_at(layer, window, strip, step), values_at(layer, window, strip + span, step))
  var changes = [i16(0); width], pairs = [i32(0); 16]
  for k in 0..width { changes[k] = entering[k] -% leaving[k] }
  for k in 0..16 { pairs[k] = i32(changes[2 * k]) + i32(changes[2 * k + 1]) }
  through = plus_earlier(plus_earlier(plus_earlier(plus_earlier(pairs, 1), 2), 4), 8)

  // The windows at even and odd lanes are worked out apart, by how far they're over the limit.
  start = carry.sum -% i32(window.limit())
  var evens = [i32(0); 16], odds = [i32(0); 16]
  for k in 0..16 { evens[k] = start +% (through[k] -% pairs[k]) }
  for k in 0..16 { odds[k] = evens[k] +% i32(changes[2 * k]) }
  carry = Carry { strip: strip + 1, sum: carry.sum +% through[15] }
  masks.bitmask_x32(k => (if k % 2 == 0 { evens[k / 2] } else { odds[k / 2] }) > 0)
}

inline fn plus_earlier(sums: [i32; 16], distance: Int) -> [i32; 16] {
  var more = [i32(0); 16]
  for k in 0..16 {
    more[k] = sums[k] +% if k >= distance { sums[(k - distance) & 15] } else { 0 }
  }

  more
}

// Visits the cells of the windows that hit, a word at a time.
inline fn each_covered(hits: [Hit], length: Size, visit: fn(Size, Step, u32)) {
  if length <= width {
    for hit in hits {
      var covered = u64(hit.starts)
      for round in 0..u64(length - 1).bit_width() { covered |= covered <<% (1 << round) }
      visit(hit.strip, hit.step, u32.wrap(covered))
      visit(hit.strip + 1, hit.step, u32(covered >> width))
    }
  } else {
    var whole_until = [0; depth]
    for hit in hits {
      last = hit.strip + length / width
      visit(hit.strip, hit.step, lanes_from(hit.starts.trailing_zeros()))
      for strip in max(hit.strip + 1, whole_until[hit.step])..last {
        visit(strip, hit.step, u32.max_value())
      }

      visit(last, hit.step, ~lanes_from(hit.starts.bit_width() - 1))
      whole_until[hit.step] = last
    }
  }
}
