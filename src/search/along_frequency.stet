// Slides a window along frequency, wherever the sieve can't rule out a hit.

import masks
import ../common/strips { Range, Step, depth, lanes_from, most_items, width }
import ../sieve/sieve { Sieve, Suspect }
import ../sieve/tallies
import ./frequency_sums { Carry, Layer, long_starts, short_starts }
import ./tile { Tile, Window, spare_protected }

// A bit for each window over its limit that starts in one strip at one time.
data Hit { strip: Size, step: Step, starts: u32 }

pub type Scratch { pub readonly suspects: List<Suspect>, hits: List<Hit> = [] }

pub fn Scratch.new(strips: Size) -> Scratch {
  proved require strips <= most_items

  Scratch { suspects: List.filled(strips + 1, Suspect { strip: 0, steps: 0 }) }
}

// Flags the open cells of a stretch of layers that are in a window whose sum is over its limit.
pub simd fn run(
  edit tile: Tile,
  window: Window,
  stretch: Range,
  edit sifted: Sieve,
  edit scratch: Scratch,
) {
  proved require tile.is_valid() and sifted.fits(tile) and stretch.end <= tile.scored
  proved require window.length <= sieve.longest_short
    or sifted.totals.size >= tile.kept_patches(stretch.end)
  proved require scratch.suspects.size > tile.strips
  proved require spare_protected(tile.marks, tile.protected)
  proved require window.length > 1
  claim tile.is_valid() and sifted.fits(tile) and scratch.suspects.size > tile.strips
  claim spare_protected(tile.marks, tile.protected)

  if window.length > tile.channels { return }
  for at in stretch.start..stretch.end {
    count = sifted.suspects(tile, window, at, edit scratch.suspects)
    scratch.hits.clear()
    find_hits(Layer.of(tile, at), window, scratch.suspects[..count], edit scratch.hits)
    place = tile.place(at)
    edit marks = tile.marks.chunk(at, tile.stride())
    needs_tallies =
      tallies.shortest <= window.length <= tallies.longest and 2 * window.length <= tile.times
    each_covered(scratch.hits, window.length, (strip, step, covered) => {
      invariant every other, patch in marks { patch.spare(tile.protected[other]) }

      found = marks[strip].add_frequency_runs(step, covered, tile.protected[strip])
      if needs_tallies {
        sifted.tallies[place + strip].add_flags(step, found, sifted.floor)
      }
    })

    if window.length < sieve.longest_short {
      for hit in scratch.hits { sifted.suspect_around(place, hit.strip, hit.step) }
    }
  }
}

simd fn find_hits(layer: Layer, window: Window, suspects: [Suspect], edit hits: List<Hit>) {
  proved require layer.is_valid() and hits.size == 0
  proved require every suspect in suspects { layer.has_room(window, suspect.strip) }
  proved require window.length > 1
  claim every hit in hits { layer.has_room(window, hit.strip) }

  match window.length {
    2 => find_short(layer, window, 2, suspects, edit hits)
    4 => find_short(layer, window, 4, suspects, edit hits)
    8 => find_short(layer, window, 8, suspects, edit hits)
    16 => find_short(layer, window, 16, suspects, edit hits)
    else => {
      var carries = [Carry { strip: -1, sum: 0 }; depth]
      each_suspect(layer, window, suspects, edit hits, (strip, step) => {
        invariant every other in 0..depth {
          carries[other].is_for(layer.line(window, other), window)
        }

        long_starts(layer, window, strip, step, edit carries[step])
      })
    }
  }
}

// The length is given apart from the window, so that it's a constant.
inline fn find_short(
  layer: Layer,
  window: Window,
  length: Int,
  suspects: [Suspect],
  edit hits: List<Hit>,
) {
  proved require layer.is_valid() and hits.size == 0
  proved require every suspect in suspects { layer.has_room(window, suspect.strip) }
  proved require length == window.length and length is 2 | 4 | 8 | 16
  claim every hit in hits { layer.has_room(window, hit.strip) }

  each_suspect(layer, window, suspects, edit hits, (strip, step) => {
    short_starts(layer, window, length, strip, step)
  })
}

inline fn each_suspect(
  layer: Layer,
  window: Window,
  suspects: [Suspect],
  edit hits: List<Hit>,
  starts_in: fn(Size, Step) -> u32,
) {
  for suspect in suspects {
    strip = Int(suspect.strip)
    fitting = ~lanes_from(layer.channels - window.length + 1 - strip * width)
    var steps = u64(suspect.steps)
    while steps != 0 {
      step: Step = masks.first_set_bit(steps)
      steps = masks.clear_first_set_bit(steps)
      starts = starts_in(strip, step) & fitting
      if starts != 0 { hits.push(Hit { strip, step, starts }) }
    }
  }
}

// Visits the cells of the windows that hit, a word at a time.
inline fn each_covered(hits: [Hit], length: Size, visit: fn(Size, Step, u32)) {
  if length <= width {
    for hit in hits {
      var covered = u64(hit.starts)
      for round in 0..u64(length - 1).bit_width() { covered |= covered <<% (1 << round) }
      visit(hit.strip, hit.step, u32.wrap(covered))
      visit(hit.strip + 1, hit.step, u32(covered >> width))
    }
  } else {
    var whole_until = [0; depth]
    for hit in hits {
      last = hit.strip + length / width
      visit(hit.strip, hit.step, lanes_from(hit.starts.trailing_zeros()))
      for strip in max(hit.strip + 1, whole_until[hit.step])..last {
        visit(strip, hit.step, u32.max_value())
      }

      visit(last, hit.step, ~lanes_from(hit.starts.bit_width() - 1))
      whole_until[hit.step] = last
    }
  }
}
