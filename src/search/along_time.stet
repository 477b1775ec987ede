// Slides a window along time, in 32 channels at once.

import masks
import ../common/strips { Range, Words, depth, either, has_lane, lanes_from, width }
import ../sieve/sieve { Sieve }
import ../sieve/tallies
import ./tile { Sums, Tile, Window, spare_protected }
import ./time_sums { Patches, by_doubling, by_running_sum }

// One length of window, which is moved on through a tile a stretch of layers at a time. It holds
// back the hits on layers past the stretch, since the next stretch's windows have to see those
// unflagged.
pub type Pass { pub readonly window: Window, held: List<Words> = [], is_held: List<Bool> = [] }

pub fn Pass.new(window: Window) -> Pass { Pass { window } }

pub spec fn Pass.fits(self, strips: Int) -> Bool {
  (@held.size == 0 and @is_held.size == 0)
    or (@held.size == strips * lag(@window) and @is_held.size == strips)
}

// Returns how many layers past a stretch its windows reach.
pub fn lag(window: Window) -> Size { (window.length - 1).ceil_div(depth) }

// How many layers have to be ready before a stretch can be run.
spec fn Pass.reach(self, tile: Tile, stretch: Range) -> Int {
  if @window.length > tile.times { 0 } else { min(stretch.end + lag(@window), tile.layers()) }
}

pub type Scratch {
  hits: List<Words> = [],
  values: List<[Sums; depth]> = [],
  running: List<[[u16; width]; 2]> = [],
}

pub fn Scratch.new() -> Scratch { Scratch {} }

// Flags the open cells of a stretch of layers that are in a window whose sum is over its limit.
pub simd fn Pass.run(
  edit self,
  edit tile: Tile,
  stretch: Range,
  edit sifted: Sieve,
  edit scratch: Scratch,
) {
  proved require tile.is_valid()
    and stretch.start < stretch.end <= tile.scored
    and @reach(tile, stretch) <= tile.scored
  proved require sifted.fits(tile) and sifted.layers_seen == tile.scored
  proved require @window.length < tallies.shortest
    or sifted.totals.size >= tile.kept_patches(@reach(tile, stretch))
  proved require @window.length > 1 and @fits(tile.strips)
  proved require spare_protected(tile.marks, tile.protected)
  claim tile.is_valid() and sifted.fits(tile) and @fits(tile.strips)
  claim spare_protected(tile.marks, tile.protected)

  (length, extra) = (@window.length, lag(@window))
  if length > tile.times { return }
  is_last = stretch.end == tile.layers()
  if not is_last and @held.is_empty() {
    @held = List.filled(tile.strips * extra, [0; depth])
    @is_held = List.filled(tile.strips, false)
  }

  count = min(stretch.end * depth + length - 1, tile.times) - stretch.start * depth
  layers = count.ceil_div(depth)
  places = List.filled_by(layers, at => tile.place(stretch.start + at))
  scratch.hits.grow_to(layers, [0; depth])
  scratch.values.grow_to(length / depth, [[0; width]; depth])
  has_tallies = tallies.shortest <= length <= tallies.longest
  needs_tallies = has_tallies and 2 * length <= tile.times
  if has_tallies {
    scratch.running = List.filled(layers + extra + 1, [[0; width]; 2])
  }

  stride = tile.stride()
  for strip in 0..tile.strips {
    invariant spare_protected(tile.marks, tile.protected)

    first = stretch.start * stride + strip
    var suspect = Range { start: 0, end: layers }
    if length <= sieve.longest_short {
      suspect =
        sifted.peaked_layers(strip, Range { start: stretch.start, end: stretch.start + layers })
    } else if has_tallies
        and not tallies.may_hit(
          sifted.tallies[strip..],
          Patches {
            scores: tile.scores[strip..],
            places,
            marks: tile.marks[first..],
            stride,
            count,
          },
          @window,
          sifted.floor,
          edit scratch.running,
        ) {
      suspect = Range { start: 0, end: 0 }
    }

    suspect_count = min(suspect.end * depth, count) - suspect.start * depth
    is_hit = suspect_count >= length
      and find_hits(
        Patches {
          scores: tile.scores[strip..],
          places: places[suspect.start..],
          marks: tile.marks[first + suspect.start * stride..],
          stride,
          count: suspect_count,
        },
        @window,
        edit scratch.values,
        edit scratch.hits[suspect.start..suspect.end],
      )

    was_held = not @is_held.is_empty() and @is_held[strip]
    if not (is_hit or was_held) { continue }

    var any_held = [u32(0); depth]
    for at in 0..stretch.size() + if is_last { 0 } else { extra } {
      var covered = [u32(0); depth]
      if is_hit and suspect.start <= at < suspect.end { covered = scratch.hits[at] }
      if was_held and at < extra { covered = either(covered, @held[strip * extra + at]) }
      if at < stretch.size() {
        edit patch = tile.marks[first + at * stride]
        found = patch.add_time_runs(covered)
        if needs_tallies and has_any(found) {
          place = places[at] + strip
          sifted.tallies[place].redo(tile.scores[place], patch, sifted.floor)
        }
      } else {
        @held[strip * extra + at - stretch.size()] = covered
        any_held = either(any_held, covered)
      }
    }

    if not is_last { @is_held[strip] = has_any(any_held) }
  }
}

inline fn has_any(words: Words) -> Bool { masks.bitmask_x16(k => words[k] != 0) != 0 }

// Sets the bits of the cells that are in a window that's over its limit, and returns whether there
// are any.
inline fn find_hits(
  patches: Patches,
  window: Window,
  edit values: [[Sums; depth]],
  edit hits: [Words],
) -> Bool {
  proved require patches.has_layers(hits.size)
    and 1 < window.length <= patches.count <= hits.size * depth
  proved require values.size >= window.length / depth

  match window.length {
    2 => by_doubling(patches, window, 2, edit hits)
    4 => by_doubling(patches, window, 4, edit hits)
    8 => by_doubling(patches, window, 8, edit hits)
    else => by_running_sum(patches, window, edit values, edit hits)
  }

  // So far a bit is where a window ends, and some of those windows don't fit.
  var any_end = [u32(0); depth]
  for at, edit ends in hits {
    fitting = lanes_from(window.length - 1 - at * depth) & ~lanes_from(patches.count - at * depth)
    var kept = ends
    for k in 0..depth {
      kept[k] = if has_lane(fitting, k) { kept[k] } else { 0 }
    }

    ends = kept
    any_end = either(any_end, kept)
  }

  if not has_any(any_end) { return false }
  spread_back(edit hits, window.length)
  true
}

// Stretches each bit back to cover `length` times, doubling its reach in each round.
inline fn spread_back(edit patches: [Words], length: Size) {
  var after = [[u32(0); depth]; 4]
  for layer in reverse 0..patches.size {
    var covered = patches[layer]
    for round in 0..4 {
      (later, reach) = (after[round], 1 << round)
      after[round] = covered
      if reach < length { covered = with_later(covered, later, reach) }
    }

    patches[layer] = covered
  }

  for round in 0..u64((length - 1) / depth).bit_width() {
    reach = 1 << round
    for layer in 0..patches.size - reach {
      patches[layer] = either(patches[layer], patches[layer + reach])
    }
  }
}

inline fn with_later(own: Words, later: Words, reach: Int) -> Words {
  var moved = [u32(0); depth]
  for k in 0..depth {
    moved[k] = if k + reach < depth { own[(k + reach) & 15] } else { later[(k + reach) & 15] }
  }

  either(own, moved)
}
