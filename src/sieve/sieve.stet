// Rules out most windows without adding them up. It keeps a tile's peaks, totals and tallies, which
// only ever overestimate a window, so it changes no answer.

import ../common/strips { Range, depth, lanes_from, most_items, width }
import ../search/frequency_sums { Layer }
import ../search/tile { Scores, Tile, Window, full_scale, put }
import ./octets { OctetSums }
import ./peaks { Peaks }
import ./tallies { Floor, Tally, unit }
import ./totals { Sifting, Totals }

// A strip where a window that's over its limit may start, with a bit for each such time of a layer.
pub data Suspect { strip: Size, steps: u16 }

// Windows up to this long are sifted by their peaks, and longer ones by their totals.
pub const longest_short = 8

// The totals of a window that's any longer wouldn't fit in 16 bits, so it's tried everywhere.
const longest_long = tallies.longest

// A strip's peaks down its latest 8 times. Bit i of `peaked` says if a short window along time may
// end in the layer that's i before the latest.
data Column { peaks: [u16; width] = [0; width], peaked: u64 = 0 }

// `peaked` and `totals` have an item for each patch that the tile has scores for.
pub type Sieve {
  peaks: Peaks,
  pub readonly floor: Floor,
  pub tallies: List<Tally> = [],
  peaked: List<u16>,
  last_peaks: [OctetSums; 2] = [[0; width]; 2],
  columns: List<Column>,
  pub readonly layers_seen: Size = 0,
  pub readonly totals: List<Totals> = [],
  running: List<Totals> = [],
}

pub spec fn Sieve.fits(self, tile: Tile) -> Bool {
  @columns.size == tile.strips
    and @peaked.size == tile.kept_patches(tile.kept)
    and @tallies.size == @totals.size
}

// `threshold` is the one for a single cell, in standard deviations.
pub fn Sieve.new(tile: Tile, ladder: [Window], threshold: F32) -> Sieve {
  proved require tile.has_shape()
  claim result.fits(tile) and result.layers_seen == 0 and result.totals.size == 0

  Sieve {
    peaks: Peaks.of(ladder.filter(window => window.length <= longest_short)),
    floor: Floor((-0.5 * F32(full_scale) / threshold).to_int_clamped(-full_scale / 4, 0) / unit),
    columns: List.filled(tile.strips, Column {}),
    peaked: List.filled(tile.kept * tile.stride(), 0),
  }
}

// Notes where short windows may start, given each patch of a layer in turn.
pub inline fn Sieve.add_peaks(edit self, place: Size, strip: Size, rows: Scores) {
  proved require strip < @columns.size and place + strip < @peaked.size
  proved require strip > 0 or @layers_seen <= most_items

  if strip == 0 { @layers_seen += 1 }
  edit column = @columns[strip]
  found = @peaks.sift(rows, edit column.peaks, edit @last_peaks)
  column.peaked = (column.peaked <<% 1) | u64(found.is_along_time)
  @peaked[place + strip] = found.own_steps
  if strip > 0 { @peaked[place + strip - 1] |= found.steps_before }
}

// Returns the part of some layers that has every short window along time that may hit in a strip.
// The runs that those find lead to other hits only in the layers next to them.
pub inline fn Sieve.peaked_layers(self, strip: Size, layers: Range) -> Range {
  proved require strip < @columns.size and layers.end <= @layers_seen
  claim result.end <= layers.size()

  oldest = @layers_seen - layers.start  // This is the bit of the layer before the first.
  if oldest > 61 { return Range { start: 0, end: layers.size() } }

  // Now the top bit is that layer's, and the rest run up to the one after the last.
  bits = (@columns[strip].peaked <<% (63 - oldest)) & ~(u64.max_value() >> (layers.size() + 2))
  if bits == 0 { return Range { start: 0, end: 0 } }
  Range {
    start: max(bits.leading_zeros() - 2, 0),
    end: min(64 - bits.trailing_zeros(), layers.size()),
  }
}

// A run may reach into the next strip, and a window may reach into it from the one before.
pub inline fn Sieve.suspect_around(edit self, place: Size, strip: Size, step: Size) {
  proved require place + strip + 1 < @peaked.size and step < depth

  for other in max(strip - 1, 0)..=strip + 1 { @peaked[place + other] |= u16(1) << step }
}

// Takes the totals and the tallies of some layers.
pub simd fn Sieve.add_totals(edit self, tile: Tile, stretch: Range) {
  proved require tile.is_valid() and @fits(tile) and stretch.end <= tile.scored
  proved require @totals.size == tile.kept_patches(stretch.start)
  claim @fits(tile) and @totals.size == tile.kept_patches(stretch.end)

  floor = @floor
  @totals.reserve_exact(tile.kept * tile.stride() - @totals.size)
  @tallies.reserve_exact(tile.kept * tile.stride() - @tallies.size)
  for layer in stretch.start..stretch.end {
    invariant @totals.size == tile.kept_patches(layer) and @tallies.size == @totals.size

    (scores, place) = (tile.scores_in(layer), tile.place(layer))
    for strip, marks in tile.marks_in(layer) {
      invariant @totals.size == max(tile.kept_patches(layer), place + strip)
        and @tallies.size == @totals.size

      @totals.prefetch(place + strip + 4)
      @tallies.prefetch(place + strip + 4)
      (sums, tally) = totals.of_patch(scores[strip], marks, tile.protected[strip], floor)
      put(edit @totals, place + strip, sums)
      put(edit @tallies, place + strip, tally)
    }
  }
}

// Lists the suspects in a layer, and returns how many there are.
pub simd fn Sieve.suspects(
  edit self,
  tile: Tile,
  window: Window,
  layer: Size,
  edit found: [Suspect],
) -> Size {
  proved require tile.is_valid() and @fits(tile) and layer < tile.scored
  proved require window.length <= tile.channels and found.size >= tile.strips
  proved require window.length <= longest_short or @totals.size >= tile.kept_patches(layer + 1)
  claim result <= found.size
  claim every at in 0..result { found[at].strip * width + window.length <= tile.channels }

  count = (tile.channels - window.length) / width + 1
  real_steps = ~u16.wrap(lanes_from(tile.times - layer * depth))
  place = tile.place(layer)
  if window.length <= longest_short {
    peaked = @peaked[place..place + count]
    return list(count, edit found, strip => peaked[strip] & real_steps)
  }

  if window.length > longest_long { return list(count, edit found, _ => real_steps) }
  @running.grow_to(tile.stride() + 1, [[0; width]; 2])
  sifting = Sifting {
    layer: Layer.of(tile, layer),
    totals: @totals[place..][..tile.stride()],
    window,
    floor: @floor,
  }

  sifting.add_up(edit @running)
  var listed: Size = 0
  for strip in 0..count {
    add_suspect(edit found, edit listed, strip, sifting.steps_in(@running, strip) & real_steps)
  }

  listed
}

inline fn list(strip_count: Size, edit found: [Suspect], steps_of: fn(Size) -> u16) -> Size {
  proved require strip_count <= found.size
  claim result <= strip_count and every at in 0..result { found[at].strip < strip_count }

  var count: Size = 0
  for strip in 0..strip_count { add_suspect(edit found, edit count, strip, steps_of(strip)) }
  count
}

// A strip with no times is written too, and then written over, which saves a branch.
inline fn add_suspect(edit found: [Suspect], edit count: Size, strip: Size, steps: u16) {
  found[count] = Suspect { strip, steps }
  count += Int(steps != 0)
}
