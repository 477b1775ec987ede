// Runs the windows, shortest first, along time and then frequency. Each pass leaves out all that
// the passes before it flagged, in either direction.
//
// The grid is cut into tiles of whole strips, which are searched apart. Each takes in a margin of
// its neighbors, as wide as all the windows together, so that what it gets wrong at its edges can't
// reach its own strips.

import parallel
import ../common/grid { Grid }
import ../common/spectrum { Band }
import ../common/strips { Range, Words, depth, most_items, width }
import ../settings { Settings }
import ../sieve/sieve { Sieve }
import ../survey/survey { Survey }
import ./joining
import ./margins
import ./relay { Relay, is_ladder }
import ./scoring { Scorer }
import ./tile { Marks, Tile, Window, full_scale, spare_protected }

// The marks of some of the grid's strips. Each layer has `stride` patches, and starts `skipped`
// early.
pub data Found { own: Range, skipped: Size, stride: Size, marks: List<Marks> }

// It has the marks of all its own strips, and of one more after them.
pub spec fn Found.has_layers(self, layers: Int) -> Bool {
  @skipped + @own.size() < @stride and @marks.size >= layers * @stride
}

// `protected` has a word for each strip of the whole grid.
pub spec fn Found.spares(self, protected: [u32]) -> Bool {
  @stride > 0 and @own.end <= protected.size and every at, patch in @marks {
    strip = @own.start - @skipped + at % @stride
    if @own.start <= strip < @own.end { patch.spare(protected[strip]) }
  }
}

// How many strips the first few tiles own.
pub spec fn strips_in(found: [Found], count: Int) -> Int {
  if 0 < count <= found.size { found[count - 1].own.end } else { 0 }
}

// Each tile starts where the one before it ends, and together they have every channel.
pub spec fn covers(found: [Found], channels: Int) -> Bool {
  strips_in(found, found.size) == channels.ceil_div(width) and every at in 0..found.size {
    found[at].own.start == strips_in(found, at) and found[at].own.end <= channels.ceil_div(width)
  }
}

// These change the speed, and never the answer. A tile is measured in strips, and a stretch in
// layers.
pub data Sizes { least_tile: Count = 16, greatest_tile: Count = 64, stretch: Count = 8 }
pub type Count = Int where 0 < it <= most_items

// Returns the windows of 2, 4, 8 cells and so on. Each doubling divides the threshold by `falloff`.
pub fn ladder(longest: Size, falloff: F64) -> List<Window> {
  proved require longest <= 131_072 and falloff > 1.0 and falloff.is_finite()
  claim is_ladder(result)

  var steps = List<Window>(), length = 2, threshold = F64(full_scale)
  while length <= longest {
    invariant is_ladder(steps) and length == 2 << steps.size
    invariant 0.0 <= threshold <= F64(full_scale)

    threshold /= falloff
    steps.push(Window { length, threshold: threshold.to_int(0, full_scale - 1) else never })

    length *= 2
  }

  steps
}

spec fn belong_together(grid: Grid, band: Band, surveyed: Survey, settings: Settings) -> Bool {
  band.is_valid()
    and band.channels == grid.channels
    and surveyed.is_valid()
    and surveyed.has_noise(band, settings)
    and surveyed.times == grid.times
    and surveyed.strips == grid.strips()
}

const no_cells: List<u32> = []

// `known_blips` is empty, or has a word for each strip of each time. An earlier test has caught
// those cells and made their readings missing, and they're marked as blips.
pub fn run(
  grid: Grid,
  band: Band,
  surveyed: Survey,
  settings: Settings,
  sizes: Sizes = Sizes {},
  known_blips: [u32] = no_cells,
) -> List<Found> {
  proved require belong_together(grid, band, surveyed, settings)
  proved require known_blips.is_empty() or known_blips.size == grid.times * grid.strips()
  claim every part in result { part.has_layers(grid.times.ceil_div(depth)) }
  claim covers(result, grid.channels)
  claim every part in result { part.spares(band.protected) }

  windows = ladder(min(settings.longest_window, max(grid.times, grid.channels)), settings.falloff)
  margin = margins.needed(windows, settings.join_channels, grid.channels)
  bounds = cut(grid.strips(), margin, sizes)
  blank = Found { own: Range { start: 0, end: 0 }, skipped: 0, stride: 0, marks: [] }
  var found = List.filled(bounds.size - 1, blank)
  parallel.each_index(found.size, at => {
    invariant every done in 0..at {
      part = found[done]
      part.own.start == bounds[done]
        and part.own.end == bounds[done + 1]
        and part.has_layers(grid.times.ceil_div(depth))
        and part.spares(band.protected)
    }

    own = Range { start: bounds[at], end: bounds[at + 1] }
    seen = own.widened(margin, grid.strips())
    found[at] =
      search_tile(grid, band, surveyed, settings, known_blips, windows, own, seen, sizes.stretch)
  })

  found
}

// Returns where the tiles start and end. With their margins, they're about equally wide.
fn cut(strips: Size, margin: Size, sizes: Sizes) -> List<Size> {
  proved require strips <= most_items and margin <= most_items
  claim every at in 0..result.size - 1 { result[at] < result[at + 1] <= strips }
  proved require strips > 0
  claim result.size > 1 and result[0] == 0 and result[result.size - 1] == strips

  most = max(strips / max(sizes.least_tile, 2 * margin), 1)
  count = min(strips.ceil_div(sizes.greatest_tile).round_up(4), most)
  if count == 1 { return [0, strips] }

  prove max(sizes.least_tile, 2 * margin) * count <= strips
  prove 2 * margin + count <= strips
  inner = Range { start: margin, end: strips - margin }
  var bounds: List<Size> = [0]
  for at in 1..count {
    invariant bounds.size == at
      and bounds[0] == 0
      and bounds[at - 1] <= inner.boundary(at - 1, count)

    bounds.push(inner.boundary(at, count))
  }

  bounds + [strips]
}

fn search_tile(
  grid: Grid,
  band: Band,
  surveyed: Survey,
  settings: Settings,
  known_blips: [u32],
  windows: [Window],
  own: Range,
  seen: Range,
  least_stretch: Count,
) -> Found {
  proved require belong_together(grid, band, surveyed, settings) and is_ladder(windows)
  proved require known_blips.is_empty() or known_blips.size == grid.times * grid.strips()
  proved require seen.start <= own.start < own.end <= seen.end <= grid.strips()
  proved require margins.is_wide_enough(seen, own, windows, settings.join_channels, grid.channels)
  claim result.own == own and result.has_layers(grid.times.ceil_div(depth))
  claim result.spares(band.protected)

  lags = windows.map(window => relay.lag(window, grid.times))
  prove every lag in lags { lag <= 8192 }
  prove 0 <= lags.sum() <= 8192 * lags.size
  stretch = max(least_stretch, lags.max() else 0)
  all = grid.times.ceil_div(depth)
  part = band.part(seen)
  var tile = Tile.new(grid.times, part.channels, part.protected, min(stretch + lags.sum(), all))
  var scorer = Scorer.new(surveyed, seen, surveyed.sigmas(band, settings, seen), settings.threshold)
  var sifted = Sieve.new(tile, windows, settings.threshold)
  var runners = Relay.new(windows, tile)
  var gaps = List<Words>()
  var start: Size = 0
  while start < all {
    invariant start == tile.scored
    invariant spare_protected(tile.marks, tile.protected)
    invariant tile.is_valid() and scorer.fits(surveyed)
    invariant sifted.fits(tile) and sifted.layers_seen == tile.scored
    invariant runners.has_seen(tile.scored, tile, sifted)

    ready = Range { start, end: min(start + stretch, all) }
    start = ready.end
    for layer in ready.start..ready.end {
      invariant tile.is_valid() and tile.scored == layer and scorer.fits(surveyed)
      invariant sifted.fits(tile) and sifted.layers_seen == layer

      scorer.run(grid, surveyed, layer, edit tile, edit sifted)
      if not known_blips.is_empty() {
        mark_blips(edit tile, layer, known_blips, grid.strips(), seen)
      }
    }

    finished = runners.run(edit tile, ready, edit sifted)
    for layer in finished.start..finished.end {
      joining.join_channels(edit tile, layer, settings.join_channels, edit gaps)
    }
  }

  finish(tile, own, seen, settings.join_times)
}

// Marks some of a layer's cells as blips. `cells` has `stride` words for each time, of which the
// tile has the `seen` ones.
simd fn mark_blips(edit tile: Tile, layer: Size, cells: [u32], stride: Size, seen: Range) {
  proved require tile.is_valid() and layer < tile.scored and tile.strips == seen.size()
  proved require cells.size == tile.times * stride and seen.end <= stride
  proved require spare_protected(tile.marks, tile.protected)
  claim tile.is_valid()
  claim spare_protected(tile.marks, tile.protected)

  count = min(depth, tile.times - layer * depth)
  edit marks = tile.marks.chunk(layer, tile.stride())[..tile.strips]
  for strip, edit patch in marks {
    var words: Words = [0; depth]
    for step in 0..count {
      words[step] = cells.chunk(layer * depth + step, stride)[seen.start + strip]
    }

    patch.set_blips(words)
  }
}

// Joins the tile's own strips along time.
fn finish(take tile: Tile, own: Range, seen: Range, longest_gap: Size) -> Found {
  proved require tile.is_valid() and tile.scored == tile.layers() and tile.strips == seen.size()
  proved require seen.start <= own.start and own.end <= seen.end
  proved require spare_protected(tile.marks, tile.protected)
  claim result.own == own and result.has_layers((old tile).layers())
  claim spare_protected(result.marks, (old tile).protected)
    and result.stride == (old tile).protected.size
  claim result.skipped == own.start - seen.start

  inner = own.within(seen)
  var scratch = List<u32>()
  for strip in inner.start..inner.end {
    joining.join_times(edit tile, strip, longest_gap, edit scratch)
  }

  Found { own, skipped: inner.start, stride: tile.stride(), marks: take tile.marks }
}
