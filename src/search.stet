// Runs the windows, shortest first, along time and then frequency. Each pass leaves out all that
// the passes before it flagged, in either direction.
//
// The grid is cut into tiles of whole strips, which are searched apart. Each takes in a margin of
// its neighbors, as wide as all the windows together, so that what it gets wrong at its edges can't
// reach its own strips. Within a tile, each pass follows the one before it down through the times,
// as closely as its window allows, so only a few hundred times of scores are ever kept.

import parallel
import ./along_frequency
import ./along_time { Pass }
import ./grid { Grid }
import ./joining
import ./scoring { Scorer }
import ./settings { Settings }
import ./sieve { Sieve }
import ./spectrum { Band }
import ./strips { Range, Words, depth, width }
import ./survey { Survey }
import ./tile { Length, Marks, Tile, Window, full_scale }

// The marks of some of the grid's strips. Each layer has `stride` patches, and starts `skipped`
// early.
pub data Found { own: Range, skipped: Size, stride: Size, marks: List<Marks> }

// How many strips the first few tiles own.
pub spec fn strips_in(found: [Found], count: Int) -> Int {
  if 0 < count <= found.size { found[count - 1].own.end } else { 0 }
}

// Each tile starts where the one before it ends, and together they have every channel.
pub spec fn covers(found: [Found], channels: Int) -> Bool {
  strips_in(found, found.size) == channels.ceil_div(width)
    and every at in 0..found.size { found[at].own.start == strips_in(found, at) }
}

// These change the speed, and never the answer. A tile is measured in strips, and a stretch in
// layers.
pub data Sizes { least_tile: Size = 16, greatest_tile: Size = 64, stretch: Size = 8 }

// Returns the windows of 2, 4, 8 cells and so on. Each doubling divides the threshold by `falloff`.
pub fn ladder(longest: Length, falloff: F64) -> List<Window> {
  var steps = List<Window>(), length = 2, threshold = F64(full_scale)
  while length <= longest {
    threshold /= falloff
    steps.push(Window { length, threshold: threshold.to_int() else panic("falloff is over 1") })
    length *= 2
  }

  steps
}

pub fn run(
  grid: Grid,
  band: Band,
  surveyed: Survey,
  settings: Settings,
  sizes: Sizes = Sizes {},
) -> List<Found> {
  claim covers(result, grid.channels)

  windows = ladder(settings.longest_window, settings.falloff)
    .into_filtered(window => window.length <= max(grid.times, grid.channels))
  reach = windows.sum(window => if window.length <= grid.channels { window.length - 1 } else { 0 })
  margin = (reach + min(settings.join_channels, grid.channels)).ceil_div(width)
  bounds = cut(grid.strips(), margin, sizes)
  parallel.filled_by(bounds.size - 1, at => {
    own = Range { start: bounds[at], end: bounds[at + 1] }
    seen = own.widened(margin, grid.strips())
    var tile = search_tile(grid, band, surveyed, settings, windows, seen, sizes.stretch)
    var scratch = List<u32>()
    skipped = own.start - seen.start
    for strip in 0..own.size() {
      joining.join_times(edit tile, skipped + strip, settings.join_times, edit scratch)
    }

    Found { own, skipped, stride: tile.stride(), marks: take tile.marks }
  })
}

// Returns where the tiles start and end. With their margins, they're about equally wide.
fn cut(strips: Size, margin: Size, sizes: Sizes) -> List<Int> {
  proved require strips > 0
  claim result.size > 1 and result[0] == 0 and result[result.size - 1] == strips

  most = max(strips / max(sizes.least_tile, 2 * margin), 1)
  count = min(strips.ceil_div(sizes.greatest_tile).round_up(4), most)
  List.filled_by(count + 1, at => {
    if at == 0 { return 0 }
    if at == count { strips } else { margin + at * (strips - 2 * margin) / count }
  })
}

// Does everything but join along time.
fn search_tile(
  grid: Grid,
  band: Band,
  surveyed: Survey,
  settings: Settings,
  windows: [Window],
  seen: Range,
  least_stretch: Size,
) -> Tile {
  lags = windows.map(window => if window.length <= grid.times { along_time.lag(window) } else { 0 })
  stretch = max(least_stretch, lags.max() else 0)
  all = grid.times.ceil_div(depth)
  part = band.part(seen)
  var tile = Tile.new(grid.times, part.channels, part.protected, min(stretch + lags.sum(), all))
  var scorer = Scorer.new(surveyed, seen, surveyed.sigmas(band, settings, seen), settings.threshold)
  var sifted = Sieve.new(tile, windows, settings.threshold)
  var passes = windows.map(Pass.new), done = List<Size>.filled(windows.size, 0)
  var down = along_time.Scratch.new(), across = along_frequency.Scratch.new(tile.strips)
  var gaps = List<Words>()
  for start in 0..all by stretch {
    var ready = Range { start, end: min(start + stretch, all) }
    for layer in ready.start..ready.end {
      scorer.run(grid, surveyed, layer, edit tile, edit sifted)
    }

    for at, window in windows {
      if window.length == 2 * sieve.longest_short { sifted.add_totals(tile, ready) }
      end = if ready.end == all { all } else { max(ready.end - lags[at], 0) }
      ready = Range { start: done[at], end }
      done[at] = end
      if ready.size() == 0 { break }
      passes[at].run(edit tile, ready, edit sifted, edit down)
      along_frequency.run(edit tile, window, ready, edit sifted, edit across)
    }

    for layer in ready.start..ready.end {
      joining.join_channels(edit tile, layer, settings.join_channels, edit gaps)
    }
  }

  tile
}
