// Runs the windows, shortest first, along time and then frequency. Each pass leaves out all that
// the passes before it flagged, in either direction.
//
// The grid is cut into tiles of whole strips, which are searched apart. Each takes in a margin of
// its neighbors, as wide as all the windows together, so that what it gets wrong at its edges can't
// reach its own strips. Within a tile, each pass follows the one before it down through the times,
// as closely as its window allows, so only a few hundred times of scores are ever kept.

import parallel
import ./along_frequency
import ./along_time { Pass }
import ./grid { Grid }
import ./joining
import ./scoring { Scorer }
import ./settings { Settings }
import ./sieve { Sieve }
import ./spectrum { Band }
import ./strips { Range, Words, has_lane, width }
import ./survey { Survey }
import ./tile { Length, Marks, Tile, Window, full_scale }

// The marks of some of the grid's strips, which start `skipped` strips into them.
pub data Found { own: Range, skipped: Size, marks: Marks }

// These change the speed, and never the answer. A stretch is a multiple of 16 times.
pub data Sizes { least_tile: Size = 16, greatest_tile: Size = 128, stretch: Size = 128 }

// Returns the windows of 2, 4, 8 cells and so on. Each doubling divides the threshold by `falloff`.
pub fn ladder(longest: Length, falloff: F64) -> List<Window> {
  var steps = List<Window>(), length = 2, threshold = F64(full_scale)
  while length <= longest {
    threshold /= falloff
    steps.push(Window { length, threshold: threshold.to_int() else panic("falloff is over 1") })
    length *= 2
  }

  steps
}

// Also counts each channel's flagged cells.
pub fn run(
  grid: Grid,
  band: Band,
  surveyed: Survey,
  settings: Settings,
  edit lost: [Int],
  sizes: Sizes = Sizes {},
) -> List<Found> {
  windows = ladder(settings.longest_window, settings.falloff)
    .into_filtered(window => window.length <= max(grid.times, grid.channels))
  reach = windows.sum(window => if window.length <= grid.channels { window.length - 1 } else { 0 })
  margin = (reach + min(settings.join_channels, grid.channels)).ceil_div(width)
  bounds = cut(grid.strips(), margin, sizes)
  channel_bounds = bounds.map(strip => min(strip * width, grid.channels))
  parallel.map_parts(edit lost, channel_bounds, (at, edit own_lost) => {
    own = Range { start: bounds[at], end: bounds[at + 1] }
    seen = own.widened(margin, grid.strips())
    var marks = search_tile(grid, band, surveyed, settings, windows, seen, sizes.stretch)
    var scratch = List<u32>()
    for strip in 0..own.size() {
      inner = own.start - seen.start + strip
      joining.join_times(edit marks, grid.times, inner, settings.join_times, edit scratch)
      count_lost(marks, grid.times, inner, edit own_lost.chunk_up_to(strip, width))
    }

    Found { own, skipped: own.start - seen.start, marks }
  })
}

// Returns where the tiles start and end. With their margins, they're about equally wide.
fn cut(strips: Size, margin: Size, sizes: Sizes) -> List<Int> {
  most = max(strips / max(sizes.least_tile, 2 * margin), 1)
  count = min(strips.ceil_div(sizes.greatest_tile).round_up(4), most)
  List.filled_by(count + 1, at => {
    if at == 0 { return 0 }
    if at == count { strips } else { margin + at * (strips - 2 * margin) / count }
  })
}

// Does everything but join along time.
fn search_tile(
  grid: Grid,
  band: Band,
  surveyed: Survey,
  settings: Settings,
  windows: [Window],
  seen: Range,
  least_stretch: Size,
) -> Marks {
  lags = windows.map(window => if window.length <= grid.times { along_time.lag(window) } else { 0 })
  stretch = max(least_stretch, lags.max() else 0)
  all = grid.times.round_up(16)
  part = band.part(seen)
  var tile = Tile.new(grid.times, part.channels, part.protected, min(stretch + lags.sum(), all))
  var scorer =
    Scorer.new(surveyed, seen.start, surveyed.sigmas(band, settings, seen), settings.threshold)
  var sifted = Sieve.new(tile, windows, settings.threshold)
  var passes = windows.map(Pass.new), done = List<Size>.filled(windows.size, 0)
  var down = along_time.Scratch.new(tile.kept), across = along_frequency.Scratch.new(tile.strips)
  var gaps = List<Words>()
  for start in 0..all by stretch {
    var ready = Range { start, end: min(start + stretch, all) }
    scorer.run(grid, surveyed, ready, edit tile, edit sifted)
    for at, window in windows {
      if window.length == 2 * sieve.longest_short { sifted.add_totals(tile, ready) }
      end = if ready.end == all { all } else { max(ready.end - lags[at], 0) }
      ready = Range { start: done[at], end }
      done[at] = end
      if ready.size() == 0 { break }
      passes[at].run(edit tile, ready, edit down)
      along_frequency.run(edit tile, window, ready, edit sifted, edit across)
    }

    for time in ready.start..ready.end by 16 {
      joining.join_channels(edit tile, time, settings.join_channels, edit gaps)
    }
  }

  take tile.marks
}

simd fn count_lost(marks: Marks, times: Size, strip: Size, edit lost: [Int]) {
  first = strip * marks.pitch
  var totals = [0; width]
  for start in first..first + times by 32_768 {
    end = min(start + 32_768, first + times)
    (by_time, by_frequency) = (marks.by_time[start..end], marks.by_frequency[start..end])
    other = marks.other[start..end]
    var counts = [u16(0); width]
    for at in 0..end - start {
      word = by_time[at] | by_frequency[at] | other[at]
      for k in 0..width {
        counts[k] = if has_lane(word, k) { counts[k] +% 1 } else { counts[k] }
      }
    }

    for k in 0..width { totals[k] = totals[k] +% Int(counts[k]) }
  }

  lost.copy_from(totals[..lost.size])
}
