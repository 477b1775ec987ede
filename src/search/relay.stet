// Takes all the windows down through a tile's times. Each follows the one before it as closely as
// its length allows, so only a few hundred times of scores are ever kept.

import ../common/strips { Range, most_items }
import ../sieve/sieve { Sieve }
import ./along_frequency
import ./along_time { Pass }
import ./tile { Tile, Window, spare_protected }

pub spec fn is_ladder(windows: [Window]) -> Bool {
  windows.size <= 17 and every at, window in windows { window.length == 2 << at }
}

// One length of window, which has `done` some layers, and stays `lag` behind the one before it.
data Runner { pass: Pass, lag: Size, done: Size = 0 }

pub type Relay { runners: List<Runner>, down: along_time.Scratch, across: along_frequency.Scratch }

// Returns how many layers a window has to stay behind.
pub fn lag(window: Window, times: Size) -> Size {
  claim result <= 8192

  if window.length <= times { along_time.lag(window) } else { 0 }
}

// The sieve's totals are taken just before this runner, which is the first to need them.
const first_long = 3

spec fn Runner.follows(self, ahead: Int, tile: Tile) -> Bool {
  @done <= ahead <= tile.scored
    and @done == if ahead == tile.layers() { ahead } else { max(ahead - @lag, 0) }
}

spec fn Relay.fits(self, times: Size, strips: Size) -> Bool {
  @across.suspects.size > strips and every at, runner in @runners {
    length = runner.pass.window.length
    length > 1
      and (length <= sieve.longest_short) == (at < first_long)
      and runner.pass.fits(strips)
      and runner.lag == lag(runner.pass.window, times)
  }
}

// Every runner has gone as far as it can, except that runner `next` has yet to hear of the `ready`
// layers.
spec fn Relay.is_at(self, next: Int, ready: Range, tile: Tile, sifted: Sieve) -> Bool {
  0 <= next <= @runners.size
    and (next == 0 or ready.end == @runners[next - 1].done)
    and (next == @runners.size or @runners[next].follows(ready.start, tile))
    and (next == 0 or @runners[0].follows(tile.scored, tile))
    and (every at in 1..@runners.size {
      at == next or @runners[at].follows(@runners[at - 1].done, tile)
    })
    and (@runners.size <= first_long
      or sifted.totals.size == tile.kept_patches(
        if next == first_long { ready.start } else { @runners[first_long - 1].done }
      ))
}

pub spec fn Relay.has_seen(self, layers: Size, tile: Tile, sifted: Sieve) -> Bool {
  @fits(tile.times, tile.strips) and @is_at(0, Range { start: layers, end: layers }, tile, sifted)
}

pub fn Relay.new(windows: [Window], tile: Tile) -> Relay {
  proved require is_ladder(windows) and tile.strips <= most_items
  claim result.fits(tile.times, tile.strips) and every runner in result.runners { runner.done == 0 }

  Relay {
    runners: windows.map(window => Runner { pass: Pass.new(window), lag: lag(window, tile.times) }),
    down: along_time.Scratch.new(),
    across: along_frequency.Scratch.new(tile.strips),
  }
}

// Moves each window on, now that more layers are scored. Returns the layers that this finished.
pub fn Relay.run(edit self, edit tile: Tile, scored: Range, edit sifted: Sieve) -> Range {
  proved require tile.is_valid() and sifted.fits(tile) and sifted.layers_seen == tile.scored
  proved require scored.end == tile.scored and @has_seen(scored.start, tile, sifted)
  proved require spare_protected(tile.marks, tile.protected)
  claim tile.is_valid() and sifted.fits(tile) and @has_seen(tile.scored, tile, sifted)
  claim result.end <= tile.scored
  claim spare_protected(tile.marks, tile.protected)

  var ready = scored
  for at in 0..@runners.size {
    invariant tile.is_valid() and sifted.fits(tile) and @fits(tile.times, tile.strips)
    invariant ready.end <= tile.scored and (at > 0 or ready.end == tile.scored)
    invariant @is_at(at, ready, tile, sifted)

    if at == first_long { sifted.add_totals(tile, ready) }
    prove every later in first_long..at { @runners[later].done <= @runners[first_long - 1].done }
    edit runner = @runners[at]
    spec ahead = ready.end
    end = if ready.end == tile.layers() { ready.end } else { max(ready.end - runner.lag, 0) }
    ready = Range { start: runner.done, end }
    if ready.size() == 0 { break }
    runner.run(edit tile, ready, proof_only(ahead), edit sifted, edit @down, edit @across)
  }

  ready
}

fn Runner.run(
  edit self,
  edit tile: Tile,
  stretch: Range,
  ahead: ProofOnly<Int>,
  edit sifted: Sieve,
  edit down: along_time.Scratch,
  edit across: along_frequency.Scratch,
) {
  proved require tile.is_valid() and sifted.fits(tile) and sifted.layers_seen == tile.scored
  proved require @pass.window.length > 1
    and @pass.fits(tile.strips)
    and across.suspects.size > tile.strips
  proved require stretch.start < stretch.end <= ahead <= tile.scored
  proved require min(stretch.end + lag(@pass.window, tile.times), tile.layers()) <= ahead
  proved require @pass.window.length <= sieve.longest_short
    or sifted.totals.size >= tile.kept_patches(ahead)
  proved require spare_protected(tile.marks, tile.protected)
  claim tile.is_valid()
    and sifted.fits(tile)
    and @pass.fits(tile.strips)
    and across.suspects.size > tile.strips
  claim @done == stretch.end and @lag == old @lag and @pass.window == old @pass.window
  claim spare_protected(tile.marks, tile.protected)

  @pass.run(edit tile, stretch, edit sifted, edit down)
  along_frequency.run(edit tile, @pass.window, stretch, edit sifted, edit across)
  @done = stretch.end
}
