// Finds the background and the noise, a stripe of channels at a time.
//
// The noise is measured two blocks behind the background, while the readings are still in the
// cache. A stripe samples a margin of its neighbors' channels too, so that it never waits for them.

import parallel
import ./background { Block, Piece, Sample }
import ./grid { Grid }
import ./median { Lanes }
import ./settings { Settings }
import ./spectrum { Band }
import ./strips { Range, width }
import ./noise

// `levels` has a list of strips for each block. There are no distances if the noise was given.
data Stripe { levels: List<List<Lanes>>, distances: List<Lanes> }

pub type Survey { pub readonly blocks: List<Block>, stripe_size: Size, stripes: List<Stripe> }

// Three blocks of this many strips fit in a core's own cache.
pub const usual_stripe = 32

pub fn Survey.of(
  grid: Grid,
  band: Band,
  settings: Settings,
  least_stripe: Size = usual_stripe,
) -> Survey {
  blocks = background.blocks_of(grid.times, settings.block_times)
  margin = (2 * min(band.reach, grid.channels)).ceil_div(width)
  stripe_size = least_stripe * max(margin.ceil_div(4), 1)
  count = grid.strips().ceil_div(stripe_size)

  // If there are too few stripes to keep the cores busy, each shares out its blocks.
  batch = if count < 4 { 32 } else { 1 }
  stripes = parallel.filled_by(count, at => {
    own = Range { start: at * stripe_size, end: min((at + 1) * stripe_size, grid.strips()) }
    survey_stripe(grid, blocks, band, own, margin, batch, settings.noise is none)
  })

  Survey { blocks, stripe_size, stripes }
}

fn survey_stripe(
  grid: Grid,
  blocks: [Block],
  band: Band,
  own: Range,
  margin: Size,
  batch: Size,
  needs_noise: Bool,
) -> Stripe {
  seen = own.widened(margin, grid.strips())
  inner = own.within(seen)
  seen_band = band.part(seen)
  var samples = List<Sample>(), levels = List<List<Lanes>>(), distances = List<List<Lanes>>()
  var finished: Size = 0
  for start in 0..blocks.size by batch {
    end = min(start + batch, blocks.size)
    samples.append(parallel.map(blocks[start..end], block => background.sample(grid, block, seen)))

    // Each step needs the one before it to have done the next block too.
    lag = if end == blocks.size { 0 } else { 1 }
    smoothed = levels.size
    levels.append(parallel.filled_by(end - lag - smoothed, step => {
      at = smoothed + step
      (previous, next) = (samples[max(at - 1, 0)], samples[min(at + 1, blocks.size - 1)])
      spectrum.smooth(background.centered(previous, samples[at], next), seen_band, inner)
    }))

    ready = max(levels.size - lag, 0)
    if needs_noise {
      distances.append(parallel.filled_by(ready - finished, step => {
        at = finished + step
        unusable = samples[at].unusable[inner.start * blocks[at].size()..]
        noise.median_distances(grid, blocks, levels, at, own, unusable)
      }))
    }

    for edit used in samples[finished..ready] {
      used = Sample { block: used.block, medians: [], offsets: [], unusable: [] }
    }

    finished = ready
  }

  Stripe { levels, distances: if needs_noise { noise.over_blocks(distances) } else { [] } }
}

pub inline fn Survey.piece(self, block: Size, strip: Size) -> Piece {
  background.piece(@blocks, @stripes[strip / @stripe_size].levels, block, strip % @stripe_size)
}

// Returns the standard deviations of the wanted strips' noise.
pub fn Survey.sigmas(self, band: Band, settings: Settings, wanted: Range) -> List<Lanes> {
  if settings.noise is some(given) {
    return spectrum.in_strips(given[wanted.start * width..min(wanted.end * width, given.size)])
  }

  seen = wanted.widened(band.reach.ceil_div(width), band.protected.size)
  distances = List.filled_by(seen.size(), at => {
    strip = seen.start + at
    @stripes[strip / @stripe_size].distances[strip % @stripe_size]
  })

  noise.pooled(distances, band.part(seen), wanted.within(seen))
}
