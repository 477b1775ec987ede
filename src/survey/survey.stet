// Finds the background and the noise, a stripe of channels at a time.
//
// The noise is measured two blocks behind the background, while the readings are still in the
// cache. A stripe samples a margin of its neighbors' channels too, so that it never waits for them.
//
// The parallel loops here and in search.stet use `each_index`. With `map` or `filled_by`, the
// proofs pass in this package but fail in a program that imports it, which slow/caller.sh would
// show.

import parallel
import ../common/grid { Grid }
import ../common/lanes { Lanes }
import ../common/spectrum { Band }
import ../common/strips { Range, Words, depth, most_items, width }
import ../settings { Settings }
import ./background { Block, Piece }
import ./drift { Drift }
import ./lone { Estimates }
import ./noise { Distances }
import ./sample { Sample }

// `levels` has an item for each block. `unusable` goes a layer at a time. There are no
// distances if the noise was given.
data Stripe { levels: List<Estimates>, unusable: List<Words>, distances: Estimates }

spec fn Stripe.has(self, strips: Int, blocks: Int, layers: Int) -> Bool {
  @levels.size == blocks
    and @unusable.size == layers * strips
    and every of_block in @levels { of_block.has_strips(strips) }
}

pub type Survey {
  pub readonly times: Size,
  pub readonly strips: Size,
  pub readonly blocks: List<Block>,
  stripe_size: Size,
  stripes: List<Stripe>,
  drift: Drift,  // With this before `stripe_size`, `stet prove` doesn't finish.
}

spec fn Survey.strips_in(self, stripe: Int) -> Int {
  min(@stripe_size, @strips - stripe * @stripe_size)
}

// It has the background of every cell of its grid.
pub spec fn Survey.is_valid(self) -> Bool {
  background.are_blocks_of(@blocks, @times)
    and @stripe_size > 0
    and @strips <= @stripes.size * @stripe_size
    and every at, stripe in @stripes {
      stripe.has(@strips_in(at), @blocks.size, @times.ceil_div(depth))
    }
}

pub spec fn Survey.has_noise(self, band: Band, settings: Settings) -> Bool {
  if settings.noise is some(given) { return given.size == band.channels }
  every at, stripe in @stripes { stripe.distances.has_strips(@strips_in(at)) }
}

// Three blocks of this many strips fit in a core's own cache.
pub const usual_stripe = 32
pub type StripeSize = Int where 0 < it <= usual_stripe

pub fn Survey.of(
  grid: Grid,
  band: Band,
  settings: Settings,
  least_stripe: StripeSize = usual_stripe,
) -> Survey {
  proved require band.is_valid() and band.channels == grid.channels

  proved require if settings.noise is some(given) { given.size == grid.channels }
  claim result.times == grid.times and result.strips == grid.strips()
  claim result.is_valid() and result.has_noise(band, settings)

  blocks = background.blocks_of(grid.times, settings.block_times)
  drift = Drift.of(grid, band, settings.block_times)

  // A level needs the slopes within reach, a slope the rises within reach, and a rise the levels
  // within half of that.
  reach = min(band.reach, grid.channels)
  margin = (2 * reach + reach / 2).ceil_div(width)
  stripe_size = least_stripe * max(margin.ceil_div(4), 1)
  count = grid.strips().ceil_div(stripe_size)

  // If there are too few stripes to keep the cores busy, each shares out its blocks.
  batch = if count < 4 { 32 } else { 1 }
  var stripes = List.filled(count, Stripe { levels: [], unusable: [], distances: Estimates {} })
  parallel.each_index(count, at => {
    own = Range { start: at * stripe_size, end: min((at + 1) * stripe_size, grid.strips()) }
    stripes[at] =
      survey_stripe(grid, blocks, drift, band, own, margin, batch, settings.noise is none)
  })

  Survey { times: grid.times, strips: grid.strips(), blocks, stripe_size, stripes, drift }
}

fn survey_stripe(
  grid: Grid,
  blocks: [Block],
  drift: Drift,
  band: Band,
  own: Range,
  margin: Size,
  batch: Size,
  needs_noise: Bool,
) -> Stripe {
  require batch > 0
  proved require band.is_valid() and band.channels == grid.channels
  proved require background.are_blocks_of(blocks, grid.times)
    and own.start < own.end <= grid.strips()
  claim result.has(own.size(), blocks.size, grid.times.ceil_div(depth))
  claim if needs_noise { result.distances.has_strips(own.size()) }

  seen = own.widened(margin, grid.strips())
  inner = own.within(seen)
  seen_band = band.part(seen)
  var samples = List<Sample>(), levels = List<Estimates>(), distances = List<List<Distances>>()
  var unusable = List<Words>(), finished: Size = 0
  prove grid.times.ceil_div(depth) * own.size()
    <= grid.times * own.size()
    <= grid.times * grid.channels
  unusable.reserve_exact(grid.times.ceil_div(depth) * own.size())
  var start: Size = 0
  while start < blocks.size {
    invariant samples.size == start and start <= blocks.size
    invariant levels.size
      == if samples.size == blocks.size { blocks.size } else { max(samples.size - 1, 0) }
    invariant finished
      == if samples.size == blocks.size { blocks.size } else { max(samples.size - 2, 0) }
    invariant every at in finished..samples.size { samples[at].is_of(grid, blocks[at], seen) }
    invariant every of_block in levels { of_block.has_strips(own.size()) }
    invariant every of_block in distances { of_block.size == own.size() }

    // Each finished block has its distances, if the noise is to be estimated.
    invariant if needs_noise { distances.size == finished }
    invariant unusable.size == layers_in(blocks, finished) * own.size()

    end = min(start + batch, blocks.size)
    samples.append(sample_each(grid, blocks[start..end], seen, drift))

    // Each step needs the one before it to have done the next block too.
    lag = if end == blocks.size { 0 } else { 1 }
    smoothed = max(start - 1, 0)
    var new_levels = List.filled(end - lag - smoothed, Estimates {})
    parallel.each_index(new_levels.size, step => {
      invariant every done in 0..step { new_levels[done].has_strips(own.size()) }

      at = smoothed + step
      (previous, next) = (samples[max(at - 1, 0)], samples[min(at + 1, blocks.size - 1)])
      new_levels[step] = smooth(background.centered(previous, samples[at], next), seen_band, inner)
    })

    levels.append(new_levels)
    ready = max(levels.size - lag, 0)
    if needs_noise {
      var new_distances = List.filled(ready - finished, List<Distances>())
      parallel.each_index(new_distances.size, step => {
        at = finished + step
        new_distances[step] =
          noise.median_distances(grid, samples[at], inner, blocks, levels, drift, at)
      })

      distances.append(new_distances)
    }

    spec sampled = samples
    for at in finished..ready {
      invariant unusable.size == layers_in(blocks, at) * own.size()

      edit used = samples[at]
      prove sampled[at].is_of(grid, blocks[at], seen)
      prove layers_in(blocks, at) * own.size() <= blocks[at].end.ceil_div(depth) * own.size()
      add_unusable(used, inner, edit unusable)
      used = Sample.empty(used.block)
    }

    (start, finished) = (end, ready)
  }

  Stripe {
    levels,
    unusable,
    distances: if needs_noise { noise.over_blocks(distances) } else { Estimates {} },
  }
}

fn smooth(levels: Estimates, band: Band, wanted: Range) -> Estimates {
  proved require band.is_valid()
    and wanted.end <= band.protected.size
    and levels.has_strips(band.protected.size)
  claim result.has_strips(wanted.size())

  levels.smoothed(values => spectrum.smooth(values, band, wanted))
}

fn sample_each(grid: Grid, blocks: [Block], wanted: Range, drift: Drift) -> List<Sample> {
  proved require wanted.start < wanted.end <= grid.strips()
    and every block in blocks { block.end <= grid.times }
  claim result.size == blocks.size
    and every at, sample in result { sample.is_of(grid, blocks[at], wanted) }

  var samples = blocks.map(Sample.empty)
  parallel.each_index(blocks.size, at => {
    samples[at] = Sample.of(grid, blocks[at], wanted, drift)
  })

  samples
}

// How many layers the first few blocks reach into.
spec fn layers_in(blocks: [Block], count: Int) -> Int {
  if 0 < count <= blocks.size { blocks[count - 1].end.ceil_div(depth) } else { 0 }
}

simd fn add_unusable(sample: Sample, wanted: Range, edit layers: List<Words>) {
  proved require sample.slab.unusable.size == sample.slab.strips.size() * sample.block.size()
  proved require wanted.end <= sample.slab.strips.size()
  proved require sample.block.end * wanted.size() <= most_items
  claim layers.size == max(old layers.size, sample.block.end.ceil_div(depth) * wanted.size())

  (block, count) = (sample.block, wanted.size())
  layers.grow_to(block.end.ceil_div(depth) * count, [0; depth])
  for layer in block.start / depth..block.end.ceil_div(depth) {
    (from, to) = (max(block.start - layer * depth, 0), min(block.end - layer * depth, depth))
    for strip, edit words in layers.chunk(layer, count) {
      at = (wanted.start + strip) * block.size() + layer * depth - block.start
      if 0 <= at <= sample.slab.unusable.size - depth {
        nearby = sample.slab.unusable[at..at + depth]
        var lanes = words
        for k in 0..depth {
          lanes[k] = if (i32(k) >= i32(from)) & (i32(k) < i32(to)) { nearby[k] } else { lanes[k] }
        }

        words = lanes
      } else {
        words[from..to].copy_from(sample.slab.unusable[at + from..at + to])
      }
    }
  }
}

pub inline fn Survey.piece(self, block: Size, strip: Size) -> Piece {
  proved require @is_valid() and block < @blocks.size and strip < @strips

  levels = @stripes[strip / @stripe_size].levels
  background.piece(@blocks, levels, block, strip % @stripe_size, @drift.in_strip(strip))
}

// Lists the cells of some patches that are known to be bad or aren't finite.
pub fn Survey.copy_unusable(self, layer: Size, wanted: Range, edit words: List<Words>) {
  proved require @is_valid() and layer * depth < @times and wanted.start < wanted.end <= @strips
  claim words.size == wanted.size()

  words.clear()
  for at in wanted.start / @stripe_size..wanted.end.ceil_div(@stripe_size) {
    invariant words.size == (at * @stripe_size).clamp(wanted.start, wanted.end) - wanted.start

    (stripe, first) = (@stripes[at], at * @stripe_size)
    patches = stripe.unusable.chunk(layer, stripe.levels[0].values.size)
    words.extend(patches[max(wanted.start - first, 0)..min(wanted.end - first, patches.size)])
  }
}

// Returns the standard deviations of the wanted strips' noise.
pub fn Survey.sigmas(self, band: Band, settings: Settings, wanted: Range) -> List<Lanes> {
  proved require @is_valid() and @has_noise(band, settings) and wanted.start < wanted.end <= @strips
  proved require band.is_valid() and band.protected.size == @strips
  claim result.size == wanted.size()

  if settings.noise is some(given) {
    return spectrum.in_strips(given[wanted.start * width..min(wanted.end * width, given.size)])
  }

  seen = wanted.widened(band.reach.ceil_div(width), band.protected.size)
  var distances = Estimates.blank(seen.size())
  for at in 0..seen.size() {
    strip = seen.start + at
    of_stripe = @stripes[strip / @stripe_size].distances
    distances.values[at] = of_stripe.values[strip % @stripe_size]
    distances.lone_lanes[at] = of_stripe.lone_lanes[strip % @stripe_size]
  }

  noise.pooled(distances, band.part(seen), wanted.within(seen))
}
