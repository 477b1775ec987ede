// Turns readings into scores: how far each one is above its background, as an integer.

import masks
import ../common/grid { Columns, Grid }
import ../common/lanes { Lanes, greater }
import ../common/strips { Range, Words, depth, either, most_items, width }
import ../sieve/sieve { Sieve }
import ../survey/background { along }
import ../survey/survey { Survey }
import ./tile { Marks, Row, Scores, Tile, full_scale, put, spare_protected }

// Scores one tile, a layer at a time. `pieces` has the levels, early slopes and late slopes of each
// strip, for each of the latest `slots` blocks, which are enough for any layer.
pub type Scorer {
  pub readonly wanted: Range,
  units: List<Lanes>,
  slots: Size,
  pieces: List<Lanes> = [],
  blocks_begun: Size = 0,
  unusable: List<Words> = [],
}

pub spec fn Scorer.fits(self, surveyed: Survey) -> Bool {
  @wanted.start < @wanted.end <= surveyed.strips <= most_items
    and @units.size == @wanted.size()
    and 0 < @slots <= depth
    and @blocks_begun <= surveyed.blocks.size
    and @pieces.size == min(@blocks_begun, @slots) * 3 * @units.size
}

// A reading that's `threshold` times its channel's noise above the background scores full_scale.
pub simd fn Scorer.new(
  surveyed: Survey,
  wanted: Range,
  take sigmas: List<Lanes>,
  threshold: F32,
) -> Scorer {
  proved require surveyed.is_valid() and wanted.start < wanted.end <= surveyed.strips <= most_items
  proved require sigmas.size == wanted.size()
  claim result.fits(surveyed) and result.wanted == wanted

  for edit lanes in sigmas {
    for k in 0..width { lanes[k] = unit(lanes[k], threshold) }
  }

  slots = min(surveyed.blocks.size, if surveyed.blocks[0].size() >= depth { 2 } else { depth })
  var scorer = Scorer { wanted, units: sigmas, slots }
  scorer.pieces.reserve_exact(3 * slots * wanted.size())
  scorer
}

// Returns the power that one point of score stands for. It's never 0, so that a reading that equals
// its background scores 0 even if there's no noise.
inline fn unit(sigma: F32, threshold: F32) -> F32 {
  greater(sigma * (threshold / F32(full_scale)), F32.smallest_normal())
}

// Where the first strip's levels and slopes are for one time, and its offset in its block.
data Lookup { levels: Size, slopes: Size, offset: F32 }

spec fn Scorer.has_pieces_for(self, lookup: Lookup) -> Bool {
  lookup.levels + 3 * @units.size <= @pieces.size and lookup.slopes <= lookup.levels + 2
}

// Scores the next layer, and flags its blips and unusable cells.
pub fn Scorer.run(
  edit self,
  grid: Grid,
  surveyed: Survey,
  layer: Size,
  edit tile: Tile,
  edit sifted: Sieve,
) {
  proved require surveyed.is_valid()
    and surveyed.times == grid.times
    and surveyed.strips == grid.strips()
  proved require @fits(surveyed) and tile.strips == @wanted.size() and tile.times == grid.times
  proved require tile.is_valid() and layer == tile.scored and layer < tile.layers()
  proved require sifted.fits(tile) and sifted.layers_seen == layer
  proved require spare_protected(tile.marks, tile.protected)
  claim @fits(surveyed) and tile.is_valid() and sifted.fits(tile)
  claim tile.scored == layer + 1 and sifted.layers_seen == layer + 1
  claim spare_protected(tile.marks, tile.protected)

  time = layer * depth
  count = min(depth, grid.times - time)
  var lookups = [Lookup { levels: 0, slopes: 0, offset: 0.0 }; depth]
  for step in 0..count {
    invariant @fits(surveyed) and every done in 0..step { @has_pieces_for(lookups[done]) }

    lookups[step] = @lookup_at(surveyed, time + step)
  }

  surveyed.copy_unusable(layer, @wanted, edit @unusable)

  grid.each_part(@wanted, time, count, (columns, part) => {
    @score_strips(columns, part, layer, lookups[..count], edit tile, edit sifted)
  })

  put(edit tile.scores, tile.place(layer) + tile.strips, [[0; width]; depth])
  tile.marks.push(Marks {})
  tile.scored = layer + 1
}

fn Scorer.lookup_at(edit self, surveyed: Survey, time: Size) -> Lookup {
  proved require surveyed.is_valid() and @fits(surveyed) and time < surveyed.times
  claim @fits(surveyed) and @has_pieces_for(result) and @pieces.size >= old @pieces.size

  if @blocks_begun == 0 or time == surveyed.blocks[@blocks_begun - 1].end { @begin_block(surveyed) }
  block = @blocks_begun - 1
  levels = block % @slots * 3 * @units.size
  offset = surveyed.blocks[block].offset(time)
  Lookup { levels, slopes: levels + if offset < 0.0 { 1 } else { 2 }, offset }
}

simd fn Scorer.begin_block(edit self, surveyed: Survey) {
  proved require surveyed.is_valid() and @fits(surveyed) and @blocks_begun < surveyed.blocks.size
  claim @fits(surveyed)
    and @blocks_begun == old @blocks_begun + 1
    and @pieces.size >= old @pieces.size

  first = @blocks_begun % @slots * 3 * @units.size
  for strip in 0..@units.size {
    invariant @pieces.size == max(old @pieces.size, first + 3 * strip)

    piece = surveyed.piece(@blocks_begun, @wanted.start + strip)
    put(edit @pieces, first + 3 * strip, piece.levels)
    put(edit @pieces, first + 3 * strip + 1, piece.early)
    put(edit @pieces, first + 3 * strip + 2, piece.late)
  }

  @blocks_begun += 1
}

simd fn Scorer.score_strips(
  self,
  columns: Columns,
  part: Range,
  layer: Size,
  lookups: [Lookup],
  edit tile: Tile,
  edit sifted: Sieve,
) {
  proved require tile.has_shape() and sifted.fits(tile) and sifted.layers_seen <= most_items
  proved require part.start < part.end <= tile.strips
    and @units.size == tile.strips
    and @unusable.size == tile.strips
  proved require columns.has(lookups.size - 1, (part.size() - 1) * width)
  proved require lookups.size > 0 and every lookup in lookups { @has_pieces_for(lookup) }
  proved require tile.scores.size >= tile.place(layer) + part.start
  proved require spare_protected(tile.marks, tile.protected)
  claim tile.scores.size == max(old tile.scores.size, tile.place(layer) + part.end)
  claim tile.marks.size == old tile.marks.size + part.size()
  claim sifted.fits(tile) and sifted.layers_seen == old sifted.layers_seen + Int(part.start == 0)
  require lookups.size <= depth
  claim spare_protected(tile.marks, tile.protected)

  place = tile.place(layer)
  var rows: Scores = [[0; width]; depth], blips = [u32(0); depth]
  for strip in part.start..part.end {
    invariant sifted.layers_seen == old sifted.layers_seen + Int(part.start == 0 and strip > 0)

    (pieces, units) = (@pieces[3 * strip..], @units[strip])
    across = (strip - part.start) * width

    // A store that misses the cache holds up all those after it.
    tile.scores.prefetch(place + strip + 1)
    tile.marks.prefetch(tile.marks.size + 2)
    for k, lookup in lookups {
      columns.prefetch(k, across)
      expected = along(pieces[lookup.levels], pieces[lookup.slopes], lookup.offset)
      row = score_row(columns.readings(k, across), expected, units)
      rows[k] = row
      blips[k] = masks.bitmask_x32(lane => row[lane] > full_scale)
    }

    put(edit tile.scores, place + strip, rows)
    sifted.add_peaks(place, strip, rows)
    flagged = either(blips, @unusable[strip])
    tile.marks.push(Marks { by_time: flagged, by_frequency: flagged, other: @unusable[strip] })
  }
}

// Nothing is lost by the upper limit, since a cell that reaches it is flagged by itself. The lower
// one keeps a single dropout from hiding a long streak. The sign is flipped twice so that NaN goes
// to the top, and a reading whose background overflowed is flagged.
inline fn score_row(readings: Lanes, expected: Lanes, units: Lanes) -> Row {
  var scores: Row = [0; width]
  for k in 0..width {
    dip = (expected[k] - readings[k]) / units[k]
    scores[k] = -i16(dip.to_int_clamped(-full_scale - 1, full_scale))
  }

  scores
}
