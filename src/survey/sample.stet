// Takes each channel's median over one block of times.
//
// A cell is *unusable* if it's known bad or isn't finite, and the slab lists those. Whether a lane
// is lone or thin goes by them alone. A cell is *left out* of the median and the noise if it's
// unusable, or bright, or overflows when the drift is removed.

import ../common/grid { Grid }
import ../common/lanes { Lanes, not_finite }
import ../common/median { Gaps }
import ../common/strips { Range, has_lane, width }
import ./background { Block, along }
import ./bright { Bright }
import ./drift { Drift }
import ./lone { Estimates }
import ./slab { Slab }
import ./thin

// For some strips, each channel's median over a block, and the mean offset of the cells that it was
// taken from. `left_out` goes by strip and then time.
pub data Sample {
  block: Block,
  slab: Slab,
  left_out: List<u32> = [],
  medians: Estimates = Estimates {},
  offsets: List<Lanes> = [],
  thin_lanes: List<u32> = [],
}

pub spec fn Sample.has_strips(self, count: Int) -> Bool {
  @medians.has_strips(count) and @offsets.size == count
}

pub spec fn Sample.is_of(self, grid: Grid, block: Block, wanted: Range) -> Bool {
  @block == block
    and @has_strips(wanted.size())
    and @slab.fits(grid)
    and @slab.times == block.size()
    and @slab.strips == wanted
    and @thin_lanes.size == wanted.size()
    and @left_out.size == wanted.size() * block.size()
}

pub fn Sample.empty(block: Block) -> Sample { Sample { block, slab: Slab.empty() } }

pub simd fn Sample.of(grid: Grid, block: Block, wanted: Range, drift: Drift) -> Sample {
  proved require block.end <= grid.times and wanted.start < wanted.end <= grid.strips()
  claim result.is_of(grid, block, wanted)

  var slab = Slab.of(grid, block.start, block.size(), wanted)
  var left_out = List.filled(wanted.size() * block.size(), u32(0))
  var (medians, offsets) = own_medians(grid, block, drift, edit slab, edit left_out)
  lone_lanes = List.filled_by(wanted.size(), strip => lone.lanes_in(grid, slab, strip))
  thin_lanes = List.filled_by(wanted.size(), strip => thin.lanes_in(slab, strip))

  // Only a grid of one block has a drift, so there's nothing to top it up from.
  if not drift.is_followed() {
    for strip, lanes in thin_lanes {
      if lanes == 0 { continue }
      top_up(grid, block, wanted.start + strip, lanes, edit medians[strip], edit offsets[strip])
    }
  }

  Sample {
    block,
    slab,
    left_out,
    medians: Estimates { values: medians, lone_lanes },
    offsets,
    thin_lanes,
  }
}

// Gathers each strip of the slab, and writes which cells are left out. Returns the medians of the
// others, and their mean offsets.
inline fn own_medians(
  grid: Grid,
  block: Block,
  drift: Drift,
  edit slab: Slab,
  edit left_out: [u32],
) -> (List<Lanes>, List<Lanes>) {
  proved require slab.fits(grid) and slab.times == block.size()
  proved require left_out.size == slab.strips.size() * block.size()
  claim slab.fits(grid)
  claim result.0.size == slab.strips.size() and result.1.size == slab.strips.size()

  var rows = median.scratch(block.size()), medians = List<Lanes>(), offsets = List<Lanes>()
  medians.reserve(slab.strips.size())
  offsets.reserve(slab.strips.size())
  for strip in 0..slab.strips.size() {
    slab.gather(grid, strip, edit rows)
    edit words = left_out.chunk(strip, block.size())
    words.copy_from(slab.unusable_in(strip))
    if drift.in_strip(slab.strips.start + strip) is some(slopes) {
      remove_drift(edit rows, block, slopes, edit words)
    }

    medians.push(without_bright(edit rows, edit words))
    offsets.push(mean_offsets(block, Gaps.of(words)))
  }

  (medians, offsets)
}

// Carries the readings along the slopes to the block's center, and leaves out any that overflow.
inline fn remove_drift(edit rows: [Lanes], block: Block, slopes: Lanes, edit left_out: [u32]) {
  proved require left_out.size == block.size() and left_out.size <= rows.size

  for step, edit word in left_out {
    rows[step] = along(rows[step], slopes, -block.offset(block.start + step))
    word |= not_finite(rows[step])
  }
}

// Returns the medians of the cells that aren't left out, once the bright ones are too.
simd fn without_bright(edit rows: [Lanes], edit left_out: [u32]) -> Lanes {
  proved require median.padded(left_out.size) <= rows.size

  gaps = Gaps.of(left_out)
  rough = median.without(edit rows, gaps)
  found = Bright.find(rows, rough, gaps)
  if found.lanes == 0 { return rough }
  for step, edit word in left_out { word |= found.lanes_in(rows[step]) }
  median.without(edit rows, Gaps.of(left_out))
}

// Takes some lanes' medians again, with the help of cells from outside the block.
fn top_up(
  grid: Grid,
  block: Block,
  strip: Size,
  thin_lanes: u32,
  edit medians: Lanes,
  edit offsets: Lanes,
) {
  proved require block.end <= grid.times and strip < grid.strips()

  nearby = thin.Nearby.of(grid, block.times(), strip, thin_lanes.count_ones())
  lanes = nearby.worth_trying(thin_lanes)
  if lanes == 0 { return }
  var rows = median.scratch(thin.most_needed)
  for k in 0..min(width, grid.channels - strip * width) {
    if not has_lane(lanes, k) { continue }
    channel = strip * width + k
    times = nearby.times_for(grid, channel)
    var sum = F32(0)
    for at, time in times {
      rows[at][k] = grid.dithered(time, channel)
      sum += block.offset(time)
    }

    offsets[k] = sum / F32(times.size)
  }

  found = median.of_rows(edit rows, thin.most_needed)
  for k in 0..width {
    if has_lane(lanes, k) { medians[k] = found[k] }
  }
}

// Up to this many times, a sum of offsets is exact in any order, and that of all of them is 0.
const longest_exact_block = 4096

inline fn mean_offsets(block: Block, left_out: Gaps) -> Lanes {
  require left_out.words.size == block.size()

  var sums = [F32(0); width], counts = [F32(0); width]
  if block.size() > longest_exact_block {
    for step, word in left_out.words {
      tally(edit sums, edit counts, ~word, block.offset(block.start + step), 1.0)
    }
  } else if left_out.are_scattered {
    counts = [F32(block.size()); width]
    left_out.each_scattered((step, word) => {
      tally(edit sums, edit counts, word, -block.offset(block.start + step), -1.0)
    })
  } else {
    return sums
  }

  for k in 0..width { sums[k] /= counts[k] }
  sums
}

inline fn tally(edit sums: Lanes, edit counts: Lanes, lanes: u32, offset: F32, count: F32) {
  for k in 0..width {
    sums[k] += if has_lane(lanes, k) { offset } else { 0.0 }
    counts[k] += if has_lane(lanes, k) { count } else { 0.0 }
  }
}
