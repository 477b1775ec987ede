// Smooths along frequency. A spectrum has a value for each channel, in strips, and NaN where there
// is none.

import masks
import ./folding { Folded }
import ./lanes { Half, Lanes, finite_or, greater, lesser, load, missing, strip_of }
import ./median
import ./rises
import ./sliding { Inputs, Middles, Outputs }
import ./strips { Range, has_lane, most_items, width }

// `protected` has a word for each strip, with a bit for each channel.
pub data Band { channels: Size, protected: [u32], reach: Size }

pub spec fn Band.is_valid(self) -> Bool {
  0 < @channels <= most_items and strips.are_channels(@protected, @channels)
}

pub fn Band.part(self, part: Range) -> Band {
  proved require @is_valid() and part.start < part.end <= @protected.size
  claim result.is_valid() and result.protected == @protected[part.start..part.end]
  claim result.channels == min(part.end * width, @channels) - part.start * width

  channels = min(part.end * width, @channels) - part.start * width
  Band { channels, protected: @protected[part.start..part.end], reach: @reach }
}

pub fn in_strips(values: [F32]) -> List<Lanes> {
  claim result.size == values.size.ceil_div(width)

  List.filled_by(values.size.ceil_div(width), strip => strip_of(values, strip))
}

pub inline fn in_a_row(values: [Lanes]) -> List<F32> {
  claim result.size == values.size * width

  var row = List<F32>()
  row.reserve_exact(values.size * width)
  for lanes in values { row.extend(lanes) }
  row
}

// Returns the median of the channels within reach of each one in the `wanted` strips. A protected
// channel keeps its own value, and has no say in its neighbors'.
pub fn running_median(values: [Lanes], band: Band, wanted: Range) -> List<Lanes> {
  proved require band.is_valid()
    and wanted.end <= values.size
    and values.size == band.protected.size
  claim result.size == wanted.size()

  var medians = if can_slide(band.reach, wanted) {
    slide(hide(values, band.protected, wanted), wanted.size())
  } else {
    medians_along(flatten(values, band), [], band.reach, wanted)
  }

  restore(edit medians, values, band.protected, wanted)
  medians
}

// Does the same, but follows the slope of the band. On a slope that's steeper than the noise, a
// plain running median is just the middle channel's own value, streak and all.
pub fn smooth(levels: [Lanes], band: Band, wanted: Range) -> List<Lanes> {
  proved require band.is_valid()
    and wanted.end <= levels.size
    and levels.size == band.protected.size
  claim result.size == wanted.size()

  var smoothed = if can_slide(band.reach, wanted) {
    slide_along_slopes(hide(levels, band.protected, wanted), wanted.size())
  } else {
    open = flatten(levels, band)
    medians_along(open, slopes_of(open, band.reach), band.reach, wanted)
  }

  restore(edit smoothed, levels, band.protected, wanted)
  smoothed
}

// Returns the slope from each channel to the next, which is the median of the rises within reach.
simd fn slopes_of(levels: [F32], full_reach: Size) -> List<F32> {
  proved require 0 < levels.size <= most_items
  claim result.size == levels.size - 1

  reach = min(full_reach, levels.size)
  padded = pad(levels, levels.size, reach, missing)
  all = Range { start: 0, end: levels.size.ceil_div(width) }
  var measured = List<F32>()
  for strip in 0..all.end {
    measured.extend(rises.of_strip(padded, reach + strip * width, reach))
  }

  slopes = medians_along(measured[..levels.size], [], reach, all)
  List.filled_by(levels.size - 1, at => finite_or(slopes[at / width][at % width], 0.0))
}

// Sliding works on 16 strips at once, which doesn't pay if there are only a few.
fn can_slide(reach: Size, wanted: Range) -> Bool { reach == sliding.reach and wanted.size() >= 3 }

// The strips on each side that a strip's smooth levels depend on, at that reach.
const margin = 3

// Returns the wanted strips and their margins, without the protected channels, in groups of 16.
simd fn hide(values: [Lanes], protected: [u32], wanted: Range) -> List<Lanes> {
  proved require protected.size == values.size and wanted.end <= values.size
  claim result.size == (wanted.size() + 2 * margin).round_up(16)

  count = wanted.size() + 2 * margin
  var open = List.filled(count.round_up(16), [F32(0); width])
  for at in 0..count {
    strip = wanted.start - margin + at
    if 0 <= strip < values.size {
      word = protected[strip]
      for k in 0..width {
        open[at][k] = if has_lane(word, k) { missing } else { values[strip][k] }
      }
    } else {
      open[at] = [missing; width]
    }
  }

  open
}

// Returns a value for each channel, without the protected ones.
fn flatten(values: [Lanes], band: Band) -> List<F32> {
  proved require band.is_valid() and values.size == band.protected.size
  claim result.size == band.channels

  var open = in_a_row(values)
  open.truncate(band.channels)
  for strip, word in band.protected {
    if word == 0 { continue }
    for k in 0..width {
      if has_lane(word, k) { open[strip * width + k] = missing }
    }
  }

  open
}

simd fn restore(edit smoothed: [Lanes], own: [Lanes], protected: [u32], wanted: Range) {
  proved require smoothed.size == wanted.size() and wanted.end <= min(own.size, protected.size)

  for at, edit lanes in smoothed {
    word = protected[wanted.start + at]
    if word == 0 { continue }
    kept = own[wanted.start + at]
    for k in 0..width {
      lanes[k] = if has_lane(word, k) { kept[k] } else { lanes[k] }
    }
  }
}

simd fn slide(open: [Lanes], count: Size) -> List<Lanes> {
  proved require open.size == (count + 2 * margin).round_up(16)
  claim result.size == count

  folded = Folded.of(open)
  var medians = List.filled(count.round_up(16), [F32(0); width]), middles = Middles {}
  var inputs = [[F32(0); 16]; sliding.span], outputs = [[F32(0); 16]; width]
  for first in 0..count by 16 {
    for at in 0..sliding.span { inputs[at] = folded.get(first + margin - 1, at + 1) }
    middles.find(edit inputs)
    for at in 0..width { outputs[at] = middles.median(at, (value, _) => value) }
    folding.unfold(outputs, edit medians[first..first + 16])
  }

  medians.truncate(count)
  medians
}

simd fn slide_along_slopes(open: [Lanes], count: Size) -> List<Lanes> {
  proved require open.size == (count + 2 * margin).round_up(16)
  claim result.size == count

  levels = Folded.of(open)
  var inputs = [[F32(0); 16]; sliding.span], outputs = [[F32(0); 16]; width], middles = Middles {}

  // The rises start one strip after the levels do, and the slopes one after that.
  measured = Folded.of(inner_rises(open, count + 4))
  var slopes = Folded.new(count + 2)
  for first in 0..count + 2 by 16 {
    for at in 0..sliding.span { inputs[at] = measured.get(first, at + 1) }
    middles.find(edit inputs)
    for at in 0..width {
      var slope = middles.median(at, (value, _) => value)
      for k in 0..16 { slope[k] = finite_or(slope[k], 0.0) }
      slopes.set(first, at, slope)
    }
  }

  var smoothed = List.filled(count.round_up(16), [F32(0); width])
  for first in 0..count by 16 {
    var inexact = u64(level_out(levels, slopes, first, edit inputs, edit middles, edit outputs))
    folding.unfold(outputs, edit smoothed[first..first + 16])
    while inexact != 0 {
      strip = first + masks.first_set_bit(inexact)
      inexact = masks.clear_first_set_bit(inexact)
      if strip < count { smoothed[strip] = smooth_strip(open, slopes, strip) }
    }
  }

  smoothed.truncate(count)
  smoothed
}

// Returns the rises of `count` strips, from the second on, in groups of 16.
simd fn inner_rises(open: [Lanes], count: Size) -> List<Lanes> {
  proved require count + 2 <= open.size
  claim result.size == count.round_up(16)

  levels = in_a_row(open[..count + 2])
  var measured = List.filled(count.round_up(16), [F32(0); width])
  for strip in 0..count {
    measured[strip] = rises.of_strip(levels, (strip + 1) * width, sliding.reach)
  }

  measured
}

// Smooths 16 strips, and returns a bit for each one whose answer can't be trusted.
//
// Carrying a level along the slopes to channel c gives `level - height + height of c`, where a
// height is a running sum of slopes. So one running median of `level - height` serves every
// channel. That matches to the last bit as long as only the last addition rounds, since rounding
// keeps values in order. And the others seldom do round, because slopes are rounded as levels are.
//
// To be sure, we measure from the least level, and take a `bound` of a fraction of that. The levels
// near the least are multiples of the bound's last bit. If the slopes are too, every sum that's
// within the bound is exact. A level that's further off may round, but stays beyond the bound.
inline fn level_out(
  levels: Folded,
  slopes: Folded,
  first: Size,
  edit inputs: Inputs,
  edit middles: Middles,
  edit outputs: Outputs,
) -> u16 {
  proved require first + 32 <= min(levels.pitch, slopes.pitch)

  var least = [F32.infinity(); 16], bound = [F32(0); 16]
  for at in 0..sliding.span {
    level = levels.get(first + margin - 1, at + 1)
    inputs[at] = level
    for k in 0..16 { least[k] = lesser(level[k], least[k]) }
  }

  for k in 0..16 { bound[k] = greater(0.5 * least[k], -0.25 * least[k]) }

  // Heights start from the middle input, and `largest` is infinite if one may have been rounded.
  middle = sliding.span / 2
  var rise = [F32(0); 16], fall = [F32(0); 16], largest = [F32(0); 16]
  for distance in 0..middle {
    (up, down) = (middle + distance, middle - 1 - distance)
    add_step(slopes.get(first, down + 1), bound, edit fall, edit largest)
    for k in 0..16 { inputs[up][k] = (inputs[up][k] - least[k]) - rise[k] }
    for k in 0..16 { inputs[down][k] = (inputs[down][k] - least[k]) + fall[k] }
    if distance < width / 2 {
      outputs[up - sliding.reach] = rise
      for k in 0..16 { outputs[down - sliding.reach][k] = -fall[k] }
    }

    add_step(slopes.get(first, up + 1), bound, edit rise, edit largest)
  }

  middles.find(edit inputs)
  for at in 0..width {
    height = outputs[at]
    outputs[at] = middles.median(at, (value, k) => (value + height[k]) + least[k])
    for k in 0..16 {
      largest[k] = greater(largest[k], greater(middles.below[at][k], middles.above[at][k]))
    }
  }

  // Outside this range, the bound could be rounded, or a level could overflow as it's carried.
  ~masks.bitmask_x16(k => (largest[k] <= 0.5 * bound[k]) & (bound[k] > 1e-36) & (bound[k] < 1e29))
}

inline fn add_step(slope: Half, bound: Half, edit sum: Half, edit largest: Half) {
  for k in 0..16 {
    sum[k] += slope[k]
    size = slope[k].abs()
    is_multiple = (size + bound[k]) - bound[k] == size
    largest[k] = if is_multiple { greater(largest[k], sum[k].abs()) } else { F32.infinity() }
  }
}

// Smooths one strip the long way, from the same slopes.
fn smooth_strip(open: [Lanes], slopes: Folded, strip: Size) -> Lanes {
  proved require strip + margin + 2 <= open.size and strip + 18 <= slopes.pitch

  levels = in_a_row(open[strip + margin - 1..strip + margin + 2])
  steps = List.filled_by(3 * width, channel => slopes.get(strip, channel)[0])
  medians_along(levels, steps, sliding.reach, Range { start: 1, end: 2 })[0]
}

// Carries the values within reach along the slopes to each channel, and takes their median. Slope
// c is the rise from channel c to the next, and is 0 past the end of the list.
simd fn medians_along(
  values: [F32],
  slopes: [F32],
  full_reach: Size,
  wanted: Range,
) -> List<Lanes> {
  proved require slopes.size <= values.size and wanted.end <= values.size.ceil_div(width)
  claim result.size == wanted.size()

  reach = min(full_reach, values.size)
  padded = pad(values, values.size, reach, missing)
  steps = pad(slopes, values.size, reach, 0.0)
  var rows = median.scratch(2 * reach + 1), medians = List<Lanes>()
  for strip in wanted.start..wanted.end {
    center = reach + strip * width
    rows[0] = load(padded, center)

    // Each rise starts from its own channel, so a huge value elsewhere costs it no precision.
    var rise = [F32(0); width], fall = [F32(0); width]
    for distance in 1..=reach {
      step_up = load(steps, center + distance - 1)
      step_down = load(steps, center - distance)
      var above = load(padded, center + distance), below = load(padded, center - distance)
      for k in 0..width {
        rise[k] += step_up[k]
        fall[k] += step_down[k]
        above[k] -= rise[k]
        below[k] += fall[k]
      }

      rows[2 * distance - 1] = above
      rows[2 * distance] = below
    }

    medians.push(median.of_rows(edit rows, 2 * reach + 1))
  }

  medians
}

// Returns the values in whole strips of at least `size`, with `extra` more on each side.
fn pad(values: [F32], size: Size, extra: Size, filler: F32) -> List<F32> {
  proved require values.size <= size
  claim result.size == size.round_up(width) + 2 * extra

  var padded = List.filled(size.round_up(width) + 2 * extra, filler)
  padded[extra..extra + values.size].copy_from(values)
  padded
}
