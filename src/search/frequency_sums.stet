// Adds up the windows along frequency that start in one strip, and finds those that are over their
// limit.

import masks
import ../common/strips { Step, depth, has_lane, most_items, width }
import ./model { is_over, sum_is_bounded, sum_of, worth }
import ./tile { Marks, Scores, Sums, Tile, Window, counted }

// One layer of a tile.
pub data Layer { scores: [Scores], marks: [Marks], protected: [u32], channels: Size }

pub spec fn Layer.is_valid(self) -> Bool {
  @marks.size == @channels.ceil_div(width) + 1
    and @scores.size == @marks.size
    and @protected.size == @marks.size
}

pub inline fn Layer.of(tile: Tile, at: Size) -> Layer {
  proved require tile.is_valid() and at < tile.scored

  Layer {
    scores: tile.scores_in(at),
    marks: tile.marks_in(at),
    protected: tile.protected,
    channels: tile.channels,
  }
}

// Whether a window fits, if it starts at the first channel of this strip.
pub spec fn Layer.has_room(self, window: Window, strip: Int) -> Bool {
  strip * width + window.length <= @channels
}

// What each cell of one time adds to a window.
pub spec fn Layer.line(self, window: Window, step: Step) -> List<Int> {
  opaque

  require @is_valid()
  claim result.size == @marks.size * width and model.are_scores(result)

  range_list(0, @marks.size * width).map(channel => @worth_at(window, step, channel))
}

spec fn Layer.worth_at(self, window: Window, step: Step, channel: Int) -> Int {
  if not (@is_valid() and 0 <= channel < @marks.size * width) { return 0 }
  (strip, lane) = (channel / width, channel % width)
  is_flagged = has_lane(@marks[strip].by_time[step], lane) or has_lane(@protected[strip], lane)
  worth(
    @scores[strip][step][lane],
    has_lane(@marks[strip].by_frequency[step], lane),
    is_flagged,
    window.threshold,
  )
}

// These bits have every time at which a window that's over its limit starts in the strip.
pub spec fn Layer.hits_only_at(self, window: Window, strip: Int, steps: u16) -> Bool {
  @is_valid() and every step in 0..depth {
    every k in 0..width {
      if is_over(@line(window, step), strip * width + k, window) { has_lane(steps, step) }
    }
  }
}

// To these windows, a protected channel looks flagged. So it's neither summed nor marked.
inline fn values_at(layer: Layer, window: Window, strip: Size, step: Step) -> Sums {
  proved require layer.is_valid() and strip < layer.marks.size
  claim every k in 0..width {
    result[k] == sum_of(layer.line(window, step), strip * width + k, 1)
  }

  claim every value in result { -8192 <= value <= 8193 }

  marks = layer.marks[strip]
  flagged = marks.by_time[step] | layer.protected[strip]
  counted(layer.scores[strip][step], marks.by_frequency[step], flagged, i16(window.threshold))
}

// Bit k says whether the window that starts at lane k of the strip is over its limit.
spec fn are_starts(starts: u32, line: [Int], strip: Int, window: Window) -> Bool {
  every k in 0..width {
    has_lane(starts, k) == is_over(line, strip * width + k, window)
  }
}

// Four cells fit in 16 bits, since windows of two have flagged any pair at full scale.
pub inline fn short_starts(
  layer: Layer,
  window: Window,
  length: Int,
  strip: Size,
  step: Step,
) -> u32 {
  proved require layer.is_valid() and layer.has_room(window, strip)
  proved require length == window.length and length is 2 | 4 | 8 | 16
  claim if length <= 4 or model.fours_fit(layer.line(window, step)) {
    are_starts(result, layer.line(window, step), strip, window)
  }

  spec line = layer.line(window, step)
  var own: Sums = values_at(layer, window, strip, step)
  var next: Sums = values_at(layer, window, strip + 1, step)
  double(edit own, edit next, 1)
  prove every k in 0..2 * width - 1 { lane_of(own, next, k) == sum_of(line, strip * width + k, 2) }

  if length > 2 {
    double(edit own, edit next, 2)
    prove every k in 0..2 * width - 3 {
      lane_of(own, next, k) == min(sum_of(line, strip * width + k, 4), 32_767)
    }
  }

  if length <= 4 {
    limit = i16(window.limit())
    return masks.bitmask_x32(k => own[k] > limit)
  }

  sums = add_fours(own, next, length)
  prove every k in 0..width {
    if model.fours_fit(line) { sums[k] == sum_of(line, strip * width + k, length) }
  }

  limit = i32(window.limit())
  masks.bitmask_x32(k => sums[k] > limit)
}

// A lane of two strips that are side by side.
spec fn lane_of(own: Sums, next: Sums, lane: Int) -> Int {
  if lane < width { own.get(lane) else 0 } else { next.get(lane - width) else 0 }
}

// Adds the lane that's `distance` further on to each one. The last few of `next` come out wrong.
inline fn double(edit own: Sums, edit next: Sums, distance: Int) {
  proved require 0 < distance <= 2
  claim every k in 0..2 * width - distance {
    sum = lane_of(old own, old next, k) + lane_of(old own, old next, k + distance)
    lane_of(own, next, k) == sum.clamp(-32_768, 32_767)
  }

  (later, last) = (shifted(own, next, distance), shifted(next, next, distance))
  for k in 0..width { own[k] = own[k].saturating_add(later[k]) }
  for k in 0..width { next[k] = next[k].saturating_add(last[k]) }
}

inline fn add_fours(own: Sums, next: Sums, length: Int) -> [i32; width] {
  proved require length is 8 | 16
  claim every k in 0..width {
    eight = lane_of(own, next, k) + lane_of(own, next, k + 4)
    result[k]
      == if length == 8 {
        eight
      } else {
        eight + lane_of(own, next, k + 8) + lane_of(own, next, k + 12)
      }
  }

  eights = plus(plus([0; width], own), shifted(own, next, 4))
  if length == 8 {
    eights
  } else {
    plus(plus(eights, shifted(own, next, 8)), shifted(own, next, 12))
  }
}

inline fn plus(sums: [i32; width], more: Sums) -> [i32; width] {
  proved require every sum in sums { -(1 << 30) <= sum <= 1 << 30 }
  claim every k in 0..width { result[k] == sums[k] + more[k] }

  var lanes = sums
  for k in 0..width { lanes[k] = sums[k] +% i32(more[k]) }
  lanes
}

inline fn shifted(own: Sums, next: Sums, distance: Int) -> Sums {
  proved require 0 <= distance <= width
  claim every k in 0..width { result[k] == lane_of(own, next, k + distance) }

  var lanes = [i16(0); width]
  for k in 0..width {
    lanes[k] = if k + distance < width {
      own[(k + distance) & 31]
    } else {
      next[(k + distance) & 31]
    }
  }

  lanes
}

// The sum of the window that starts at a strip's first channel.
pub data Carry { strip: Int, sum: i32 }

pub spec fn Carry.is_for(self, line: [Int], window: Window) -> Bool {
  @strip < 0 or @sum == sum_of(line, @strip * width, window.length)
}

// The claims show that nothing wraps here. The operators only leave out the guards.
pub inline fn long_starts(
  layer: Layer,
  window: Window,
  strip: Size,
  step: Step,
  edit carry: Carry,
) -> u32 {
  proved require layer.is_valid() and layer.has_room(window, strip) and window.length % width == 0
  proved require carry.is_for(layer.line(window, step), window)
  claim carry.is_for(layer.line(window, step), window)
  claim are_starts(result, layer.line(window, step), strip, window)

  span = window.length / width
  if carry.strip != strip {
    carry = Carry { strip, sum: add_strips(layer, window, strip, step) }
  }

  (leaving, entering) =
    (values_at(layer, window, strip, step), values_at(layer, window, strip + span, step))
  slide(proof_only(layer.line(window, step)), window, leaving, entering, edit carry)
}

inline fn add_strips(layer: Layer, window: Window, strip: Size, step: Step) -> i32 {
  proved require layer.is_valid() and layer.has_room(window, strip) and window.length % width == 0
  claim result == sum_of(layer.line(window, step), strip * width, window.length)

  spec line = layer.line(window, step)
  var totals = [i32(0); width], sum: i32 = 0
  for at in 0..window.length / width {
    invariant every total in totals { -8193 * at <= total <= 8193 * at }
    invariant totals.sum() == sum_of(line, strip * width, at * width)

    more = plus(totals, values_at(layer, window, strip + at, step))
    prove every k in 0..width + 1 {
      more[..k].sum() == totals[..k].sum() + sum_of(line, (strip + at) * width, k)
    }

    totals = more
  }

  for k in 0..width {
    invariant sum == totals[..k].sum() and -8193 * 4096 * k <= sum <= 8193 * 4096 * k

    sum = sum +% totals[k]
  }

  sum
}

// Moves a window on by a strip, and returns a bit for each lane at which it was over its limit.
inline fn slide(
  line: ProofOnly<List<Int>>,
  window: Window,
  leaving: Sums,
  entering: Sums,
  edit carry: Carry,
) -> u32 {
  proved require model.are_scores(line)
    and 0 <= carry.strip <= most_items
    and carry.is_for(line, window)
  proved require every k in 0..width {
    leaving[k] == sum_of(line, carry.strip * width + k, 1)
      and entering[k] == sum_of(line, carry.strip * width + window.length + k, 1)
  }

  claim carry.is_for(line, window) and are_starts(result, line, old carry.strip, window)

  spec first = carry.strip * width
  prove every k in 0..width + 1 {
    -8192 * 131_072 <= sum_of(line, first + k, window.length) <= 8193 * 131_072
  } by {
    sum_is_bounded(line, first + k, window.length)
  }

  var changes = [i16(0); width], pairs = [i32(0); 16]
  for k in 0..width { changes[k] = entering[k] -% leaving[k] }
  prove every k in 0..width {
    changes[k]
      == sum_of(line, first + k + 1, window.length) - sum_of(line, first + k, window.length)
  }

  for k in 0..16 { pairs[k] = i32(changes[2 * k]) + i32(changes[2 * k + 1]) }

  through = running_sums(pairs)
  prove every k in 0..16 {
    carry.sum + through[k] == sum_of(line, first + 2 * k + 2, window.length)
  }

  // The windows at even and odd lanes are worked out apart, by how far they're over the limit.
  limit = i32(window.limit())
  start = carry.sum -% limit
  var evens = [i32(0); 16], odds = [i32(0); 16]
  for k in 0..16 { evens[k] = start +% (through[k] -% pairs[k]) }
  prove every k in 0..16 {
    evens[k] == sum_of(line, first + 2 * k, window.length) - limit
  }

  for k in 0..16 { odds[k] = evens[k] +% i32(changes[2 * k]) }
  prove every k in 0..16 {
    odds[k] == sum_of(line, first + 2 * k + 1, window.length) - limit
  }

  carry = Carry { strip: carry.strip + 1, sum: carry.sum +% through[15] }
  masks.bitmask_x32(k => (if k % 2 == 0 { evens[k / 2] } else { odds[k / 2] }) > 0)
}

inline fn running_sums(pairs: [i32; 16]) -> [i32; 16] {
  proved require every pair in pairs { -65_536 <= pair <= 65_536 }
  claim result[0] == pairs[0] and every k in 1..16 { result[k] == result[k - 1] + pairs[k] }

  plus_earlier(plus_earlier(plus_earlier(plus_earlier(pairs, 1), 2), 4), 8)
}

inline fn plus_earlier(sums: [i32; 16], distance: Int) -> [i32; 16] {
  proved require 0 < distance < 16 and every sum in sums { -(1 << 29) <= sum <= 1 << 29 }
  claim every k in 0..16 {
    result[k] == sums[k] + if k >= distance { sums[k - distance] } else { 0 }
  }

  var more = [i32(0); 16]
  for k in 0..16 {
    more[k] = sums[k] +% if k >= distance { sums[(k - distance) & 15] } else { 0 }
  }

  more
}
