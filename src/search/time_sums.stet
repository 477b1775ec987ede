// Adds up every window along time in one strip, and finds those that are over their limit.

import masks
import ../common/strips { Lane, Step, Words, depth, has_lane, width }
import ./model { is_over, sum_is_bounded, sum_of, worth }
import ./tile { Marks, Scores, Sums, Window, counted }

// One strip's patches for `count` times. `places` has where each one's scores are.
pub data Patches { scores: [Scores], places: [Size], marks: [Marks], stride: Size, count: Size }

pub spec fn Patches.has_layers(self, layers: Int) -> Bool {
  layers <= @places.size
    and (layers - 1) * @stride < @marks.size
    and every place in @places { place < @scores.size }
}

// What each cell of one channel adds to a window.
pub spec fn Patches.line(self, window: Window, lane: Lane) -> List<Int> {
  opaque

  claim result.size == @places.size * depth and model.are_scores(result)

  range_list(0, @places.size * depth).map(time => @worth_at(window, time, lane))
}

spec fn Patches.worth_at(self, window: Window, time: Int, lane: Lane) -> Int {
  (layer, step) = (time / depth, time % depth)
  if time < 0 or not @has_layers(layer + 1) { return 0 }
  marks = @marks[layer * @stride]
  (in_runs, flagged) = (marks.by_time[step], marks.by_frequency[step])
  worth(
    @scores[@places[layer]][step][lane],
    has_lane(in_runs, lane),
    has_lane(flagged, lane),
    window.threshold,
  )
}

// Each lane has the sum of the `length` cells before `time`, or as much of it as 16 bits hold.
spec fn Patches.add_up_to(self, sums: Sums, window: Window, time: Int, length: Int) -> Bool {
  every k in 0..width {
    sums[k] == min(sum_of(@line(window, k), time - length, length), 32_767)
  }
}

// Bit k says whether the window that ends at this time in lane k is over its limit.
spec fn Patches.end_at(self, word: u32, window: Window, time: Int) -> Bool {
  every k in 0..width {
    has_lane(word, k) == is_over(@line(window, k), time + 1 - window.length, window)
  }
}

// That's so for every window that fits, and that ends before this time.
spec fn Patches.end_before(self, ends: [Words], window: Window, end: Int) -> Bool {
  every time in window.length - 1..min(end, min(@count, ends.size * depth)) {
    @end_at(ends[time / depth][time % depth], window, time)
  }
}

spec fn Patches.fit_in_16_bits(self, window: Window) -> Bool {
  window.length <= 4 or every k in 0..width { model.fours_fit(@line(window, k)) }
}

inline fn Patches.values(self, window: Window, layer: Size, step: Step) -> Sums {
  proved require @has_layers(layer + 1)
  claim every k in 0..width {
    result[k] == sum_of(@line(window, k), layer * depth + step, 1)
  }

  claim every value in result { -8192 <= value <= 8193 }

  (rows, marks) = (@scores[@places[layer]], @marks[layer * @stride])
  counted(rows[step], marks.by_time[step], marks.by_frequency[step], i16(window.threshold))
}

// The sums of the last cell, and of the last few pairs and fours.
data Recent {
  one: Sums = [0; width],
  twos: [Sums; 2] = [[0; width]; 2],
  fours: [Sums; 4] = [[0; width]; 4],
}

spec fn Recent.is_before(self, time: Int, patches: Patches, window: Window) -> Bool {
  patches.add_up_to(@one, window, time, 1)
    and (every at in 0..2 { patches.add_up_to(@twos[at], window, time - 1 + at, 2) })
    and every at in 0..4 { patches.add_up_to(@fours[at], window, time - 3 + at, 4) }
}

// Adds up a short window in 16 bits. The length is given apart, so that it's a constant.
pub inline fn by_doubling(patches: Patches, window: Window, length: Int, edit ends: [Words]) {
  proved require patches.has_layers(ends.size) and length == window.length and length is 2 | 4 | 8
  claim if patches.fit_in_16_bits(window) { patches.end_before(ends, window, patches.count) }

  var recent = Recent {}
  for layer in 0..ends.size {
    invariant layer * depth >= patches.count or recent.is_before(layer * depth, patches, window)
    invariant if patches.fit_in_16_bits(window) { patches.end_before(ends, window, layer * depth) }

    for half in 0..2 {
      invariant layer * depth >= patches.count
        or recent.is_before(layer * depth + 8 * half, patches, window)
      invariant if patches.fit_in_16_bits(window) {
        patches.end_before(ends, window, layer * depth + 8 * half)
      }

      if layer * depth + 8 * half >= patches.count { break }
      spec first = layer * depth + 8 * half
      for step in 0..8 {
        invariant if patches.fit_in_16_bits(window) {
          patches.end_before(ends, window, first + step)
        }

        ends[layer][8 * half + step] = recent.add(patches, window, length, layer, 8 * half + step)
      }
    }
  }
}

// Takes in the next time, and returns the lanes whose window is then over its limit. Four cells fit
// in 16 bits, since windows of two have flagged any pair at full scale. Eight don't, so there we
// compare how far each four is from half of the limit.
inline fn Recent.add(
  edit self,
  patches: Patches,
  window: Window,
  length: Int,
  layer: Size,
  step: Step,
) -> u32 {
  spec time = layer * depth + step

  proved require patches.has_layers(layer + 1) and length == window.length and length is 2 | 4 | 8
  proved require @is_before(time, patches, window)
  claim @is_before(time + 1, patches, window)
  claim if patches.fit_in_16_bits(window) and time >= length - 1 {
    patches.end_at(result, window, time)
  }

  limit = i16(min(length, 4) * window.threshold)
  entering = patches.values(window, layer, step)
  two = plus(entering, @one)

  (four, earlier) = (plus(two, @twos[0]), @fours[0])
  prove patches.add_up_to(four, window, time + 1, 4) by {
    doubles(patches, window, time + 1, 2, two, @twos[0])
  }

  prove patches.add_up_to(earlier, window, time - 3, 4)
  self = Recent {
    one: entering,
    twos: [@twos[1], two],
    fours: [@fours[1], @fours[2], @fours[3], four],
  }

  masks.bitmask_x32(k => match length {
    2 => two[k] > limit
    4 => four[k] > limit
    else => four[k].saturating_sub(limit) > limit.saturating_sub(earlier[k])
  })
}

proof fn doubles(
  patches: Patches,
  window: Window,
  time: Int,
  length: Int,
  later: Sums,
  earlier: Sums,
) {
  require 1 <= length <= 2
  require patches.add_up_to(later, window, time, length),
    patches.add_up_to(earlier, window, time - length, length)
  claim patches.add_up_to(plus(later, earlier), window, time, 2 * length)
}

inline fn plus(a: Sums, b: Sums) -> Sums {
  claim every k in 0..width { result[k] == (Int(a[k]) + b[k]).clamp(-32_768, 32_767) }

  var sums = [i16(0); width]
  for k in 0..width { sums[k] = a[k].saturating_add(b[k]) }
  sums
}

// Each lane has the sum of the window that ends just before this time.
spec fn Patches.run_to(self, sums: [i32; width], window: Window, time: Int) -> Bool {
  every k in 0..width {
    sums[k] == sum_of(@line(window, k), time - window.length, window.length)
  }
}

spec fn Patches.have_at(self, values: Sums, window: Window, time: Int) -> Bool {
  every k in 0..width {
    values[k] == sum_of(@line(window, k), time, 1) and -8192 <= values[k] <= 8193
  }
}

// A patch's values, at some of its steps, are those of this layer.
spec fn Patches.have_in(
  self,
  kept: [Sums; depth],
  window: Window,
  layer: Int,
  from: Int,
  to: Int,
) -> Bool {
  every step in max(from, 0)..min(to, depth) { @have_at(kept[step], window, layer * depth + step) }
}

// `values` is a ring of the layers that are in the window. The claims show that nothing wraps here.
// The operators only leave out the guards.
pub simd fn by_running_sum(
  patches: Patches,
  window: Window,
  edit values: [[Sums; depth]],
  edit ends: [Words],
) {
  proved require patches.has_layers(ends.size) and window.length % depth == 0
  proved require window.length / depth <= min(values.size, ends.size)
  claim patches.end_before(ends, window, patches.count)

  (span, limit) = (window.length / depth, i32(window.limit()))
  var sums = [i32(0); width]
  for layer in 0..span {
    add_layer(patches, window, layer, edit values[layer], edit sums)
  }

  ends[span - 1][depth - 1] = masks.bitmask_x32(k => sums[k] > limit)
  var oldest: Size = 0
  for layer in span..ends.size {
    invariant oldest < span and patches.end_before(ends, window, layer * depth)
    invariant layer * depth >= patches.count or patches.run_to(sums, window, layer * depth)
    invariant layer * depth >= patches.count or every at in 0..span {
      patches.have_in(
        values[at],
        window,
        layer + at - oldest - if at < oldest { 0 } else { span },
        0,
        depth,
      )
    }

    if layer * depth >= patches.count { break }
    slide_layer(patches, window, layer, edit values[oldest], edit sums, edit ends[layer])
    oldest = if oldest + 1 == span { 0 } else { oldest + 1 }
  }
}

// Takes in a layer of the first window.
inline fn add_layer(
  patches: Patches,
  window: Window,
  layer: Size,
  edit kept: [Sums; depth],
  edit sums: [i32; width],
) {
  proved require patches.has_layers(layer + 1) and (layer + 1) * depth <= window.length
  proved require patches.run_to(sums, window, layer * depth)
  claim patches.run_to(sums, window, (layer + 1) * depth)
    and patches.have_in(kept, window, layer, 0, depth)

  for pair in 0..depth / 2 {
    invariant patches.run_to(sums, window, layer * depth + 2 * pair)

    first = patches.values(window, layer, 2 * pair)
    second = patches.values(window, layer, 2 * pair + 1)
    kept[2 * pair] = first
    kept[2 * pair + 1] = second
    proof sums_fit(patches, window, layer * depth + 2 * pair + 2)
    for k in 0..width { sums[k] = sums[k] +% i32(first[k] +% second[k]) }
  }
}

// Moves the window on through a layer, which takes the place of the one that's `kept`.
inline fn slide_layer(
  patches: Patches,
  window: Window,
  layer: Size,
  edit kept: [Sums; depth],
  edit sums: [i32; width],
  edit ends: Words,
) {
  spec first = layer * depth

  proved require patches.has_layers(layer + 1) and window.length % depth == 0
  proved require patches.run_to(sums, window, first)
    and patches.have_in(kept, window, layer - window.length / depth, 0, depth)
  claim first + depth >= patches.count
    or (patches.run_to(sums, window, first + depth)
      and patches.have_in(kept, window, layer, 0, depth))
  claim every step in 0..min(depth, patches.count - first) {
    patches.end_at(ends[step], window, first + step)
  }

  limit = i32(window.limit())
  for half in 0..2 {
    if half == 1 and layer * depth + 8 >= patches.count { break }
    for step in 0..8 {
      invariant patches.have_slid(window, layer, 8 * half + step, kept, sums, ends)

      at = 8 * half + step
      (entering, leaving) = (patches.values(window, layer, at), kept[at])
      proof sums_fit(patches, window, first + at + 1)
      for k in 0..width { sums[k] = sums[k] +% i32(entering[k] -% leaving[k]) }
      prove patches.run_to(sums, window, first + at + 1)
      kept[at] = entering
      ends[at] = masks.bitmask_x32(k => sums[k] > limit)
    }
  }
}

spec fn Patches.have_slid(
  self,
  window: Window,
  layer: Int,
  steps: Int,
  kept: [Sums; depth],
  sums: [i32; width],
  ends: Words,
) -> Bool {
  @run_to(sums, window, layer * depth + steps)
    and @have_in(kept, window, layer, 0, steps)
    and @have_in(kept, window, layer - window.length / depth, steps, depth)
    and every step in 0..min(steps, depth) { @end_at(ends[step], window, layer * depth + step) }
}

proof fn sums_fit(patches: Patches, window: Window, time: Int) {
  claim every k in 0..width {
    -8192 * 131_072
      <= sum_of(patches.line(window, k), time - window.length, window.length)
      <= 8193 * 131_072
  }

  prove every k in 0..width {
    -8192 * window.length
      <= sum_of(patches.line(window, k), time - window.length, window.length)
      <= 8193 * window.length
  } by {
    sum_is_bounded(patches.line(window, k), time - window.length, window.length)
  }
}
