// The caller's readings, which are only ever borrowed for reading.

import masks
import ../survey/rounding { Rounded }
import ./lanes { Lanes, load, not_finite }
import ./strips { Range, width }

// Both lists have all the channels of the first time, then those of the second, and so on.
// `known_bad` is empty if there are no incoming flags. `rounded` has an item for each strip, or is
// empty if no channel is rounded.
pub data Grid {
  power: [F32],
  known_bad: [Bool],
  times: Size,
  channels: Size,
  rounded: [Rounded] = none_rounded,
}
  where times > 0
    and channels > 0
    and power.size == times * channels
    and (known_bad.size == power.size or known_bad.size == 0)

const none_rounded: List<Rounded> = []

pub fn Grid.strips(self) -> Size { @channels.ceil_div(width) }

pub fn Grid.reading(self, time: Size, channel: Size) -> F32 {
  proved require time < @times and channel < @channels

  @power[time * @channels + channel]
}

pub fn Grid.dithered(self, time: Size, channel: Size) -> F32 {
  proved require time < @times and channel < @channels

  rounded = @rounded.get(channel / width) else return @reading(time, channel)
  rounded.dithered(@reading(time, channel), time, channel / width, channel % width)
}

pub fn Grid.is_usable(self, time: Size, channel: Size) -> Bool {
  proved require time < @times and channel < @channels

  (@known_bad.is_empty() or not @known_bad[time * @channels + channel])
    and @reading(time, channel).is_finite()
}

pub inline fn Grid.usable_lanes(self, time: Size, strip: Size) -> u32 {
  proved require time < @times and strip < @strips()

  if (strip + 1) * width <= @channels {
    columns = @columns(strip, time)
    return ~(columns.flags(0, 0) | not_finite(columns.readings(0, 0)))
  }

  var word: u32 = 0
  for k in 0..@channels - strip * width { word |= u32(@is_usable(time, strip * width + k)) << k }
  word
}

// Whether any of those lanes is usable. Where they're all known bad, no reading is fetched.
pub inline fn Grid.has_usable(self, time: Size, strip: Size, lanes: u32) -> Bool {
  proved require time < @times and strip < @strips()

  if (strip + 1) * width <= @channels and (lanes & ~@columns(strip, time).flags(0, 0)) == 0 {
    return false
  }

  (lanes & @usable_lanes(time, strip)) != 0
}

// Some neighboring strips' cells, from some time on. Lanes that are past the last channel count as
// known bad.
pub type Columns { power: [F32], known_bad: [Bool], stride: Size }

pub spec fn Columns.has(self, step: Int, across: Int) -> Bool {
  step * @stride + across + width <= @power.size
    and (@known_bad.size == 0 or @known_bad.size == @power.size)
}

// Only whole strips can be read from these.
pub inline fn Grid.columns(self, strip: Size, time: Size) -> Columns {
  proved require time < @times and (strip + 1) * width <= @channels

  at = time * @channels + strip * width
  Columns {
    power: @power[at..],
    known_bad: @known_bad.last_items(@power.size - at),
    stride: @channels,
  }
}

// Visits the wanted strips at `count` times, in parts that count from the first of those strips.
pub inline fn Grid.each_part(
  self,
  wanted: Range,
  time: Size,
  count: Size,
  visit: fn(Columns, Range),
) {
  require wanted.start < wanted.end <= @strips(), time < time + count <= @times

  whole = min(wanted.end, @channels / width) - wanted.start
  if whole > 0 {
    visit(@columns(wanted.start, time), Range { start: 0, end: whole })
  }

  // The last strip may be short, so it's copied out.
  if whole < wanted.size() {
    (power, known_bad) = @copy_short_strip(time, count)
    columns = Columns { power, known_bad, stride: width }
    visit(columns, Range { start: whole, end: whole + 1 })
  }
}

fn Grid.copy_short_strip(self, time: Size, count: Size) -> (List<F32>, List<Bool>) {
  proved require time < time + count <= @times
  claim result.0.size == count * width and result.1.size == count * width

  lanes = @channels % width
  var power = List.filled(count * width, F32(0)), known_bad = List.filled(count * width, true)
  for step in 0..count {
    (from, to) = ((time + step + 1) * @channels - lanes, step * width)
    for k in 0..lanes {
      power[to + k] = @power[from + k]
      known_bad[to + k] = not @known_bad.is_empty() and @known_bad[from + k]
    }
  }

  (power, known_bad)
}

// `across` counts channels from the start of the first strip.
pub inline fn Columns.readings(self, step: Size, across: Size) -> Lanes {
  proved require @has(step, across)

  load(@power, step * @stride + across)
}

pub inline fn Columns.flags(self, step: Size, across: Size) -> u32 {
  proved require @has(step, across)

  if @known_bad.is_empty() { return 0 }
  at = step * @stride + across
  known_bad = @known_bad[at..at + width]
  masks.bitmask_x32(k => known_bad[k])
}

// Callers go down a strip and then start on the next, which the processor can't foresee.
pub inline fn Columns.prefetch(self, step: Size, across: Size) {
  proved require @has(step, across)

  @power.prefetch(step * @stride + across + 2 * width)
  @power.prefetch(step * @stride + across + 2 * width + width / 2)
}

pub inline fn Columns.prefetch_flags(self, step: Size, across: Size) {
  proved require @has(step, across)

  @known_bad.prefetch(step * @stride + across + 4 * width)
}
