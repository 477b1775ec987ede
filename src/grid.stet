// The caller's readings, which are only ever borrowed for reading.

import masks
import ./median { Lanes, missing }
import ./strips { width }

// Both lists have all the channels of the first time, then those of the second, and so on.
// `known_bad` is empty if there are no incoming flags.
pub data Grid { power: [F32], known_bad: [Bool], times: Size, channels: Size }
  where times > 0
    and channels > 0
    and power.size == times * channels
    and (known_bad.size == power.size or known_bad.size == 0)

pub fn Grid.strips(self) -> Size { @channels.ceil_div(width) }

// One strip's cells, from some time on. Lanes that are past the last channel count as known bad.
pub type Column { power: [F32], known_bad: [Bool], stride: Size, flag_stride: Size, padding: u32 }

const no_flags = List.filled(width, false)

pub inline fn Grid.with_column(self, strip: Size, time: Size, count: Size, visit: fn(Column)) {
  first = strip * width
  at = time * @channels + first
  padding = strips.lanes_from(@channels - first)
  has_flags = not @known_bad.is_empty()
  if at + (count - 1) * @channels + width <= @power.size {
    visit(Column {
      power: @power[at..],
      known_bad: if has_flags { @known_bad[at..] } else { no_flags[..] },
      stride: @channels,
      flag_stride: if has_flags { @channels } else { 0 },
      padding,
    })
  } else {
    // The last lanes would be past the end of the caller's lists.
    power = copy_column(@power[at..], @channels, count, @channels - first, 0.0)
    known_bad = copy_column(
      @known_bad.last_items(@power.size - at),
      @channels,
      count,
      @channels - first,
      false,
    )
    visit(Column { power, known_bad, stride: width, flag_stride: width, padding })
  }
}

fn copy_column<T: Plain>(cells: [T], stride: Size, count: Size, lanes: Size, filler: T) -> List<T> {
  var copied = List.filled(count * width, filler)
  if cells.is_empty() { return copied }
  for step in 0..count {
    copied.chunk(step, width)[..lanes].copy_from(cells[step * stride..][..lanes])
  }

  copied
}

pub inline fn Column.readings(self, step: Size, across: Size = 0) -> Lanes {
  at = step * @stride + across
  power = @power[at..at + width]
  var lanes = [missing; width]
  for k in 0..width { lanes[k] = power[k] }
  lanes
}

pub inline fn Column.flags(self, step: Size) -> u32 {
  at = step * @flag_stride
  known_bad = @known_bad[at..at + width]
  masks.bitmask_x32(k => known_bad[k]) | @padding
}

// Callers go down a strip and then start on the next, which the processor can't foresee.
pub inline fn Column.prefetch(self, step: Size) {
  @power.prefetch(step * @stride + 2 * width)
  @power.prefetch(step * @stride + 2 * width + width / 2)
  @known_bad.prefetch(step * @flag_stride + 3 * width)
}

pub inline fn Column.prefetch_readings(self, step: Size, across: Size) {
  @power.prefetch(step * @stride + across)
  @power.prefetch(step * @stride + across + width / 2)
}

pub inline fn not_finite(readings: Lanes) -> u32 {
  ~masks.bitmask_x32(k => readings[k].is_finite())
}
