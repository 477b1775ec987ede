// Smooths along frequency. A spectrum has a value for each channel, and NaN where there is none.

import ./median { Lanes, missing }
import ./strips { width }

pub fn in_strips(values: [F32]) -> List<Lanes> {
  padded = pad(values, values.size, 0, missing)
  List.filled_by(padded.size / width, strip => load(padded, strip * width))
}

inline fn load(values: [F32], at: Int) -> Lanes {
  require 0 <= at <= values.size - width

  var lanes = [missing; width]
  for k in 0..width { lanes[k] = values[at + k] }
  lanes
}

// Returns the median of the channels within `reach` of each one. A protected channel keeps its own
// value, and has no say in its neighbors'.
pub fn running_median(values: [F32], protected: [Bool], reach: Size) -> List<F32> {
  restore(medians_within(hide(values, protected), reach), values, protected)
}

// Does the same, but follows the slope of the band. On a slope that's steeper than the noise, a
// plain running median is just the middle channel's own value, streak and all.
pub fn smooth(levels: [F32], protected: [Bool], reach: Size) -> List<F32> {
  open = hide(levels, protected)
  rises = List.filled_by(open.size - 1, channel => open[channel + 1] - open[channel])
  slopes = medians_within(rises, reach).map(slope => if slope.is_finite() { slope } else { 0.0 })
  restore(medians_along(open, slopes, reach), levels, protected)
}

fn hide(values: [F32], protected: [Bool]) -> List<F32> {
  List.filled_by(values.size, at => if protected[at] { missing } else { values[at] })
}

fn restore(smoothed: [F32], own: [F32], protected: [Bool]) -> List<F32> {
  List.filled_by(own.size, at => if protected[at] { own[at] } else { smoothed[at] })
}

fn medians_within(values: [F32], reach: Size) -> List<F32> { medians_along(values, [], reach) }

// Carries the values within reach along the slopes to each channel, and takes their median. Slope
// c is the rise from channel c to the next, and is 0 past the end of the list.
simd fn medians_along(values: [F32], slopes: [F32], wanted_reach: Size) -> List<F32> {
  reach = min(wanted_reach, values.size)
  padded = pad(values, values.size, reach, missing)
  steps = pad(slopes, values.size, reach, 0.0)
  var rows = median.scratch(2 * reach + 1), medians = List<F32>()
  for first in 0..values.size by width {
    center = reach + first
    rows[0] = load(padded, center)

    // Each rise starts from its own channel, so a huge value elsewhere costs it no precision.
    var rise = [F32(0); width], fall = [F32(0); width]
    for distance in 1..=reach {
      step_up = load(steps, center + distance - 1)
      step_down = load(steps, center - distance)
      var above = load(padded, center + distance), below = load(padded, center - distance)
      for k in 0..width {
        rise[k] += step_up[k]
        fall[k] += step_down[k]
        above[k] -= rise[k]
        below[k] += fall[k]
      }

      rows[2 * distance - 1] = above
      rows[2 * distance] = below
    }

    medians.extend(median.of_rows(edit rows, 2 * reach + 1))
  }

  medians.truncate(values.size)
  medians
}

// Returns the values in whole strips of at least `size`, with `margin` more on each side.
fn pad(values: [F32], size: Size, margin: Size, filler: F32) -> List<F32> {
  var padded = List.filled(size.round_up(width) + 2 * margin, filler)
  padded[margin..margin + values.size].copy_from(values)
  padded
}
