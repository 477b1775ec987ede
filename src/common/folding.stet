// A spectrum with a strip in each lane, so that vector code can walk along 16 strips at once.

import ./lanes { Half, Lanes, missing }
import ./median
import ./strips { most_items, width }

// Row p has channel p of every strip.
pub type Folded { values: List<F32>, pub readonly pitch: Size }
  claim @values.size == width * @pitch

// It has room to read 16 strips from any of these on.
pub fn Folded.new(strips: Size) -> Folded {
  proved require strips <= most_items
  claim result.pitch == strips.round_up(16) + 16

  pitch = strips.round_up(16) + 16
  Folded { values: List.filled(width * pitch, 0.0), pitch }
}

// Returns a channel of 16 strips. It counts from the start of each, and may be in a later one.
pub inline fn Folded.get(self, strip: Int, channel: Int) -> Half {
  proved require strip >= 0 and channel >= 0 and strip + channel / width + 16 <= @pitch

  at = (channel & 31) * @pitch + strip + (channel >> 5)
  values = @values[at..at + 16]
  var lanes = [missing; 16]
  for k in 0..16 { lanes[k] = values[k] }
  lanes
}

pub inline fn Folded.set(edit self, strip: Int, channel: Int, lanes: Half) {
  proved require 0 <= strip <= @pitch - 16 and 0 <= channel < width

  at = channel * @pitch + strip
  edit values = @values[at..at + 16]
  for k in 0..16 { values[k] = lanes[k] }
}

pub simd fn Folded.of(strips: [Lanes]) -> Folded {
  proved require strips.size % 16 == 0
  claim result.pitch == strips.size + 16

  var folded = Folded.new(strips.size)
  for first in 0..strips.size by 16 {
    group = strips[first..first + 16]
    for side in 0..2 {
      var square = [[missing; 16]; 16]
      for at in 0..16 {
        for k in 0..16 { square[at][k] = group[at][16 * side + k] }
      }

      turned = transposed(square)
      for at in 0..16 { folded.set(first, 16 * side + at, turned[at]) }
    }
  }

  folded
}

// Turns a row for each channel back into 16 strips.
pub simd fn unfold(rows: [Half; width], edit strips: [Lanes]) {
  require strips.size == 16

  for side in 0..2 {
    var square = [[missing; 16]; 16]
    for at in 0..16 { square[at] = rows[16 * side + at] }
    turned = transposed(square)
    for at in 0..16 {
      for k in 0..16 { strips[at][16 * side + k] = turned[at][k] }
    }
  }
}

// Returns each row's median over its lanes, or NaN for a row with no values.
pub simd fn medians_across(rows: [Lanes]) -> List<F32> {
  claim result.size == rows.size

  var medians = List<F32>(), columns = [[missing; width]; width]
  medians.reserve(rows.size.round_up(width))
  for first in 0..rows.size by width {
    // If the rows run out, the last is repeated.
    for half in 0..2 {
      for side in 0..2 {
        var square = [[missing; 16]; 16]
        for at in 0..16 {
          row = min(first + 16 * half + at, rows.size - 1)
          for k in 0..16 { square[at][k] = rows[row][16 * side + k] }
        }

        turned = transposed(square)
        for at in 0..16 {
          for k in 0..16 { columns[16 * side + at][16 * half + k] = turned[at][k] }
        }
      }
    }

    medians.extend(median.of_rows(edit columns, width))
  }

  medians.truncate(rows.size)
  medians
}

inline fn transposed(square: [Half; 16]) -> [Half; 16] {
  swap_corners(swap_corners(swap_corners(swap_corners(square, 8), 4), 2), 1)
}

inline fn swap_corners(square: [Half; 16], side: Int) -> [Half; 16] {
  var swapped = [[missing; 16]; 16]
  for at in 0..16 {
    for k in 0..16 {
      swapped[at][k] = if (at & side) == (k & side) {
        square[at][k]
      } else {
        square[at ^ side][k ^ side]
      }
    }
  }

  swapped
}
