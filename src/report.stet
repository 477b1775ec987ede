// Turns what the search found into a mask, reasons and losses.

import parallel
import ./search { Found }
import ./strips { Cells, has_lane, width }

// A cell has the reason of the first test that flagged it.
pub type Reason =
  | clean          // It isn't flagged.
  | known_bad      // The caller flagged it.
  | not_finite     // The reading is NaN or infinite.
  | blip           // It's over the threshold by itself.
  | time_run       // It's in a window along time that's over its limit.
  | frequency_run  // It's in such a window along frequency.
  | joined         // It's in a short gap between two of those last three.

// The mask and the reasons are in the readings' order. `lost` counts each channel's flagged cells,
// including the ones that came in flagged.
pub data Flags {
  times: Size,
  channels: Size,
  mask: List<Bool>,
  reasons: List<Reason>,
  lost: List<Int>,
}

pub fn Flags.reason(self, time: Int, channel: Int) -> Reason {
  require 0 <= time < @times, 0 <= channel < @channels

  @reasons[time * @channels + channel]
}

// Returns the share of a channel's cells that are flagged, from 0 to 1.
pub fn Flags.loss(self, channel: Int) -> F64 {
  require 0 <= channel < @channels

  F64(@lost[channel]) / F64(@times)
}

pub fn assemble(found: Found, known_bad: [Bool], times: Size, channels: Size) -> Flags {
  var reasons = List.filled(known_bad.size, Reason.clean), mask = List.filled(known_bad.size, false)
  parallel.each_index(times, time => {
    edit row = reasons.chunk(time, channels)
    paint(found.unusable, time, :not_finite, edit row)
    paint(found.blips, time, :blip, edit row)
    paint(found.time_runs, time, :time_run, edit row)
    paint(found.frequency_runs, time, :frequency_run, edit row)
    paint(found.joined, time, :joined, edit row)
    finish(known_bad.chunk(time, channels), edit row, edit mask.chunk(time, channels))
  })

  Flags { times, channels, mask, reasons, lost: count_lost(mask, times, channels) }
}

simd fn paint(cells: Cells, time: Size, reason: Reason, edit row: [Reason]) {
  for strip in 0..cells.shape.strips() {
    word = cells.strip(strip)[time]
    if word == 0 { continue }
    edit part = row.chunk_up_to(strip, width)
    for k in 0..part.size {
      part[k] = if has_lane(word, k) { reason } else { part[k] }
    }
  }
}

// The incoming flags go on last, straight from the caller's list, so no other step can lose one.
simd fn finish(known_bad: [Bool], edit reasons: [Reason], edit mask: [Bool]) {
  require reasons.size == known_bad.size, mask.size == known_bad.size

  for at in 0..known_bad.size {
    reasons[at] = if known_bad[at] { :known_bad } else { reasons[at] }
  }

  for at in 0..known_bad.size { mask[at] = reasons[at] is not :clean }
}

simd fn count_lost(mask: [Bool], times: Size, channels: Size) -> List<Int> {
  var lost = List.filled(channels, 0)
  for time in 0..times {
    row = mask.chunk(time, channels)
    for channel in 0..channels { lost[channel] += Int(row[channel]) }
  }

  lost
}
