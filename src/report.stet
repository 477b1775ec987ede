// Turns what the search found into a mask, reasons and losses.

import masks
import parallel
import ./search { Found }
import ./strips { Cells, has_lane, width }

// A cell has the reason of the first test that flagged it.
pub type Reason =
  | clean          // It isn't flagged.
  | known_bad      // The caller flagged it.
  | not_finite     // The reading is NaN or infinite.
  | blip           // It's over the threshold by itself.
  | time_run       // It's in a window along time that's over its limit.
  | frequency_run  // It's in such a window along frequency.
  | joined         // It's in a short gap between two of those last three.

// The mask and the reasons are in the readings' order. `lost` counts each channel's flagged cells,
// including the ones that came in flagged.
pub data Flags {
  times: Size,
  channels: Size,
  mask: List<Bool>,
  reasons: List<Reason>,
  lost: List<Int>,
}

pub fn Flags.reason(self, time: Int, channel: Int) -> Reason {
  require 0 <= time < @times, 0 <= channel < @channels

  @reasons[time * @channels + channel]
}

// Returns the share of a channel's cells that are flagged, from 0 to 1.
pub fn Flags.loss(self, channel: Int) -> F64 {
  require 0 <= channel < @channels

  F64(@lost[channel]) / F64(@times)
}

spec fn is_finished(is_known_bad: Bool, reason: Reason, is_masked: Bool) -> Bool {
  is_masked == (reason != :clean) and (not is_known_bad or reason == :known_bad)
}

pub fn assemble(found: Found, known_bad: [Bool], times: Size, channels: Size) -> Flags {
  require channels > 0, known_bad.size == times * channels
  claim result.mask.size == known_bad.size and result.reasons.size == known_bad.size
  claim every at in 0..known_bad.size {
    is_finished(known_bad[at], result.reasons[at], result.mask[at])
  }

  var reasons = List.filled(known_bad.size, Reason.clean), mask = List.filled(known_bad.size, false)
  bands = times.ceil_div(width)
  band_size = width * channels
  var counts = List.filled(bands * channels, u8(0))
  parallel.each_index(bands, band => {
    start = band * width
    edit band_reasons = reasons.chunk_up_to(band, band_size)
    edit band_mask = mask.chunk_up_to(band, band_size)
    paint(found.unusable, :not_finite, start, edit band_reasons)
    paint(found.blips, :blip, start, edit band_reasons)
    paint(found.time_runs, :time_run, start, edit band_reasons)
    paint(found.frequency_runs, :frequency_run, start, edit band_reasons)
    paint(found.joined, :joined, start, edit band_reasons)
    finish(known_bad.chunk_up_to(band, band_size), edit band_reasons, edit band_mask)
    count_band(band_mask, edit counts.chunk(band, channels))
  })

  var lost = List.filled(channels, 0)
  for band_counts in counts.chunks(channels) {
    for channel, count in band_counts { lost[channel] += count }
  }

  Flags { times, channels, mask, reasons, lost }
}

// Writes the reasons of up to 32 times from `start` on, a tile at a time.
simd fn paint(cells: Cells, reason: Reason, start: Size, edit reasons: [Reason]) {
  channels = cells.shape.lanes
  stride = cells.shape.stride()
  for strip in 0..cells.shape.strips() {
    first = strip * width
    tile = strip * stride + start
    cells.words.prefetch(tile + 4 * stride)
    cells.words.prefetch(tile + 4 * stride + width / 2)
    words = cells.words[tile..tile + width]
    var steps = u64(masks.bitmask_x32(step => words[step] != 0))
    while steps != 0 {
      step = masks.first_set_bit(steps)
      steps = masks.clear_first_set_bit(steps)
      word = words[step]
      at = step * channels + first
      if first + width <= channels {
        edit row = reasons[at..at + width]
        for k in 0..width {
          row[k] = if has_lane(word, k) { reason } else { row[k] }
        }
      } else {
        for k in 0..channels - first {
          if has_lane(word, k) { reasons[at + k] = reason }
        }
      }
    }
  }
}

// The incoming flags go on last, straight from the caller's list, so no other step can lose one.
simd fn finish(known_bad: [Bool], edit reasons: [Reason], edit mask: [Bool]) {
  require reasons.size == known_bad.size, mask.size == known_bad.size
  claim every at in 0..known_bad.size { is_finished(known_bad[at], reasons[at], mask[at]) }

  for at in 0..known_bad.size {
    reasons[at] = if known_bad[at] { :known_bad } else { reasons[at] }
  }

  for at in 0..known_bad.size { mask[at] = reasons[at] is not :clean }
}

// A band has at most 32 times, so a count can't wrap.
simd fn count_band(mask: [Bool], edit counts: [u8]) {
  for row in mask.chunks(counts.size) {
    for channel in 0..counts.size { counts[channel] = counts[channel] +% u8(row[channel]) }
  }
}
