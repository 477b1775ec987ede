// Drops the rest of a time that's badly spoiled, since the receiver was overloaded then.

import ./report { Reason }
import ./strips { has_lane, width }

inline fn is_spoiled(reason: Reason) -> Bool {
  reason is :above_bandpass | :blip | :time_run | :frequency_run | :joined
}

// The cells that tell nothing of the sky are left out of both sides of a time's share.
inline fn is_counted(reason: Reason) -> Bool {
  reason is not :known_bad | :not_finite | :uncalibrated
}

// Flags the clean cells of one time, if it's busy. `lines` has the protected channels. Those count
// toward the share, but are left alone, since nothing in another channel may get one flagged.
pub simd fn drop_if_busy(edit row: [Reason], edit mask: [Bool], lines: [u32], busy_share: F64) {
  proved require mask.size == row.size and lines.size == row.size.ceil_div(width)

  if not is_busy(row, busy_share) { return }
  for strip, word in lines {
    // A whole strip is done apart, so that it gets vector code.
    if (strip + 1) * width <= row.size {
      drop_clean(edit row.chunk(strip, width), word, width)
    } else {
      drop_clean(edit row[strip * width..], word, row.size - strip * width)
    }
  }

  for channel, reason in row { mask[channel] = reason != :clean }
}

inline fn is_busy(row: [Reason], busy_share: F64) -> Bool {
  var spoiled = 0, counted = 0
  for reason in row {
    spoiled += Int(is_spoiled(reason))
    counted += Int(is_counted(reason))
  }

  // Multiplying instead would break ties: 0.29 times 100 rounds to just under 29.
  counted > 0 and F64(spoiled) / F64(counted) > busy_share
}

inline fn drop_clean(edit reasons: [Reason], protected: u32, count: Size) {
  proved require reasons.size == count and count <= width

  for k in 0..count {
    is_dropped = (not has_lane(protected, k)) & (reasons[k] == :clean)
    reasons[k] = if is_dropped { :busy_time } else { reasons[k] }
  }
}
