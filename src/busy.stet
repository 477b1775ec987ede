// Drops the rest of a time that's badly spoiled, since the receiver was overloaded then.

import ./report { Reason }
import ./strips { has_channel, has_lane, width }

inline fn is_spoiled(reason: Reason) -> Bool {
  reason is :above_bandpass | :blip | :time_run | :frequency_run | :joined
}

// The cells that tell nothing of the sky are left out of both sides of a time's share.
inline fn is_counted(reason: Reason) -> Bool {
  reason is not :known_bad | :not_finite | :uncalibrated
}

// The rule for a busy time, which shares no code with `is_busy`.
spec fn is_over_share(row: [Reason], busy_share: F64) -> Bool {
  spoiled =
    row.count(reason => reason is :above_bandpass | :blip | :time_run | :frequency_run | :joined)
  counted = row.count(reason => reason is not :known_bad | :not_finite | :uncalibrated)
  counted > 0 and F64(spoiled) / F64(counted) > busy_share
}

// Flags the clean cells of one time, if it's busy. `lines` has the protected channels. Those count
// toward the share, but are left alone, since nothing in another channel may get one flagged.
pub simd fn drop_if_busy(edit row: [Reason], edit mask: [Bool], lines: [u32], busy_share: F64) {
  proved require mask.size == row.size and lines.size == row.size.ceil_div(width)
  proved require report.agree(row, mask)
  claim report.agree(row, mask)
  claim every channel, before in old row {
    is_dropped =
      is_over_share(old row, busy_share) and before == :clean and not has_channel(lines, channel)
    row[channel] == if is_dropped { :busy_time } else { before }
  }

  if not is_busy(row, busy_share) { return }
  for strip, word in lines {
    // A whole strip is done apart, so that it gets vector code.
    if (strip + 1) * width <= row.size {
      drop_clean(edit row.chunk(strip, width), word, width)
    } else {
      drop_clean(edit row[strip * width..], word, row.size - strip * width)
    }
  }

  for channel, reason in row { mask[channel] = reason != :clean }
}

inline fn is_busy(row: [Reason], busy_share: F64) -> Bool {
  claim result == is_over_share(row, busy_share)

  var spoiled = 0, counted = 0
  for reason in row {
    spoiled += Int(is_spoiled(reason))
    counted += Int(is_counted(reason))
  }

  // Multiplying instead would break ties: 0.29 times 100 rounds to just under 29.
  counted > 0 and F64(spoiled) / F64(counted) > busy_share
}

inline fn drop_clean(edit reasons: [Reason], protected: u32, count: Size) {
  proved require reasons.size == count and count <= width

  for k in 0..count {
    is_dropped = (not has_lane(protected, k)) & (reasons[k] == :clean)
    reasons[k] = if is_dropped { :busy_time } else { reasons[k] }
  }
}

// So a lower share only adds flags, since `drop_if_busy` changes nothing but clean cells.
pub proof fn stays_busy_at_a_lower_share(row: [Reason], lower: F64, higher: F64) {
  require lower <= higher, is_over_share(row, higher)
  claim is_over_share(row, lower)
}
