// Drops the rest of a time that's badly spoiled, since the receiver was overloaded then.

import ../common/strips { has_channel, has_lane, width }
import ./report { Reason }

inline fn is_spoiled(reason: Reason) -> Bool {
  reason is :above_bandpass | :blip | :time_run | :frequency_run | :joined
}

// The cells that tell nothing of the sky are left out of both sides of a time's share.
inline fn is_counted(reason: Reason) -> Bool {
  reason is not :known_bad | :not_finite | :uncalibrated
}

// These count the unprotected cells before channel `end`, and share no code with `is_busy`.
spec fn spoiled_before(row: [Reason], protected: [u32], end: Int) -> Int {
  claim 0 <= result <= max(end, 0)

  if not (0 < end <= row.size) { return 0 }
  is_one = row[end - 1] is :above_bandpass | :blip | :time_run | :frequency_run | :joined
  spoiled_before(row, protected, end - 1) + Int(is_one and not has_channel(protected, end - 1))
}

spec fn counted_before(row: [Reason], protected: [u32], end: Int) -> Int {
  claim 0 <= result <= max(end, 0)

  if not (0 < end <= row.size) { return 0 }
  is_one = row[end - 1] is not :known_bad | :not_finite | :uncalibrated
  counted_before(row, protected, end - 1) + Int(is_one and not has_channel(protected, end - 1))
}

// The rule for a busy time.
spec fn is_over_share(row: [Reason], protected: [u32], busy_share: F64) -> Bool {
  (spoiled, counted) =
    (spoiled_before(row, protected, row.size), counted_before(row, protected, row.size))
  counted > 0 and F64(spoiled) / F64(counted) > busy_share
}

// Flags the clean cells of one time, if it's busy. The protected channels have no say in the share
// and are left alone, so no flag spreads to or from one.
pub simd fn drop_if_busy(edit row: [Reason], edit mask: [Bool], protected: [u32], busy_share: F64) {
  proved require mask.size == row.size and protected.size == row.size.ceil_div(width)
  proved require report.agree(row, mask)
  claim report.agree(row, mask)
  claim every channel, before in old row {
    is_dropped = is_over_share(old row, protected, busy_share)
      and before == :clean
      and not has_channel(protected, channel)
    row[channel] == if is_dropped { :busy_time } else { before }
  }

  if not is_busy(row, protected, busy_share) { return }
  for strip, word in protected {
    strips.with_size(strip, row.size, size => drop_clean(edit row[strip * width..][..size], word))
  }

  for channel, reason in row { mask[channel] = reason != :clean }
}

inline fn is_busy(row: [Reason], protected: [u32], busy_share: F64) -> Bool {
  proved require protected.size == row.size.ceil_div(width)
  claim result == is_over_share(row, protected, busy_share)

  var spoiled = 0, counted = 0
  for strip in 0..protected.size {
    invariant spoiled == spoiled_before(row, protected, min(strip * width, row.size))
    invariant counted == counted_before(row, protected, min(strip * width, row.size))

    more = strips.with_size(strip, row.size, size => count_strip(row, protected, strip, size))
    spoiled += Int(more.0)
    counted += Int(more.1)
  }

  // Multiplying instead would break ties: 0.29 times 100 rounds to just under 29.
  counted > 0 and F64(spoiled) / F64(counted) > busy_share
}

// Returns how many of a strip's unprotected cells are spoiled, and how many are counted.
inline fn count_strip(row: [Reason], protected: [u32], strip: Size, size: Size) -> (u8, u8) {
  spec start = strip * width

  proved require strip < protected.size and size <= width and start + size <= row.size
  claim result.0 <= result.1 <= size
  claim result.0
    == spoiled_before(row, protected, start + size) - spoiled_before(row, protected, start)
  claim result.1
    == counted_before(row, protected, start + size) - counted_before(row, protected, start)

  (reasons, word) = (row[strip * width..strip * width + size], protected[strip])
  var spoiled: u8 = 0, counted: u8 = 0
  for k in 0..size {
    invariant spoiled
      == spoiled_before(row, protected, start + k) - spoiled_before(row, protected, start)
    invariant counted
      == counted_before(row, protected, start + k) - counted_before(row, protected, start)

    spoiled += u8((not has_lane(word, k)) & is_spoiled(reasons[k]))
    counted += u8((not has_lane(word, k)) & is_counted(reasons[k]))
  }

  (spoiled, counted)
}

inline fn drop_clean(edit reasons: [Reason], protected: u32) {
  proved require reasons.size <= width

  for k in 0..reasons.size {
    is_dropped = (not has_lane(protected, k)) & (reasons[k] == :clean)
    reasons[k] = if is_dropped { :busy_time } else { reasons[k] }
  }
}

// So a lower share only adds flags, since `drop_if_busy` changes nothing but clean cells.
pub proof fn stays_busy_at_a_lower_share(row: [Reason], protected: [u32], lower: F64, higher: F64) {
  require lower <= higher, is_over_share(row, protected, higher)
  claim is_over_share(row, protected, lower)
}

// What a protected channel holds never changes whether a time is busy.
pub proof fn protected_cells_have_no_say(
  row: [Reason],
  other: [Reason],
  protected: [u32],
  share: F64,
) {
  require row.size == other.size
  require every channel in 0..row.size {
    has_channel(protected, channel) or row[channel] == other[channel]
  }

  claim is_over_share(row, protected, share) == is_over_share(other, protected, share)

  prove every end in 0..row.size + 1 {
    spoiled_before(row, protected, end) == spoiled_before(other, protected, end)
      and counted_before(row, protected, end) == counted_before(other, protected, end)
  }
}
