// Counts each channel's flagged cells. They're counted in the finished mask, so the two can't
// differ.

// How many of a mask's first few times have a flag in this channel.
pub spec fn flagged_in(mask: [Bool], channels: Int, channel: Int, times: Int) -> Int {
  claim 0 <= result <= max(times, 0)

  range_list(0, times).count(time => mask.get(time * channels + channel) == true)
}

// The counts of this many times fit in a byte.
pub const most_times = 255

pub spec fn are_counts(counts: [u8], mask: [Bool], channels: Int, times: Int) -> Bool {
  counts.size == channels and every channel in 0..channels {
    counts[channel] == flagged_in(mask, channels, channel, times)
  }
}

// Counts some more of a mask's times.
pub simd fn add_times(edit counts: [u8], mask: [Bool], from: Size, to: Size) {
  proved require from <= to <= most_times and to * counts.size <= mask.size
  proved require are_counts(counts, mask, counts.size, from)
  claim are_counts(counts, mask, counts.size, to)

  for time in from..to {
    invariant are_counts(counts, mask, counts.size, time)

    add_row(edit counts, mask.chunk(time, counts.size))
  }
}

inline fn add_row(edit counts: [u8], row: [Bool]) {
  require row.size == counts.size
  proved require every count in counts { count < most_times }
  claim every channel in 0..row.size {
    counts[channel] == (old counts)[channel] + Int(row[channel])
  }

  for channel, edit count in counts { count = count +% u8(row[channel]) }
}

pub simd fn add_counts(edit lost: [Int], counts: [u8]) {
  require counts.size == lost.size
  proved require every total in lost { total <= Int.max_value() - most_times }
  claim every channel in 0..lost.size { lost[channel] == (old lost)[channel] + counts[channel] }

  for channel, edit total in lost { total = total +% Int(counts[channel]) }
}

// A count can be carried on in a part of the mask that starts at a later time.
pub proof fn counts_add_up(
  mask: [Bool],
  part: [Bool],
  channels: Int,
  channel: Int,
  earlier: Int,
  later: Int,
) {
  require 0 <= channel < channels, earlier >= 0, later >= 0
  require later * channels <= part.size, earlier * channels + later * channels <= mask.size
  require every at in 0..later * channels { part[at] == mask[earlier * channels + at] }
  claim flagged_in(mask, channels, channel, earlier + later)
    == flagged_in(mask, channels, channel, earlier) + flagged_in(part, channels, channel, later)

  if later > 0 {
    counts_add_up(mask, part, channels, channel, earlier, later - 1)
  }
}
