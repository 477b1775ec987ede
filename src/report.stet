// Turns what the search found into a mask, reasons and losses.

import parallel
import ./search { Found }
import ./strips { depth, width }
import ./tile { Marks }

// A cell has the reason of the first test that flagged it.
pub type Reason =
  | clean          // It isn't flagged.
  | known_bad      // The caller flagged it.
  | not_finite     // The reading is NaN or infinite.
  | blip           // It's over the threshold by itself.
  | time_run       // It's in a window along time that's over its limit.
  | frequency_run  // It's in such a window along frequency.
  | joined         // It's in a short gap between two of those last three.

// The mask and the reasons are in the readings' order. `lost` counts each channel's flagged cells,
// including the ones that came in flagged.
pub data Flags {
  times: Size,
  channels: Size,
  mask: List<Bool>,
  reasons: List<Reason>,
  lost: List<Int>,
}

pub fn Flags.reason(self, time: Int, channel: Int) -> Reason {
  require 0 <= time < @times, 0 <= channel < @channels

  @reasons[time * @channels + channel]
}

// Returns the share of a channel's cells that are flagged, from 0 to 1.
pub fn Flags.loss(self, channel: Int) -> F64 {
  require 0 <= channel < @channels

  F64(@lost[channel]) / F64(@times)
}

spec fn is_finished(is_known_bad: Bool, reason: Reason, is_masked: Bool) -> Bool {
  is_masked == (reason != :clean) and (not is_known_bad or reason == :known_bad)
}

pub fn assemble(
  found: [Found],
  take lost: List<Int>,
  known_bad: [Bool],
  times: Size,
  channels: Size,
) -> Flags {
  require channels > 0, known_bad.is_empty() or known_bad.size == times * channels

  size = times * channels
  var (reasons, mask) = blanks(size)
  band_times = min(times.ceil_div(8), 256)
  band_size = band_times * channels
  parallel.each_index(times.ceil_div(band_times), band => {
    paint(
      found,
      band * band_times,
      channels,
      if known_bad.is_empty() { known_bad } else { known_bad.chunk_up_to(band, band_size) },
      edit reasons.chunk_up_to(band, band_size),
      edit mask.chunk_up_to(band, band_size),
    )
  })

  Flags { times, channels, mask, reasons, lost }
}

// `List.filled` shares out the work of clearing a large list, or leaves it to the system.
fn blanks(size: Size) -> (List<Reason>, List<Bool>) {
  claim result.0.size == size and result.1.size == size

  if not (1 << 16 < size < 1 << 20) { return (List.filled(size, :clean), List.filled(size, false)) }
  parallel.both_complete(() => List.filled(size, Reason.clean), () => List.filled(size, false))
}

// Writes the reasons and the mask of some times, from `start` on. It takes a few strips through 16
// times before it moves on, so that their marks stay in the cache.
simd fn paint(
  found: [Found],
  start: Size,
  channels: Size,
  known_bad: [Bool],
  edit reasons: [Reason],
  edit mask: [Bool],
) {
  var codes = [u8(0); batch * width]
  end = start + reasons.size / channels
  for layer in start / depth..end.ceil_div(depth) {
    for part in found {
      for strip in part.own.start..part.own.end by batch {
        count = min(batch, part.own.end - strip)
        first = layer * part.stride + part.skipped + strip - part.own.start
        for time in max(layer * depth, start)..min((layer + 1) * depth, end) {
          from = (time - start) * channels + strip * width
          to = min(from + count * width, (time - start + 1) * channels)
          encode(part.marks[first..][..count.round_up(2)], time % depth, edit codes, at => {
            known_bad.prefetch(from + channels + at)
            reasons.prefetch(from + channels + at)
            mask.prefetch(from + channels + at)
          })

          finish(
            codes[..to - from],
            if known_bad.is_empty() { no_flags[..to - from] } else { known_bad[from..to] },
            edit reasons[from..to],
            edit mask[from..to],
          )
        }
      }
    }
  }
}

const batch = 64
const no_flags = List.filled(batch * width, false)

// The position of each reason, by the three bits of a cell's marks.
const positions: [u8; 8] = [0, 4, 5, 3, 6, 6, 6, 2]

// Writes the position of each cell's reason. Vector code can work with those, but not with reasons.
inline fn encode(marks: [Marks], step: Size, edit codes: [u8], prefetch: fn(Size)) {
  require step < depth

  for pair in 0..marks.size / 2 {
    (first, second) = (marks[2 * pair], marks[2 * pair + 1])
    by_time = u64(first.by_time[step]) | (u64(second.by_time[step]) << width)
    by_frequency = u64(first.by_frequency[step]) | (u64(second.by_frequency[step]) << width)
    other = u64(first.other[step]) | (u64(second.other[step]) << width)
    prefetch(64 * pair)
    var bits = [u8(0); 64]
    for k in 0..64 {
      bits[k] = if ((by_time >> k) & 1) != 0 { 1 } else { 0 }
    }

    for k in 0..64 {
      bits[k] = if ((by_frequency >> k) & 1) != 0 { bits[k] +% 2 } else { bits[k] }
    }

    for k in 0..64 {
      bits[k] = if ((other >> k) & 1) != 0 { bits[k] +% 4 } else { bits[k] }
    }

    edit out = codes[64 * pair..][..64]
    for k in 0..64 { out[k] = positions[Int(bits[k] & 7)] }
  }
}

// The incoming flags go on last, straight from the caller's list, so no other step can lose one.
simd fn finish(codes: [u8], known_bad: [Bool], edit reasons: [Reason], edit mask: [Bool]) {
  require codes.size == known_bad.size, reasons.size == known_bad.size, mask.size == known_bad.size
  claim every at in 0..known_bad.size { is_finished(known_bad[at], reasons[at], mask[at]) }

  for at in 0..known_bad.size {
    code: u8 = if known_bad[at] { 1 } else { codes[at] }
    reasons[at] = reason_at(code)
    mask[at] = code != 0
  }
}

inline fn reason_at(position: u8) -> Reason {
  match position {
    0 => :clean
    1 => :known_bad
    2 => :not_finite
    3 => :blip
    4 => :time_run
    5 => :frequency_run
    else => :joined
  }
}
