// Turns what the search found into a mask, reasons and losses.

import parallel
import ../common/strips { Range, depth, has_channel, has_lane, most_items, width }
import ../search/search { Found }
import ../search/tile { Marks }
import ./busy
import ./losses { are_counts, flagged_in }

// A cell has the reason of the first test that flagged it.
pub type Reason =
  | clean           // It isn't flagged.
  | known_bad       // The caller flagged it.
  | not_finite      // The reading is NaN or infinite.
  | uncalibrated    // Its channel's number in the bandpass isn't finite and above 0.
  | above_bandpass  // It's too far above its time's quiet level.
  | blip            // It's over the threshold by itself.
  | time_run        // It's in a window along time that's over its limit.
  | frequency_run   // It's in such a window along frequency.
  | joined          // It's in a short gap between two of those last four.
  | busy_time       // It looks clean, but too much of its time is spoiled.

// The mask and the reasons are in the readings' order. `lost` counts each channel's flagged cells,
// including the ones that came in flagged.
pub data Flags {
  times: Size,
  channels: Size,
  mask: List<Bool>,
  reasons: List<Reason>,
  lost: List<Int>,
}

pub fn Flags.reason(self, time: Int, channel: Int) -> Reason {
  require 0 <= time < @times, 0 <= channel < @channels, @reasons.size == @times * @channels

  @reasons[time * @channels + channel]
}

// Returns the share of a channel's cells that are flagged, from 0 to 1.
pub fn Flags.loss(self, channel: Int) -> F64 {
  require 0 <= channel < @channels, @lost.size == @channels

  F64(@lost[channel]) / F64(@times)
}

// A cell is masked exactly when it has a reason, and if it came in flagged, that's the reason.
spec fn is_finished(is_known_bad: Bool, reason: Reason, is_masked: Bool) -> Bool {
  is_masked == (reason != :clean) and (not is_known_bad or reason == :known_bad)
}

pub spec fn agree(reasons: [Reason], mask: [Bool]) -> Bool {
  reasons.size == mask.size and every at in 0..mask.size { mask[at] == (reasons[at] != :clean) }
}

// The incoming flags of these cells are among the reasons.
spec fn are_kept(known_bad: [Bool], reasons: [Reason], from: Int, to: Int) -> Bool {
  every at in max(from, 0)..min(to, min(known_bad.size, reasons.size)) {
    if known_bad[at] { reasons[at] == :known_bad }
  }
}

// No incoming flag that was among the reasons has been painted over.
spec fn stay_kept(known_bad: [Bool], before: [Reason], after: [Reason]) -> Bool {
  before.size == after.size and every at in 0..min(known_bad.size, after.size) {
    if known_bad[at] and before[at] == :known_bad { after[at] == :known_bad }
  }
}

// The incoming flags of some channels are among the reasons, at each of the first few times.
spec fn are_kept_in(
  known_bad: [Bool],
  reasons: [Reason],
  times: Int,
  channels: Int,
  from: Int,
  to: Int,
) -> Bool {
  every time in 0..times {
    are_kept(known_bad, reasons, time * channels + from, time * channels + min(to, channels))
  }
}

// No cell of a protected channel has the reason `frequency_run` or `busy_time`.
pub spec fn are_spared(reasons: [Reason], channels: Int, protected: [u32]) -> Bool {
  channels > 0 and every at, reason in reasons {
    if reason is :frequency_run | :busy_time { not has_channel(protected, at % channels) }
  }
}

spec fn none_is_busy(reasons: [Reason]) -> Bool {
  every reason in reasons { reason != :busy_time }
}

// The times are shared among the cores in bands.
const longest_band = losses.most_times / depth * depth

pub fn assemble(
  found: [Found],
  protected: [u32],
  known_bad: [Bool],
  times: Size,
  channels: Size,
  busy_share: F64,
) -> Flags {
  proved require 0 < times * channels <= most_items
  proved require every part in found { part.has_layers(times.ceil_div(depth)) }
  require channels > 0, known_bad.is_empty() or known_bad.size == times * channels
  proved require search.covers(found, channels) and protected.size == channels.ceil_div(width)
  proved require every part in found { part.spares(protected) }
  claim result.mask.size == times * channels and agree(result.reasons, result.mask)
  claim are_kept(known_bad, result.reasons, 0, times * channels)
  claim result.times == times and result.channels == channels
  claim are_losses(result.lost, result.mask, channels, times)
  claim are_spared(result.reasons, channels, protected)
  claim busy_share < 1.0 or none_is_busy(result.reasons)

  size = times * channels
  var (reasons, mask) = blanks(size)
  band_times = min(times.ceil_div(8), longest_band)
  band_size = band_times * channels
  var counts = List.filled(times.ceil_div(band_times), List<u8>())
  parallel.each_index(counts.size, band => {
    invariant every at in band * band_size..reasons.size { reasons[at] == :clean }
    invariant are_spared(reasons, channels, protected)
    invariant busy_share < 1.0 or none_is_busy(reasons)
    invariant every done in 0..band {
      are_band_counts(counts[done], mask, times, channels, done * band_times, band_times)
    }

    invariant mask.size == size and agree(reasons, mask)
    invariant are_kept(known_bad, reasons, 0, band * band_size)

    proof strips.rows_repeat(band * band_times, channels, size)
    counts[band] = paint(
      found,
      protected,
      Range { start: band * band_times, end: min((band + 1) * band_times, times) },
      channels,
      busy_share,
      if known_bad.is_empty() { known_bad } else { known_bad.chunk_up_to(band, band_size) },
      edit reasons.chunk_up_to(band, band_size),
      edit mask.chunk_up_to(band, band_size),
    )
  })

  var lost = List.filled(channels, 0)
  for band, more in counts {
    invariant are_losses(lost, mask, channels, min(band * band_times, times))

    spec start = band * band_times
    spec end = min(start + band_times, times)
    spec part = mask[start * channels..end * channels]
    prove are_counts(more, part, channels, end - start)
    losses.add_counts(edit lost, more)
    prove every channel in 0..channels {
      lost[channel] == flagged_in(mask, channels, channel, end)
    } by {
      losses.counts_add_up(mask, part, channels, channel, start, end - start)
    }
  }

  Flags { times, channels, mask, reasons, lost }
}

spec fn are_losses(lost: [Int], mask: [Bool], channels: Int, times: Int) -> Bool {
  lost.size == channels
    and every channel in 0..channels { lost[channel] == flagged_in(mask, channels, channel, times) }
}

spec fn are_band_counts(
  counts: [u8],
  mask: [Bool],
  times: Int,
  channels: Int,
  start: Int,
  most: Int,
) -> Bool {
  end = min(start + most, times)
  0 <= start * channels <= end * channels <= mask.size
    and are_counts(counts, mask[start * channels..end * channels], channels, end - start)
}

// `List.filled` shares out the work of clearing a large list, or leaves it to the system.
fn blanks(size: Size) -> (List<Reason>, List<Bool>) {
  claim result.0.size == size and result.1.size == size
  claim agree(result.0, result.1)
  claim every reason in result.0 { reason == :clean }

  if not (1 << 16 < size < 1 << 20) { return (List.filled(size, :clean), List.filled(size, false)) }
  parallel.both_complete(() => List.filled(size, Reason.clean), () => List.filled(size, false))
}

// Writes the reasons and the mask of some times, and returns each channel's count of flags. Each
// layer is counted while it's still in the cache.
fn paint(
  found: [Found],
  protected: [u32],
  times: Range,
  channels: Size,
  busy_share: F64,
  known_bad: [Bool],
  edit reasons: [Reason],
  edit mask: [Bool],
) -> List<u8> {
  proved require channels > 0 and every part in found { part.has_layers(times.end.ceil_div(depth)) }
  proved require search.covers(found, channels) and times.size() <= longest_band
  proved require mask.size == times.size() * channels and agree(reasons, mask)
  proved require known_bad.is_empty() or known_bad.size == mask.size
  proved require every part in found { part.spares(protected) }
  proved require protected.size == channels.ceil_div(width)
  proved require every reason in reasons { reason == :clean }
  claim agree(reasons, mask) and are_kept(known_bad, reasons, 0, mask.size)
  claim are_counts(result, mask, channels, times.size())
  claim are_spared(reasons, channels, protected)
  claim busy_share < 1.0 or none_is_busy(reasons)

  var time: Size = times.start, counts = List.filled(channels, u8(0))
  while time < times.end {
    invariant are_spared(reasons, channels, protected)
    invariant busy_share < 1.0 or none_is_busy(reasons)
    invariant times.start <= time <= times.end and agree(reasons, mask)

    // The times so far are painted and counted.
    invariant are_kept(known_bad, reasons, 0, (time - times.start) * channels)
      and are_counts(counts, mask, channels, time - times.start)

    layer = Range { start: time, end: min((time / depth + 1) * depth, times.end) }
    from = (time - times.start) * channels
    to = from + layer.size() * channels
    incoming = if known_bad.is_empty() { known_bad } else { known_bad[from..to] }
    paint_layer(
      found,
      proof_only(protected),
      layer,
      channels,
      incoming,
      edit reasons[from..to],
      edit mask[from..to],
    )

    // No time can be over a share of 1, so the default doesn't pay for counting.
    if busy_share < 1.0 {
      for row in time - times.start..layer.end - times.start {
        busy.drop_if_busy(
          edit reasons.chunk(row, channels),
          edit mask.chunk(row, channels),
          protected,
          busy_share,
        )
      }
    }

    losses.add_times(edit counts, mask, time - times.start, layer.end - times.start)
    time = layer.end
  }

  counts
}

// Does that for times of one layer. It takes a few strips through all of them before it moves on,
// so that their marks stay in the cache.
simd fn paint_layer(
  found: [Found],
  protected: ProofOnly<List<u32>>,
  times: Range,
  channels: Size,
  known_bad: [Bool],
  edit reasons: [Reason],
  edit mask: [Bool],
) {
  proved require known_bad.is_empty() or known_bad.size == mask.size
  proved require every part in found { part.has_layers(times.start / depth + 1) }
  proved require search.covers(found, channels)
  proved require mask.size == times.size() * channels and agree(reasons, mask)
  proved require every part in found { part.spares(protected) }
  proved require are_spared(reasons, channels, protected)
  claim agree(reasons, mask) and are_kept(known_bad, reasons, 0, mask.size)
  claim are_spared(reasons, channels, protected)
  claim if none_is_busy(old reasons) { none_is_busy(reasons) }

  var codes = [u8(0); batch * width]
  spec var done = 0
  for at, part in found {
    invariant agree(reasons, mask) and done == search.strips_in(found, at)

    // The earlier tiles' channels are painted.
    invariant are_kept_in(known_bad, reasons, times.size(), channels, 0, done * width)

    var strip: Size = part.own.start
    while strip < part.own.end {
      // The tiles are in order, so every channel before this strip is painted.
      invariant are_kept_in(known_bad, reasons, times.size(), channels, 0, strip * width)

      strips = Range { start: strip, end: min(strip + batch, part.own.end) }
      paint_strips(
        part,
        protected,
        strips,
        times,
        channels,
        known_bad,
        edit codes,
        edit reasons,
        edit mask,
      )
      strip = strips.end
    }

    spec done = part.own.end
  }

  proof whole_rows_are_kept(known_bad, reasons, times.size(), channels)
}

proof fn whole_rows_are_kept(known_bad: [Bool], reasons: [Reason], times: Int, channels: Int) {
  require times >= 0, channels >= 0, are_kept_in(known_bad, reasons, times, channels, 0, channels)
  claim are_kept(known_bad, reasons, 0, times * channels)

  if times > 0 { whole_rows_are_kept(known_bad, reasons, times - 1, channels) }
}

inline fn paint_strips(
  part: Found,
  protected: ProofOnly<List<u32>>,
  strips: Range,
  times: Range,
  channels: Size,
  known_bad: [Bool],
  edit codes: [u8; batch * width],
  edit reasons: [Reason],
  edit mask: [Bool],
) {
  proved require part.has_layers(times.start / depth + 1) and strips.size() <= batch
  proved require part.own.start
    <= strips.start
    < strips.end
    <= part.own.end
    <= channels.ceil_div(width)
  proved require mask.size == times.size() * channels
    and (known_bad.is_empty() or known_bad.size == mask.size)
  proved require agree(reasons, mask)
  proved require part.spares(protected) and are_spared(reasons, channels, protected)
  claim agree(reasons, mask) and stay_kept(known_bad, old reasons, reasons)
  claim are_kept_in(
    known_bad,
    reasons,
    times.size(),
    channels,
    strips.start * width,
    strips.end * width,
  )
  claim are_spared(reasons, channels, protected)
  claim if none_is_busy(old reasons) { none_is_busy(reasons) }

  first = times.start / depth * part.stride + part.skipped + strips.start - part.own.start
  marks = part.marks[first..][..strips.size().round_up(2)]

  for step in 0..times.size() {
    from = step * channels + strips.start * width
    to = step * channels + min(strips.end * width, channels)
    encode(marks, (times.start + step) % depth, edit codes, at => {
      known_bad.prefetch(from + channels + at)
      reasons.prefetch(from + channels + at)
      mask.prefetch(from + channels + at)
    })

    prove every at in from..to {
      if codes[at - from] == Int(Reason.frequency_run) { not has_channel(protected, at % channels) }
    } by {
      index_splits(step, at - step * channels, channels)
      prove marks[(at - from) / width].spare(protected[at % channels / width])
    }

    finish(
      codes[..to - from],
      if known_bad.is_empty() { no_flags[..to - from] } else { known_bad[from..to] },
      edit reasons[from..to],
      edit mask[from..to],
    )
  }
}

const batch = 64
const no_flags = List.filled(batch * width, false)

// The position of a cell's reason, by its three bits in `Marks`: `other`, `by_frequency`,
// `by_time`.
const positions: [u8; 8] = [
  u8(Reason.clean),          // 000
  u8(Reason.time_run),       // 001
  u8(Reason.frequency_run),  // 010
  u8(Reason.blip),           // 011
  u8(Reason.joined),         // 100
  u8(Reason.joined),         // 101, which no cell has
  u8(Reason.joined),         // 110, which no cell has
  u8(Reason.not_finite),     // 111
]

// Of the first few cells, only those that are marked as a run along frequency have its position.
spec fn are_runs_marked(codes: [u8], marks: [Marks], step: Int, count: Int) -> Bool {
  0 <= step < depth and count <= min(codes.size, marks.size * width) and every at in 0..count {
    patch = marks[at / width]
    if codes[at] == Int(Reason.frequency_run) {
      has_lane(patch.by_frequency[step], at % width)
        and not has_lane(patch.by_time[step], at % width)
    }
  }
}

// Writes the position of each cell's reason. Vector code can work with those, but not with reasons.
inline fn encode(marks: [Marks], step: Size, edit codes: [u8], prefetch: fn(Size)) {
  require step < depth
  proved require marks.size * width <= codes.size
  claim are_runs_marked(codes, marks, step, marks.size / 2 * 64)

  for pair in 0..marks.size / 2 {
    (first, second) = (marks[2 * pair], marks[2 * pair + 1])
    by_time = u64(first.by_time[step]) | (u64(second.by_time[step]) << width)
    by_frequency = u64(first.by_frequency[step]) | (u64(second.by_frequency[step]) << width)
    other = u64(first.other[step]) | (u64(second.other[step]) << width)
    prefetch(64 * pair)
    var bits = [u8(0); 64]
    for k in 0..64 {
      bits[k] = if ((by_time >> k) & 1) != 0 { 1 } else { 0 }
    }

    for k in 0..64 {
      bits[k] = if ((by_frequency >> k) & 1) != 0 { bits[k] +% 2 } else { bits[k] }
    }

    for k in 0..64 {
      bits[k] = if ((other >> k) & 1) != 0 { bits[k] +% 4 } else { bits[k] }
    }

    edit out = codes[64 * pair..][..64]
    for k in 0..64 { out[k] = positions[Int(bits[k] & 7)] }
  }
}

// The incoming flags go on last, straight from the caller's list, so no other step can lose one.
simd fn finish(codes: [u8], known_bad: [Bool], edit reasons: [Reason], edit mask: [Bool]) {
  require codes.size == known_bad.size, reasons.size == known_bad.size, mask.size == known_bad.size
  claim every at in 0..known_bad.size { is_finished(known_bad[at], reasons[at], mask[at]) }
  claim every at, reason in reasons {
    if reason == :frequency_run { codes[at] == Int(Reason.frequency_run) }
  }

  claim none_is_busy(reasons)

  for at in 0..known_bad.size {
    code: u8 = if known_bad[at] { u8(Reason.known_bad) } else { codes[at] }
    reasons[at] = reason_at(code)
    mask[at] = code != u8(Reason.clean)
  }
}

// Undoes `u8(reason)`, for the reasons that `finish` writes. Indexing `Reason.all` would do that a
// cell at a time.
inline fn reason_at(position: u8) -> Reason {
  if position == u8(Reason.clean) { return :clean }
  if position == u8(Reason.known_bad) { return :known_bad }
  if position == u8(Reason.not_finite) { return :not_finite }
  if position == u8(Reason.blip) { return :blip }
  if position == u8(Reason.time_run) { return :time_run }
  if position == u8(Reason.frequency_run) { return :frequency_run }
  :joined
}
