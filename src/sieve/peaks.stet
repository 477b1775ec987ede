// Rules out most windows of up to 8 cells, in both directions.
//
// A cell's peak is the part of its score that's over `base`. A short window lies in two octets, and
// unless it has part of a run, it can only hit if their peaks add up to over `least`. That holds
// whichever of its cells are flagged later.

import masks
import ../common/strips { Lane, Step, depth, has_lane, width }
import ../search/model { is_over, sum_of, sum_of_8 }
import ../search/tile { Row, Scores, Window, full_scale }
import ./octets { OctetSums, steps_of, straddling }

pub data Peaks { base: i16 where 0 <= it < full_scale, least: u16 where it <= 2 * full_scale }

// A blip has no peak, since it's flagged by itself.
pub spec fn Peaks.of_score(self, score: Int) -> Int {
  if score > full_scale { 0 } else { max(score - @base, 0) }
}

// If this many open cells can take the window over its limit, their peaks are then over `least`.
spec fn is_low_enough(least: Int, base: Int, window: Window, open: Int) -> Bool {
  needed = window.length * window.threshold - (window.length - open) * (window.threshold / 2)
  needed >= open * full_scale or least <= needed - open * base
}

pub spec fn suits(least: Int, base: Int, window: Window) -> Bool {
  every open in 1..window.length + 1 { is_low_enough(least, base, window, open) }
}

pub fn Peaks.of(windows: [Window]) -> Peaks {
  claim every window in windows { suits(result.least, result.base, window) }

  base = (windows.map(window => window.threshold).min() else 0) * 2 / 3
  var least = 2 * full_scale
  for window in windows { least = min(least, least_for(window, base)) }

  Peaks { base: i16(base), least: u16(least) }
}

fn least_for(window: Window, base: Int) -> Size {
  proved require 0 <= base <= window.threshold
  claim suits(result, base, window)

  var least = 2 * full_scale
  for open in 1..window.length + 1 {
    needed = window.limit() - (window.length - open) * (window.threshold / 2)
    if needed < open * full_scale { least = min(least, needed - open * base) }
  }

  least
}

// If a window with no part of a run is over its limit, any 16 cells that hold it have peaks that
// add up to over `least`.
pub proof fn hits_have_peaks(
  peaks: Peaks,
  window: Window,
  scores: [Int],
  line: [Int],
  start: Int,
  first: Int,
) {
  require suits(peaks.least, peaks.base, window), is_over(line, start, window)
  require scores.size == line.size, start >= 0, start + window.length <= line.size
  require first <= start, start + window.length <= first + 16
  require every at in start..start + window.length {
    line[at] == window.threshold / 2 or (line[at] == scores[at] and scores[at] <= full_scale)
  }

  claim sum_of(scores.map(score => peaks.of_score(score)), first, 16) > peaks.least

  parts = scores.map(score => peaks.of_score(score))
  opens = line.map(value => Int(value != window.threshold / 2))
  prove every size in 0..window.length + 1 {
    open = sum_of(opens, start, size)
    sum = sum_of(line, start, size) - (size - open) * (window.threshold / 2)
    0 <= open <= size
      and sum <= open * full_scale
      and sum <= open * peaks.base + sum_of(parts, start, size)
  }

  prove is_low_enough(peaks.least, peaks.base, window, sum_of(opens, start, window.length))
  model.sum_is_at_least_0(parts, first, start - first)
  model.sum_is_at_least_0(parts, start + window.length, first + 16 - start - window.length)
}

// The sum of the peaks down half of a lane, as far as 16 bits go.
pub spec fn Peaks.down(self, rows: Scores, half: Int, lane: Lane) -> Int {
  min(sum_of_8(at => @of_score(rows[(8 * half + at) & 15][lane])), 65_535)
}

// The same across an octet of channels.
pub spec fn Peaks.across(self, rows: Scores, step: Step, octet: Int) -> Int {
  min(sum_of_8(at => @of_score(rows[step].get(8 * octet + at) else 0)), 65_535)
}

// Where two octets in a row have peaks over `least`. Along frequency, there's a bit for each time,
// both for the pairs in this strip, and for the pair that starts in the strip before.
pub data Peaked { is_along_time: Bool, own_steps: u16, steps_before: u16 }

// `above` has the peaks of the 8 times before this patch, and `beside` those of the strip before
// it. Both are moved on to this patch's.
pub inline fn Peaks.sift(
  self,
  rows: Scores,
  edit above: [u16; width],
  edit beside: [OctetSums; 2],
) -> Peaked {
  claim every k in 0..width { above[k] == @down(rows, 1, k) }
  claim every step in 0..depth { beside[step / 8][24 + step % 8] == @across(rows, step, 3) }

  // It misses no pair of octets that's over `least`.
  claim result.is_along_time or every k in 0..width {
    @down(rows, 0, k) + max((old above)[k], @down(rows, 1, k)) <= @least
  }

  claim every step in 0..depth {
    has_lane(result.own_steps, step) or every octet in 1..4 {
      @across(rows, step, octet - 1) + @across(rows, step, octet) <= @least
    }
  }

  claim every step in 0..depth {
    has_lane(result.steps_before, step)
      or (old beside)[step / 8][24 + step % 8] + @across(rows, step, 0) <= @least
  }

  (early_lanes, early) = @sift_half(rows, 0, edit above, edit beside[0])
  (late_lanes, late) = @sift_half(rows, 1, edit above, edit beside[1])
  own_steps = steps_of(early >> 8, late >> 8)
  prove every step in 0..depth {
    every octet in 1..4 {
      has_lane(own_steps, step)
        or @across(rows, step, octet - 1) + @across(rows, step, octet) <= @least
    }
  } by {
    (lanes, k) = (if step < 8 { early } else { late }, 8 * octet + step % 8)
    prove beside[step / 8][k] == @across(rows, step, octet)
      and beside[step / 8][k - 8] == @across(rows, step, octet - 1)
    prove has_lane(lanes, k) or beside[step / 8][k] + beside[step / 8][k - 8] <= @least
    prove has_lane(lanes, k) == has_lane(lanes >> 8, k - 8)
  }

  Peaked {
    is_along_time: (early_lanes | late_lanes) != 0,
    own_steps,
    steps_before: steps_of(early & 0xff, late & 0xff),
  }
}

// Returns the lanes at which a pair that's over `least` ends, along time and along frequency.
inline fn Peaks.sift_half(
  self,
  rows: Scores,
  half: Int,
  edit above: [u16; width],
  edit beside: OctetSums,
) -> (u32, u32) {
  require 0 <= half < 2
  claim every k in 0..width {
    above[k] == @down(rows, half, k) and beside[k] == @across(rows, 8 * half + k % 8, k / 8)
  }

  claim result.0 != 0 or every k in 0..width { (old above)[k] + above[k] <= @least }
  claim every k in 0..width {
    has_lane(result.1, k)
      or beside[k] + (if k < 8 { (old beside)[24 + k] } else { beside[k - 8] }) <= @least
  }

  var parts = [[u16(0); width]; 8]
  for step in 0..8 { parts[step] = @of_row(rows[8 * half + step]) }
  (down, across) = (add_rows(parts), octets.saturating_sums(parts))
  over = (@pairs_over(above, down), @pairs_over(straddling(beside, across, 24), across))
  (above, beside) = (down, across)
  over
}

// Adding this wraps the score of a blip around to the bottom, and no other.
const blip_shift: i16 = i16.max_value() - full_scale

inline fn Peaks.of_row(self, row: Row) -> [u16; width] {
  claim every k in 0..width { result[k] == @of_score(row[k]) }

  base = @base + blip_shift
  var parts = [u16(0); width]
  for k in 0..width { parts[k] = u16.wrap(max(row[k] +% blip_shift, base) -% base) }
  parts
}

inline fn add_rows(rows: [[u16; width]; 8]) -> [u16; width] {
  claim every k in 0..width {
    result[k] == min(sum_of_8(step => rows[step & 7][k]), 65_535)
  }

  var sums = rows[0]
  for step in 1..8 {
    for k in 0..width { sums[k] = sums[k].saturating_add(rows[step][k]) }
  }

  sums
}

inline fn Peaks.pairs_over(self, first: [u16; width], second: [u16; width]) -> u32 {
  claim every k in 0..width { has_lane(result, k) == (first[k] + second[k] > @least) }

  masks.bitmask_x32(k => first[k].saturating_add(second[k]) > @least)
}
