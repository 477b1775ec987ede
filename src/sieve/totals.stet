// Rules out most windows of 16 to 128 along frequency, from totals over octets of 8 channels.
//
// A total is how far the open cells of an octet are over the floor, which is half a standard
// deviation under the background. Nothing counts as under the floor, so the octets that a window
// touches add up to at least as much as the window does.

part proofs/totals

import masks
import ../common/strips { Step, Words, depth, either, has_lane, width, without }
import ../search/frequency_sums { Layer }
import ../search/model { is_over, sum_of, sum_of_8, sum_to }
import ../search/tile { Marks, Scores, Sums, Window }
import ./octets { OctetSums, straddling }
import ./tallies { Floor, Tally, flag_at, unit, units_at }

// They're for the two halves of a patch.
pub type Totals = [OctetSums; 2]

// What a cell has to add to its octet's total.
spec fn share_at(
  rows: Scores,
  marks: Marks,
  protected: u32,
  step: Step,
  lane: Int,
  floor: Floor,
) -> Int {
  if not (0 <= lane < width) or has_lane(protected, lane) or flag_at(marks, step, lane) > 0 {
    return 0
  }

  units_at(rows, step, lane, floor) + 1 - floor
}

spec fn cover_half(
  totals: OctetSums,
  rows: Scores,
  marks: Marks,
  protected: u32,
  half: Int,
  floor: Floor,
) -> Bool {
  0 <= half < 2 and every k in 0..width {
    sum_of_8(at => share_at(rows, marks, protected, 8 * half + k % 8, k / 8 * 8 + at, floor))
      <= totals[k]
      <= 1288
  }
}

pub spec fn cover(
  totals: Totals,
  rows: Scores,
  marks: Marks,
  protected: u32,
  floor: Floor,
) -> Bool {
  every half in 0..2 {
    cover_half(totals[half], rows, marks, protected, half, floor)
  }
}

// Totals never go out of date, since a cell that's flagged later needs no share.
pub proof fn later_flags_are_covered(
  totals: Totals,
  rows: Scores,
  marks: Marks,
  marked: Marks,
  protected: u32,
  floor: Floor,
) {
  require cover(totals, rows, marks, protected, floor)
  require every step in 0..depth {
    every k in 0..width { flag_at(marks, step, k) == 0 or flag_at(marked, step, k) > 0 }
  }

  claim cover(totals, rows, marked, protected, floor)

  prove every step in 0..depth {
    every k in 0..width {
      share_at(rows, marked, protected, step, k, floor)
        <= share_at(rows, marks, protected, step, k, floor)
    }
  }
}

// Returns a patch's totals, and its tally, which comes from the same coarse scores.
pub inline fn of_patch(
  rows: Scores,
  marks: Marks,
  protected: u32,
  floor: Floor,
) -> (Totals, Tally) {
  claim cover(result.0, rows, marks, protected, floor) and result.1.covers(rows, marks, floor)

  var totals = [[u16(0); width]; 2], tally = Tally {}
  for half in 0..2 {
    invariant every done in 0..half {
      cover_half(totals[done], rows, marks, protected, done, floor)
        and tally.covers_half(rows, marks, done, floor)
    }

    coarse = tally.add_half(rows, marks, half, floor)
    prove every step in 0..8 {
      every k in 0..width {
        coarse[step][k] <= 128
          and share_at(rows, marks, protected, 8 * half + step, k, floor)
            <= max(coarse[step][k], floor) + 1 - floor
      }
    }

    totals[half] = of_half(coarse, floor)
    prove cover_half(totals[half], rows, marks, protected, half, floor)
  }

  if protected == u32.max_value() { totals = [[0; width]; 2] }

  (totals, tally)
}

inline fn of_half(coarse: [Sums; 8], floor: Floor) -> OctetSums {
  proved require every row in coarse {
    every value in row { value <= 128 }
  }

  claim every k in 0..width {
    result[k] == sum_of_8(at => max(coarse[k % 8].get(k / 8 * 8 + at) else 0, floor) + 1 - floor)
  }

  var parts = [[u16(0); width]; 8]
  for step in 0..8 { parts[step] = raised(coarse[step], floor) }
  sums = octets.wrapping_sums(parts)
  prove every k in 0..width {
    units = sum_of_8(at => max(coarse[k % 8].get(k / 8 * 8 + at) else 0, floor))
    8 * floor <= units <= 1024 and sums[k] == units.floor_mod(65_536)
  } by {
    wraps_cancel(coarse[k % 8], parts[k % 8], k / 8 * 8, floor)
  }

  plus_each(sums, u16(8 * (1 - floor)))
}

inline fn plus_each(sums: OctetSums, more: u16) -> OctetSums {
  claim every k in 0..width { result[k] == (sums[k] + more) % 65_536 }

  var lanes = sums
  for k in 0..width { lanes[k] = sums[k] +% more }
  lanes
}

inline fn raised(row: Sums, floor: Floor) -> OctetSums {
  claim every k in 0..width { result[k] == Int(max(row[k], floor)).floor_mod(65_536) }

  var lanes = [u16(0); width]
  for k in 0..width { lanes[k] = u16.wrap(max(row[k], floor)) }
  lanes
}

spec fn count_in(word: u32, octet: Int) -> Int {
  claim 0 <= result <= 8

  sum_of_8(at => Int(0 <= 8 * octet + at < width and has_lane(word, 8 * octet + at)))
}

// The most that an octet can add to a window, in units over the floor. Each flagged cell adds what
// it takes off the limit. If it was open when the totals were taken, it's counted twice.
spec fn bound_of(
  totals: Totals,
  marks: Marks,
  protected: u32,
  step: Step,
  octet: Int,
  weights: Weights,
) -> Int {
  (totals[step / 8].get(8 * octet + step % 8) else 0)
    + count_in(marks.by_time[step] | protected, octet) * weights.flag
    + count_in(marks.by_frequency[step] & ~marks.by_time[step], octet) * weights.run
}

data Weights { flag: u16, run: u16 }

inline fn Weights.of(window: Window, floor: Floor) -> Weights {
  claim window.threshold / 2 - floor * unit <= unit * result.flag and result.flag <= 96
  claim window.threshold - floor * unit <= unit * result.run and result.run <= 160

  Weights {
    flag: u16((window.threshold / 2).ceil_div(unit) - floor),
    run: u16(window.threshold.ceil_div(unit) - floor),
  }
}

// One length of window in one layer, with the totals of each of its patches.
pub data Sifting { layer: Layer, totals: [Totals], window: Window, floor: Floor }

pub spec fn Sifting.is_valid(self) -> Bool {
  @layer.is_valid() and @totals.size == @layer.marks.size and @window.length is 16 | 32 | 64 | 128
}

pub spec fn Sifting.is_covered(self) -> Bool {
  @is_valid() and every strip, totals in @totals {
    cover(totals, @layer.scores[strip], @layer.marks[strip], @layer.protected[strip], @floor)
  }
}

// The bounds of all the octets at one time.
spec fn Sifting.bounds(self, step: Step) -> List<Int> {
  opaque

  claim result.size == 4 * @totals.size

  range_list(0, 4 * @totals.size).map(at => @bound_at(step, at / 4, at % 4))
}

spec fn Sifting.bound_at(self, step: Step, strip: Int, octet: Int) -> Int {
  if not (@is_valid() and 0 <= strip < @totals.size) { return 0 }
  bound_of(
    @totals[strip],
    @layer.marks[strip],
    @layer.protected[strip],
    step,
    octet,
    Weights.of(@window, @floor),
  )
}

// The first octet's lanes have the sums of the bounds before octet `end`, the second's have one
// more, and so on.
spec fn Sifting.run_to(self, sums: OctetSums, half: Int, end: Int) -> Bool {
  0 <= half < 2 and every k in 0..width {
    sums[k] == sum_to(@bounds(8 * half + k % 8), end + k / 8).floor_mod(65_536)
  }
}

// The first item stands for the channels before the tile.
pub spec fn Sifting.are_running(self, running: [Totals], strips: Int) -> Bool {
  strips < running.size and every at in 0..strips + 1 {
    every half in 0..2 { @run_to(running[at][half], half, 4 * at - 3) }
  }
}

// Writes the running sums of the octets, which wrap, though no window's sum does.
pub inline fn Sifting.add_up(self, edit running: [Totals]) {
  proved require @is_valid() and running.size > @totals.size
  claim @are_running(running, @totals.size)

  weights = Weights.of(@window, @floor)
  var before = [[u16(0); width]; 2]
  running[0] = before
  for strip, totals in @totals {
    bounds = bounds_of(totals, @layer.marks[strip], @layer.protected[strip], weights)
    before = [@carry_on(before[0], bounds[0], strip, 0), @carry_on(before[1], bounds[1], strip, 1)]
    running[strip + 1] = before
  }
}

inline fn Sifting.carry_on(
  self,
  before: OctetSums,
  bounds: OctetSums,
  strip: Size,
  half: Int,
) -> OctetSums {
  proved require strip < @totals.size and @run_to(before, half, 4 * strip - 3)
  proved require every k in 0..width {
    bounds[k] == @bound_at(8 * half + k % 8, strip, k / 8).floor_mod(65_536)
  }

  claim @run_to(result, half, 4 * strip + 1)

  sums = running_sums(before, bounds)
  prove every k in 0..width {
    @bound_at(8 * half + k % 8, strip, k / 8)
      == sum_of(@bounds(8 * half + k % 8), 4 * strip + k / 8, 1)
  }

  prove every k in 0..width {
    sums[k] == sum_to(@bounds(8 * half + k % 8), 4 * strip + 1 + k / 8).floor_mod(65_536)
  }

  sums
}

inline fn running_sums(before: OctetSums, bounds: OctetSums) -> OctetSums {
  claim every k in 0..width {
    result[k] == bounds[k] +% if k < 8 { before[24 + k] } else { result[k - 8] }
  }

  var sums = plus_earlier(plus_earlier(bounds, 8), 16)
  for k in 0..width { sums[k] = sums[k] +% before[24 + k % 8] }
  sums
}

inline fn plus_earlier(sums: OctetSums, distance: Int) -> OctetSums {
  var more = [u16(0); width]
  for k in 0..width {
    more[k] = sums[k] +% if k >= distance { sums[(k - distance) & 31] } else { 0 }
  }

  more
}

inline fn bounds_of(totals: Totals, marks: Marks, protected: u32, weights: Weights) -> Totals {
  claim every half in 0..2 {
    every k in 0..width {
      result[half][k]
        == bound_of(totals, marks, protected, 8 * half + k % 8, k / 8, weights).floor_mod(65_536)
    }
  }

  flags = counts(either(marks.by_time, [protected; depth]))
  runs = counts(without(marks.by_frequency, marks.by_time))
  [weighted(totals[0], 0, flags, runs, weights), weighted(totals[1], 1, flags, runs, weights)]
}

inline fn weighted(
  totals: OctetSums,
  half: Int,
  flags: [u8; 64],
  runs: [u8; 64],
  weights: Weights,
) -> OctetSums {
  require 0 <= half < 2
  claim every k in 0..width {
    at = 4 * (8 * half + k % 8) + k / 8
    result[k]
      == (totals[k] + Int(flags[at]) * weights.flag + Int(runs[at]) * weights.run).floor_mod(65_536)
  }

  var sums = totals
  for k in 0..width {
    at = 4 * (8 * half + k % 8) + k / 8
    sums[k] = sums[k] +% u16(flags[at]) *% weights.flag +% u16(runs[at]) *% weights.run
  }

  sums
}

// Returns how many bits are set in each byte.
inline fn counts(words: Words) -> [u8; 64] {
  claim every k in 0..64 { result[k] == count_in(words[k / 4], k % 4) } by {
    ones_are_counted(words[k / 4], k % 4)
  }

  var bytes = [u8(0); 64]
  for k in 0..64 { bytes[k] = u8.wrap(words[k / 4] >> (8 * (k % 4))) }
  for k in 0..64 { bytes[k] = u8(bytes[k].count_ones()) }
  bytes
}

// Returns a bit for each time at which a window that's over its limit may start in the strip.
pub inline fn Sifting.steps_in(self, running: [Totals], strip: Size) -> u16 {
  proved require @is_valid()
    and @are_running(running, @totals.size)
    and @layer.has_room(@window, strip)

  // It never rules out a window that's over its limit.
  claim if @is_covered() { @layer.hits_only_at(@window, strip, result) }

  (early, late) = (@octets_in(running, strip, 0), @octets_in(running, strip, 1))
  steps = octets.steps_of(early, late)
  prove every step in 0..depth {
    every k in 0..width {
      if @is_covered() and is_over(@layer.line(@window, step), strip * width + k, @window) {
        has_lane(steps, step)
      }
    }
  } by {
    hits_are_over_their_bounds(self, step, strip * width + k)
    prove has_lane(if step < 8 { early } else { late }, k / 8 * 8 + step % 8)
  }

  steps
}

// Returns the octets of half a patch whose windows' bounds are over the limit. A window of 16 that
// starts in octet j touches octets j to j + 2, and so on.
inline fn Sifting.octets_in(self, running: [Totals], strip: Size, half: Int) -> u32 {
  require 0 <= half < 2
  proved require @is_valid()
    and @are_running(running, @totals.size)
    and @layer.has_room(@window, strip)
  claim every k in 0..width {
    has_lane(result, k) == @is_suspect(8 * half + k % 8, 4 * strip + k / 8)
  }

  from = straddling(running[strip][half], running[strip + 1][half], 24)
  var to = running[strip + 1 + @window.length / width][half]
  if @window.length < width { to = straddling(to, running[strip + 2][half], 16) }
  prove @run_to(from, half, 4 * strip)
  prove @run_to(to, half, 4 * strip + @window.length / 8 + 1)
  limit = tallies.limit_of(@window, @floor)
  masks.bitmask_x32(k => to[k] -% from[k] > limit)
}

spec fn Sifting.is_suspect(self, step: Step, octet: Int) -> Bool {
  @is_valid()
    and sum_of(@bounds(step), octet, @window.length / 8 + 1).floor_mod(65_536)
      > tallies.limit_of(@window, @floor)
}
