// Rules out most long windows along time, as the sieve does along frequency.
//
// It only ever overestimates a window, so it changes no answer.

part proofs/tallies

import masks
import ../common/strips { Lane, Step, depth, has_lane, width }
import ../search/model { are_bounds, is_over, sum_of, sum_of_8, sum_to }
import ../search/tile { Marks, Scores, Sums, Window }
import ../search/time_sums { Patches }

// Windows of these lengths use tallies. The sum of a longer one might not fit in 16 bits.
pub const shortest = 16
pub const longest = 128

// Coarse scores are in units of this many points.
const unit_bits = 6
pub const unit = 1 << unit_bits

// No coarse score counts as under the floor, which is at most a quarter of full scale below 0.
pub type Floor = i16 where -32 <= it <= 0

// A flagged cell counts as scoring 0. What it really adds depends on the window, so the top bits of
// a sum count that in halves of a threshold.
const total_bits = 11
const half_threshold: i16 = 1 << total_bits

// How many halves of a threshold a cell's flag adds to a window along time.
pub spec fn flag_at(marks: Marks, step: Int, lane: Lane) -> Int {
  if not (0 <= step < depth) { return 0 }
  if has_lane(marks.by_frequency[step], lane) {
    1
  } else if has_lane(marks.by_time[step], lane) {
    2
  } else {
    0
  }
}

// A score in units, rounded down, or the floor if that's more.
pub spec fn units_at(rows: Scores, step: Int, lane: Lane, floor: Floor) -> Int {
  claim floor <= result <= 128
  claim if 0 <= step < depth { rows[step][lane] < unit * (result + 1) }

  if 0 <= step < depth { max(rows[step][lane] >> unit_bits, floor) } else { 0 }
}

pub spec fn is_coarse(row: Sums, rows: Scores, marks: Marks, step: Int, floor: Floor) -> Bool {
  every k in 0..width {
    flag = flag_at(marks, step, k)
    row[k] == if flag == 0 { units_at(rows, step, k, floor) } else { -flag * half_threshold }
  }
}

// Returns the scores in units, rounded down, with nothing under the floor. The floor is in units
// too. A flagged cell is far under it, by one or two `half_threshold`s.
pub inline fn coarse(rows: Scores, marks: Marks, step: Step, floor: Floor) -> Sums {
  claim is_coarse(result, rows, marks, step, floor)

  (in_runs, flagged) = (marks.by_time[step], marks.by_frequency[step])
  scores = rows[step]
  var row = [i16(0); width]
  for k in 0..width { row[k] = max(scores[k] >> unit_bits, floor) }
  for k in 0..width {
    row[k] = if has_lane(in_runs, k) { -2 * half_threshold } else { row[k] }
  }

  for k in 0..width {
    row[k] = if has_lane(flagged, k) { -half_threshold } else { row[k] }
  }

  row
}

// Sums up each channel of a patch. `peaks` has the greatest coarse score of an open cell, and each
// half has the total of how far its cells are over the floor, rounded up.
pub data Tally { halves: [Sums; 2] = [[0; width]; 2], peaks: Sums = [0; width] }

// A lane's count of flags is exact, and its total is at least what its cells have. That leaves room
// for each of them to be flagged later.
spec fn is_total(
  packed: Int,
  rows: Scores,
  marks: Marks,
  half: Int,
  lane: Lane,
  floor: Floor,
) -> Bool {
  flags = sum_of_8(at => flag_at(marks, 8 * half + at, lane))
  units = sum_of_8(at => if flag_at(marks, 8 * half + at, lane) == 0 {
    units_at(rows, 8 * half + at, lane, floor)
  } else {
    0
  })

  units + 8 * (1 - floor) <= packed + flags * half_threshold <= 1288 + 32 * flags
}

pub spec fn Tally.covers_half(self, rows: Scores, marks: Marks, half: Int, floor: Floor) -> Bool {
  0 <= half < 2 and every k in 0..width {
    is_total(@halves[half][k], rows, marks, half, k, floor)
      and every step in 8 * half..8 * half + 8 {
        flag_at(marks, step, k) > 0 or units_at(rows, step, k, floor) <= @peaks[k]
      }
  }
}

// The tally is up to date with a patch.
pub spec fn Tally.covers(self, rows: Scores, marks: Marks, floor: Floor) -> Bool {
  @covers_half(rows, marks, 0, floor) and @covers_half(rows, marks, 1, floor)
}

// Tallies half of a patch, and returns its coarse scores.
pub inline fn Tally.add_half(
  edit self,
  rows: Scores,
  marks: Marks,
  half: Int,
  floor: Floor,
) -> [Sums; 8] {
  require 0 <= half < 2
  claim @covers_half(rows, marks, half, floor)
  claim if (old self).covers_half(rows, marks, 1 - half, floor) {
    @covers_half(rows, marks, 1 - half, floor)
  }

  claim every step in 0..8 { is_coarse(result[step], rows, marks, 8 * half + step, floor) }

  var parts = [[i16(0); width]; 8]
  for step in 0..8 { parts[step] = coarse(rows, marks, 8 * half + step, floor) }
  @halves[half] = add_rows(parts, floor)
  @peaks = greatest_of(parts, @peaks)
  prove every k in 0..width { is_total(@halves[half][k], rows, marks, half, k, floor) }
  parts
}

inline fn add_rows(rows: [Sums; 8], floor: Floor) -> Sums {
  proved require every row in rows {
    every value in row { -2 * half_threshold <= value <= 128 }
  }

  claim every k in 0..width {
    result[k] == 8 * (1 - floor) + sum_of_8(step => rows[step & 7][k])
  }

  var sums = [8 *% (1 -% floor); width]
  for step in 0..8 {
    for k in 0..width { sums[k] = sums[k] +% rows[step][k] }
  }

  sums
}

inline fn greatest_of(rows: [Sums; 8], least: Sums) -> Sums {
  claim every k in 0..width {
    result[k] >= least[k] and every row in rows { result[k] >= row[k] }
  }

  var peaks = least
  for step in 0..8 {
    for k in 0..width { peaks[k] = max(peaks[k], rows[step][k]) }
  }

  peaks
}

pub simd fn Tally.redo(edit self, rows: Scores, marks: Marks, floor: Floor) {
  claim @covers(rows, marks, floor)

  var tally = Tally {}
  for half in 0..2 { _ = tally.add_half(rows, marks, half, floor) }
  self = tally
}

// Allows for cells that a window along frequency has just flagged. Their scores stay in the total.
pub inline fn Tally.add_flags(edit self, step: Step, flagged: u32, floor: Floor) {
  claim @has_added(old self, step, flagged, floor)

  more = 0 -% floor -% half_threshold
  edit half = @halves[step / 8]
  for k in 0..width {
    half[k] = if has_lane(flagged, k) { half[k] +% more } else { half[k] }
  }
}

pub spec fn Tally.has_added(self, before: Tally, step: Step, flagged: u32, floor: Floor) -> Bool {
  @peaks == before.peaks and every half in 0..2 {
    every k in 0..width {
      sum = before.halves[half][k]
        - if half == step / 8 and has_lane(flagged, k) { floor + half_threshold } else { 0 }
      sum < -32_768 or @halves[half][k] == sum
    }
  }
}

// That keeps a tally up to date, if the cells were open.
pub proof fn added_flags_are_covered(
  before: Tally,
  after: Tally,
  rows: Scores,
  marks: Marks,
  marked: Marks,
  step: Step,
  flagged: u32,
  floor: Floor,
) {
  require before.covers(rows, marks, floor), after.has_added(before, step, flagged, floor)
  require every at in 0..depth {
    every k in 0..width {
      (was, now) = (flag_at(marks, at, k), flag_at(marked, at, k))
      if at == step and has_lane(flagged, k) { was == 0 and now == 1 } else { was == now }
    }
  }

  claim after.covers(rows, marked, floor)

  prove every half in 0..2 {
    every k in 0..width {
      is_total(after.halves[half][k], rows, marked, half, k, floor)
    }
  }
}

// The most that 8 cells can add to a window, in units over the floor.
spec fn bound_of(packed: i16, window: Window) -> Int {
  (packed & (half_threshold - 1)) - (packed >> total_bits) * window.threshold.ceil_div(2 * unit)
}

// Those bounds, down one lane.
spec fn bounds(tallies: [Tally], places: [Size], window: Window, lane: Lane) -> List<Int> {
  opaque

  claim result.size == 2 * places.size

  range_list(0, 2 * places.size).map(at => {
    if places.get(at / 2) is some(place) and place < tallies.size {
      bound_of(tallies[place].halves[at & 1][lane], window)
    } else {
      0
    }
  })
}

pub spec fn are_up_to_date(tallies: [Tally], patches: Patches, floor: Floor) -> Bool {
  patches.has_layers(patches.places.size) and every layer, place in patches.places {
    place < tallies.size
      and patches.has_layers(layer + 1)
      and tallies[place].covers(patches.scores[place], patches.marks[layer * patches.stride], floor)
  }
}

// The first few running sums stand for the times before the patches.
pub spec fn starts_at_0(running: [[[u16; width]; 2]], window: Window) -> Bool {
  window.length / depth < running.size and every at in 0..window.length / depth + 1 {
    every half in 0..2 {
      every k in 0..width { running[at][half][k] == 0 }
    }
  }
}

// Returns false if the window can flag nothing new in these patches of a strip. For that, a window
// has to be over its limit, and have an open cell that's over its threshold.
pub inline fn may_hit(
  tallies: [Tally],
  patches: Patches,
  window: Window,
  floor: Floor,
  edit running: [[[u16; width]; 2]],
) -> Bool {
  proved require window.length is 16 | 32 | 64 | 128 and starts_at_0(running, window)
  proved require running.size > window.length / depth + patches.places.size
  proved require every place in patches.places { place < tallies.size }
  claim starts_at_0(running, window)

  // It never rules out a window that's over its limit.
  claim if are_up_to_date(tallies, patches, floor) and not result {
    every k in 0..width { is_quiet(patches.line(window, k), window) }
  }

  (greatest, peaks) = greatest_sums(tallies, patches.places, window, edit running)
  limit = limit_of(window, floor)
  threshold = i16(window.threshold / unit)
  lanes = masks.bitmask_x32(k => (greatest[k] > limit) & (peaks[k] >= threshold))
  prove every k in 0..width {
    if are_up_to_date(tallies, patches, floor) and not has_lane(lanes, k) {
      is_quiet(patches.line(window, k), window)
    }
  } by {
    if peaks[k] < threshold {
      low_peaks_are_quiet(tallies, patches, window, floor, k)
    } else {
      tallies_are_bounds(tallies, patches, window, floor, k)
      low_sums_are_quiet(
        bounds(tallies, patches.places, window, k),
        patches.line(window, k),
        window,
        floor,
        greatest[k],
      )
    }
  }

  lanes != 0
}

// Returns how many units over the floor a window's limit is, rounded down.
pub inline fn limit_of(window: Window, floor: Floor) -> u16 {
  proved require window.length is 16 | 32 | 64 | 128
  claim unit * result + window.length * (floor * unit) <= window.length * window.threshold

  u16(window.length * (window.threshold - floor * unit) / unit)
}

pub spec fn is_quiet(line: [Int], window: Window) -> Bool {
  every start in 0..line.size - window.length + 1 { not is_over(line, start, window) }
}

// A window touches one more octet than it would fill. No such run that ends by octet `end` adds up
// to more than `most`.
spec fn are_at_most(octets: [Int], window: Window, end: Int, most: Int) -> Bool {
  touched = window.length / 8 + 1
  every at in 1..end + 1 {
    sum_of(octets, at - touched, touched).floor_mod(65_536) <= most
  }
}

// Returns each lane's greatest sum over the halves that a window touches, and its greatest peak.
inline fn greatest_sums(
  tallies: [Tally],
  places: [Size],
  window: Window,
  edit running: [[[u16; width]; 2]],
) -> ([u16; width], Sums) {
  proved require window.length is 16 | 32 | 64 | 128 and starts_at_0(running, window)
  proved require running.size > window.length / depth + places.size
  proved require every place in places { place < tallies.size }
  claim starts_at_0(running, window)
  claim every k in 0..width {
    are_at_most(bounds(tallies, places, window, k), window, 2 * places.size, result.0[k])
  }

  claim every place in places {
    every k in 0..width { tallies[place].peaks[k] <= result.1[k] }
  }

  span = window.length / depth

  // The running sums wrap, though no window's sum does.
  var sums = [u16(0); width], greatest = [u16(0); width], peaks = [i16(0); width]
  for layer, place in places {
    invariant starts_at_0(running, window) and run_to(sums, tallies, places, window, 2 * layer)
    invariant every at in 0..span + 1 + layer {
      every half in 0..2 {
        run_to(running[at][half], tallies, places, window, 2 * (at - span) + half - 1)
      }
    }

    tally = tallies[place]
    for k in 0..width { peaks[k] = max(peaks[k], tally.peaks[k]) }
    for half in 0..2 {
      add_bounds(
        tallies,
        places,
        window,
        layer,
        half,
        running[layer + half][1 - half],
        edit sums,
        edit greatest,
      )
      running[span + 1 + layer][half] = sums
    }
  }

  (greatest, peaks)
}

spec fn run_to(
  sums: [u16; width],
  tallies: [Tally],
  places: [Size],
  window: Window,
  end: Int,
) -> Bool {
  every k in 0..width {
    sums[k] == sum_to(bounds(tallies, places, window, k), end).floor_mod(65_536)
  }
}

// Takes in the next half of a patch. `before` has the sums up to the first half that a window may
// touch.
inline fn add_bounds(
  tallies: [Tally],
  places: [Size],
  window: Window,
  layer: Size,
  half: Int,
  before: [u16; width],
  edit sums: [u16; width],
  edit greatest: [u16; width],
) {
  spec done = 2 * layer + half

  proved require 0 <= half < 2 and layer < places.size and places[layer] < tallies.size
  proved require run_to(sums, tallies, places, window, done)
    and run_to(before, tallies, places, window, done - window.length / 8)
  proved require every k in 0..width {
    are_at_most(bounds(tallies, places, window, k), window, done, greatest[k])
  }

  claim run_to(sums, tallies, places, window, done + 1)
  claim every k in 0..width {
    are_at_most(bounds(tallies, places, window, k), window, done + 1, greatest[k])
  }

  packed = tallies[places[layer]].halves[half]
  prove every k in 0..width {
    sum_of(bounds(tallies, places, window, k), done, 1) == bound_of(packed[k], window)
  }

  for k in 0..width { sums[k] = plus_bound(sums[k], packed[k], window) }
  for k in 0..width { greatest[k] = max(greatest[k], sums[k] -% before[k]) }
}

inline fn plus_bound(sum: u16, packed: i16, window: Window) -> u16 {
  claim result == (sum + bound_of(packed, window)).floor_mod(65_536)

  flags = u16.wrap(packed >> total_bits) *% u16(window.threshold.ceil_div(2 * unit))
  sum +% u16.wrap(packed & (half_threshold - 1)) -% flags
}
