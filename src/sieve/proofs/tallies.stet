// Why a strip that `may_hit` rules out has no window over its limit.

part of tallies

proof fn low_peaks_are_quiet(
  tallies: [Tally],
  patches: Patches,
  window: Window,
  floor: Floor,
  lane: Lane,
) {
  require are_up_to_date(tallies, patches, floor)
  require every place in patches.places { tallies[place].peaks[lane] < window.threshold / unit }
  claim is_quiet(patches.line(window, lane), window)

  line = patches.line(window, lane)
  prove every time in 0..line.size { line[time] <= window.threshold } by {
    (place, step) = (patches.places[time / depth], time % depth)
    prove flag_at(patches.marks[time / depth * patches.stride], step, lane) > 0
      or units_at(patches.scores[place], step, lane, floor) <= tallies[place].peaks[lane]
  }
}

proof fn low_sums_are_quiet(octets: [Int], line: [Int], window: Window, floor: Int, most: Int) {
  require window.length is 16 | 32 | 64 | 128, are_bounds(octets, line, floor * unit)
  require are_at_most(octets, window, octets.size, most)
  require unit * most + window.length * (floor * unit) <= window.length * window.threshold
  claim is_quiet(line, window)

  touched = window.length / 8 + 1
  prove every start in 0..line.size - window.length + 1 { not is_over(line, start, window) } by {
    end = (start + window.length + 7) / 8
    model.sum_is_at_most(octets, end - touched, touched, 3800)
    model.octets_bound_a_window(
      octets,
      line,
      floor * unit,
      start,
      window.length,
      end - touched,
      touched,
    )
  }
}

proof fn tallies_are_bounds(
  tallies: [Tally],
  patches: Patches,
  window: Window,
  floor: Floor,
  lane: Lane,
) {
  require are_up_to_date(tallies, patches, floor)
  claim are_bounds(
    bounds(tallies, patches.places, window, lane),
    patches.line(window, lane),
    floor * unit,
  )

  octets = bounds(tallies, patches.places, window, lane)
  over = model.heights(patches.line(window, lane), floor * unit)
  prove every at in 0..octets.size {
    0 <= octets[at] <= 3800 and sum_of(over, 8 * at, 8) <= 64 * octets[at]
  } by {
    (place, half) = (patches.places[at / 2], at % 2)
    (rows, marks) = (patches.scores[place], patches.marks[at / 2 * patches.stride])
    prove octets[at] == bound_of(tallies[place].halves[half][lane], window)
    prove every step in 0..8 {
      over[8 * at + step] == height_at(rows, marks, 8 * half + step, lane, window, floor)
    }

    model.eight_cells(over, 8 * at)
    total_is_a_bound(tallies[place].halves[half][lane], rows, marks, half, lane, window, floor)
  }
}

spec fn height_at(
  rows: Scores,
  marks: Marks,
  step: Int,
  lane: Lane,
  window: Window,
  floor: Floor,
) -> Int {
  flag = flag_at(marks, step, lane)
  max(model.worth(rows[step & 15][lane], flag == 2, flag == 1, window.threshold) - floor * unit, 0)
}

proof fn total_is_a_bound(
  packed: i16,
  rows: Scores,
  marks: Marks,
  half: Int,
  lane: Lane,
  window: Window,
  floor: Floor,
) {
  require 0 <= half < 2, is_total(packed, rows, marks, half, lane, floor)
  claim 0 <= bound_of(packed, window) <= 3800
  claim sum_of_8(at => height_at(rows, marks, 8 * half + at, lane, window, floor))
    <= unit * bound_of(packed, window)

  flags = sum_of_8(at => flag_at(marks, 8 * half + at, lane))
  for_half = window.threshold.ceil_div(2 * unit)
  prove 0 <= flags <= 16 and 0 <= packed + flags * half_threshold < half_threshold
  prove bound_of(packed, window) == packed + flags * half_threshold + flags * for_half
  prove every at in 0..8 {
    flag = flag_at(marks, 8 * half + at, lane)
    units = if flag == 0 { units_at(rows, 8 * half + at, lane, floor) } else { 0 }
    height_at(rows, marks, 8 * half + at, lane, window, floor)
      <= unit * (units + 1 - floor + flag * for_half)
  }
}
