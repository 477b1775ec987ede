// Why a window along frequency that's over its limit has octets whose bounds are over it too.

part of totals

proof fn hits_are_over_their_bounds(sifting: Sifting, step: Step, start: Int) {
  require sifting.is_covered(), start >= 0, sifting.layer.has_room(sifting.window, start / width)
  require is_over(sifting.layer.line(sifting.window, step), start, sifting.window)
  claim sifting.is_suspect(step, start / 8)

  (bounds, length) = (sifting.bounds(step), sifting.window.length)
  line = sifting.layer.line(sifting.window, step)
  totals_are_bounds(sifting, step)
  model.sum_is_at_most(bounds, start / 8, length / 8 + 1, 3800)
  model.octets_bound_a_window(
    bounds,
    line,
    sifting.floor * unit,
    start,
    length,
    start / 8,
    length / 8 + 1,
  )
}

proof fn totals_are_bounds(sifting: Sifting, step: Step) {
  require sifting.is_covered()
  claim model.are_bounds(
    sifting.bounds(step),
    sifting.layer.line(sifting.window, step),
    sifting.floor * unit,
  )

  (layer, window, floor, bounds) =
    (sifting.layer, sifting.window, sifting.floor, sifting.bounds(step))
  over = model.heights(layer.line(window, step), floor * unit)
  prove every at in 0..bounds.size {
    0 <= bounds[at] <= 3800 and sum_of(over, 8 * at, 8) <= 64 * bounds[at]
  } by {
    (strip, octet) = (at / 4, at % 4)
    (rows, marks, protected) = (layer.scores[strip], layer.marks[strip], layer.protected[strip])
    prove every k in 0..8 {
      over[8 * at + k] == height_at(rows, marks, protected, step, 8 * octet + k, window, floor)
    }

    model.eight_cells(over, 8 * at)
    total_is_a_bound(sifting.totals[strip], rows, marks, protected, step, octet, window, floor)
  }
}

spec fn height_at(
  rows: Scores,
  marks: Marks,
  protected: u32,
  step: Step,
  lane: Int,
  window: Window,
  floor: Floor,
) -> Int {
  if not (0 <= lane < width) { return 0 }
  is_flagged = has_lane(marks.by_time[step], lane) or has_lane(protected, lane)
  is_in_run = has_lane(marks.by_frequency[step], lane)
  max(model.worth(rows[step][lane], is_in_run, is_flagged, window.threshold) - floor * unit, 0)
}

proof fn total_is_a_bound(
  totals: Totals,
  rows: Scores,
  marks: Marks,
  protected: u32,
  step: Step,
  octet: Int,
  window: Window,
  floor: Floor,
) {
  spec weights = Weights.of(window, floor)
  spec bound = bound_of(totals, marks, protected, step, octet, weights)

  require 0 <= octet < 4, cover(totals, rows, marks, protected, floor)

  claim 0 <= bound <= 3800
  claim sum_of_8(at => height_at(rows, marks, protected, step, 8 * octet + at, window, floor))
    <= unit * bound

  (flags, runs) = (marks.by_time[step] | protected, marks.by_frequency[step] & ~marks.by_time[step])
  prove sum_of_8(at => share_at(rows, marks, protected, step, 8 * octet + at, floor))
    <= totals[step / 8][8 * octet + step % 8]
    <= 1288
  prove every k in 0..width {
    for_flags = Int(has_lane(flags, k)) * weights.flag + Int(has_lane(runs, k)) * weights.run
    height_at(rows, marks, protected, step, k, window, floor)
      <= unit * (share_at(rows, marks, protected, step, k, floor) + for_flags)
  }
}

proof fn ones_are_counted(word: u32, octet: Int) {
  require 0 <= octet < 4
  claim u8.wrap(word >> (8 * octet)).count_ones() == count_in(word, octet)
}

proof fn wraps_cancel(row: Sums, wrapped: OctetSums, first: Int, floor: Floor) {
  require 0 <= first <= width - 8
  require every k in 0..width { wrapped[k] == Int(max(row[k], floor)).floor_mod(65_536) }
  claim sum_of_8(at => wrapped.get(first + at) else 0) % 65_536
    == sum_of_8(at => max(row.get(first + at) else 0, floor)).floor_mod(65_536)

  wraps = sum_of_8(at => Int(max(row.get(first + at) else 0, floor) < 0))

  prove sum_of_8(at => wrapped.get(first + at) else 0)
    == sum_of_8(at => max(row.get(first + at) else 0, floor)) + 65_536 * wraps
}
