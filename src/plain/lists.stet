// Small helpers for lists of readings, in which NaN stands for a missing value.

part of plain

// Several steps pool their channels in groups of this many.
const group_size = 32

// A table has a list of channels for each time, or for each block of times.
pub type Table = List<List<F32>>

fn without(values: [F32], is_left_out: [Bool]) -> List<F32> {
  List.filled_by(values.size, at => if is_left_out[at] { F32.nan() } else { values[at] })
}

fn or_else(values: [F32], fallbacks: [F32]) -> List<F32> {
  List.filled_by(values.size, at => if values[at].is_finite() { values[at] } else { fallbacks[at] })
}

fn around(values: [F32], at: Int, reach: Int) -> [F32] {
  span = min(reach, values.size)
  values[max(at - span, 0)..min(at + span + 1, values.size)]
}

// Returns the median of the values that are finite, or NaN if none is.
pub fn median(values: [F32]) -> F32 {
  sorted = values.filter(value => value.is_finite()).sorted_by(value => value)
  if sorted.is_empty() { return F32.nan() }
  middle = sorted.size / 2
  if sorted.size % 2 == 1 {
    sorted[middle]
  } else {
    0.5 * sorted[middle - 1] + 0.5 * sorted[middle]
  }
}

// Returns the median of the unprotected channels within reach. A protected one keeps its own value.
pub fn running_median(values: [F32], protected: [Bool], reach: Int) -> List<F32> {
  open = without(values, protected)
  List.filled_by(values.size, channel => {
    if protected[channel] { values[channel] } else { median(around(open, channel, reach)) }
  })
}

fn at_least(value: F32, least: F32) -> F32 {
  if value > least { value } else { least }
}

// A total is made from this many sums, as a vector register would make it.
const partial_sums = 16

// Adds up a term for each of some places in a list. The order decides the rounding: every 16th
// place goes into one sum, and then the later half of the sums is added to the earlier until one is
// left.
fn total(places: [Int], term: fn(Int) -> F32) -> F32 {
  var sums = List.filled(partial_sums, F32(0))
  for at in places { sums[at % partial_sums] += term(at) }
  for half in [8, 4, 2, 1] {
    for at in 0..half { sums[at] += sums[at + half] }
  }

  sums[0]
}

// Returns the times that are in each block.
fn blocks_of(times: Int, block_times: Int) -> List<List<Int>> {
  count = times.ceil_div(block_times)
  List.filled_by(count, block => {
    start = block * times / count
    List.filled_by((block + 1) * times / count - start, step => start + step)
  })
}

fn center(block: [Int]) -> F64 { F64(block[0] + block[block.size - 1]) / 2.0 }

fn usable_times(cells: Table, channel: Int, times: [Int]) -> List<Int> {
  times.filter(time => 0 <= time < cells.size and cells[time][channel].is_finite())
}
