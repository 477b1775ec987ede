// The plain version: a cell at a time, with no vectors, threads or running sums. It says what the
// answer is, and only tests, claims and the benchmark use it. It must share no code with the rest.

// Returns the cells of a line that one length of window flags. A cell that's flagged already has
// no score.
pub fn runs(line: [Int?], length: Int, threshold: Int) -> List<Bool> {
  var found = List.filled(line.size, false)
  for start in 0..line.size - length + 1 {
    var sum = 0, limit = threshold * length
    for cell in line[start..start + length] {
      if cell is some(score) { sum += score } else { limit -= threshold / 2 }
    }

    if sum > limit {
      for at in start..start + length { found[at] = line[at] is not none }
    }
  }

  found
}

// Returns the median of the values that are finite, or NaN if none is.
pub fn median(values: [F32]) -> F32 {
  sorted = values.filter(value => value.is_finite()).sorted_by(value => value)
  if sorted.is_empty() { return F32.nan() }
  middle = sorted.size / 2
  if sorted.size % 2 == 1 {
    sorted[middle]
  } else {
    0.5 * sorted[middle - 1] + 0.5 * sorted[middle]
  }
}

fn around(values: [F32], at: Int, reach: Int) -> [F32] {
  span = min(reach, values.size)
  values[max(at - span, 0)..min(at + span + 1, values.size)]
}

fn unprotected(values: [F32], protected: [Bool]) -> List<F32> {
  List.filled_by(values.size, channel => if protected[channel] {
    F32.nan()
  } else {
    values[channel]
  })
}

pub fn running_median(values: [F32], protected: [Bool], reach: Int) -> List<F32> {
  open = unprotected(values, protected)
  List.filled_by(values.size, channel => {
    if protected[channel] { values[channel] } else { median(around(open, channel, reach)) }
  })
}

// Each channel within reach gives an estimate of a channel's level, which is its own level less the
// band's slope between the two. The median of those is the smooth level.
pub fn smooth(levels: [F32], protected: [Bool], reach: Int) -> List<F32> {
  open = unprotected(levels, protected)
  rises = List.filled_by(open.size - 1, channel => open[channel + 1] - open[channel])
  slopes = List.filled_by(rises.size, channel => {
    slope = median(around(rises, channel, reach))
    if slope.is_finite() { slope } else { 0.0 }
  })

  List.filled_by(levels.size, channel => {
    if protected[channel] { return levels[channel] }
    var estimates: List<F32> = [open[channel]], rise = F32(0), fall = F32(0)
    for other in channel + 1..open.size {
      if other - channel > reach { break }
      rise += slopes[other - 1]
      estimates.push(open[other] - rise)
    }

    for other in reverse 0..channel {
      if channel - other > reach { break }
      fall += slopes[other]
      estimates.push(open[other] + fall)
    }

    median(estimates)
  })
}
