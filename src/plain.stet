// The plain version: a cell at a time, with no vectors, threads or running sums. It says what the
// answer is, and only tests, claims and the benchmark use it. It must share no code with the rest.

// Returns the cells of a line that one length of window flags. A cell that's flagged already has
// no score.
pub fn runs(line: [Int?], length: Int, threshold: Int) -> List<Bool> {
  var found = List.filled(line.size, false)
  for start in 0..line.size - length + 1 {
    var sum = 0, limit = threshold * length
    for cell in line[start..start + length] {
      if cell is some(score) { sum += score } else { limit -= threshold / 2 }
    }

    if sum > limit {
      for at in start..start + length { found[at] = line[at] is not none }
    }
  }

  found
}

// Returns the median of the values that are finite, or NaN if none is.
pub fn median(values: [F32]) -> F32 {
  sorted = values.filter(value => value.is_finite()).sorted_by(value => value)
  if sorted.is_empty() { return F32.nan() }
  middle = sorted.size / 2
  if sorted.size % 2 == 1 {
    sorted[middle]
  } else {
    0.5 * sorted[middle - 1] + 0.5 * sorted[middle]
  }
}
