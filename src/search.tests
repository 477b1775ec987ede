import ./helpers { cells_where, positions_in, scores_by }
import ./strips { Shape }

// Searches a grid of 40 times by 40 channels, with windows of up to 8.
fn search(protected: [Int], score: fn(Int, Int) -> Int) -> Found {
  shape = Shape { lanes: 40, positions: 40 }
  scored = Scored { scores: scores_by(shape, score), unusable: Cells.empty(shape) }
  run(scored, List.filled_by(40, channel => protected.has(channel)), Settings {
    longest_window: 8,
    falloff: 2.0,
  })
}

const nothing = Cells.empty(Shape { lanes: 40, positions: 40 })

test "lengths double as thresholds fall" {
  steps = ladder(16, 1.4).map(window => (window.length, window.threshold))
  expect steps == [(2, 5851), (4, 4179), (8, 2985), (16, 2132)]
  expect ladder(1, 1.4).is_empty()
}

test "a faint streak needs a long enough window, in either direction" {
  found = search([], (time, channel) => {
    is_streak = (channel == 35 and 28 <= time < 36) or (time == 2 and 28 <= channel < 36)
    if is_streak or (channel == 9 and 10 <= time < 17) { 1100 } else { 0 }
  })

  shape = nothing.shape
  expect found.time_runs == cells_where(shape, (channel, time) => channel == 35 and 28 <= time < 36)
  expect found.frequency_runs
    == cells_where(shape, (channel, time) => time == 2 and 28 <= channel < 36)
}

test "a spike is flagged alone, and inflates no longer window" {
  found = search([], (time, channel) => if time == 33 and channel == 20 { 8193 } else { 1000 })
  expect found.blips == cells_where(nothing.shape, (channel, time) => time == 33 and channel == 20)
  expect found.time_runs == nothing and found.frequency_runs == nothing
}

test "a run that one direction has flagged doesn't inflate the other's windows" {
  along_time = search([], (time, channel) => {
    if 10 <= time < 12 and channel == 20 { 4097 } else if time == 9 or time == 12 { 0 } else { 600 }
  })

  expect positions_in(along_time.time_runs, 20) == [10, 11]
  expect along_time.frequency_runs == nothing

  along_frequency = search([], (time, channel) => {
    if time == 9 or time == 11 { return -1 }
    if time == 10 and 20 <= channel < 22 {
      4097
    } else if channel == 19 or channel == 22 {
      0
    } else {
      900
    }
  })

  expect positions_in(along_frequency.frequency_runs, 20) == [10]
  expect along_frequency.time_runs == nothing
}

test "a protected channel is tested along time, but not along frequency" {
  found = search([20], (time, channel) => {
    if time == 3 { 1500 } else if channel == 20 and 20 <= time < 28 { 1100 } else { 0 }
  })

  expect positions_in(found.time_runs, 20) == [20, 21, 22, 23, 24, 25, 26, 27]
  expect found.frequency_runs
    == cells_where(nothing.shape, (channel, time) => time == 3 and channel != 20)
}

test "a protected channel adds nothing to its neighbors' windows" {
  found =
    search([20, 21], (time, channel) => if time == 3 and 20 <= channel < 22 { 8000 } else { 0 })
  expect found.frequency_runs == nothing
}
