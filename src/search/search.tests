import random
import ../helpers { bits_of, words_of }

// Each list has times and channels, in order.
data Cells {
  blips: List<(Int, Int)>,
  time_runs: List<(Int, Int)>,
  frequency_runs: List<(Int, Int)>,
}

const all_cells = List.filled_by(1600, at => (at / 40, at % 40))

// Searches a grid of 40 times by 40 channels, with windows of up to 8.
fn search(protected: [Int], score: fn(Int, Int) -> Int) -> Cells {
  settings = Settings {
    threshold: 8.0,
    longest_window: 8,
    falloff: 2.0,
    noise: List.filled(40, 1024.0),
  }

  words = words_of(List.filled_by(40, channel => protected.has(channel)))
  band = Band { channels: 40, protected: words, reach: 8 }
  (zeros, power) =
    (all_cells.map(_ => F32(0)), all_cells.map(((time, channel)) => F32(score(time, channel))))
  flat = Grid { power: zeros, known_bad: [], times: 40, channels: 40 }
  marks = run(Grid { ..flat, power }, band, Survey.of(flat, band, settings), settings)[0].marks
  Cells {
    blips: cells_where((time, channel) => bits_of(marks, 3, time, channel) == (true, true, false)),
    time_runs: cells_where(
      (time, channel) => bits_of(marks, 3, time, channel) == (true, false, false)
    ),
    frequency_runs: cells_where(
      (time, channel) => bits_of(marks, 3, time, channel) == (false, true, false)
    ),
  }
}

fn cells_where(is_in: fn(Int, Int) -> Bool) -> List<(Int, Int)> {
  all_cells.filter(((time, channel)) => is_in(time, channel))
}

fn times_in(cells: [(Int, Int)], channel: Int) -> List<Int> {
  cells.filter(cell => cell.1 == channel).map(cell => cell.0)
}

test "lengths double as thresholds fall" {
  steps = ladder(16, 1.4).map(window => (window.length, window.threshold))
  expect steps == [(2, 5851), (4, 4179), (8, 2985), (16, 2132)]
  expect ladder(1, 1.4).is_empty()
}

test "a faint streak needs a long enough window, in either direction" {
  found = search([], (time, channel) => {
    is_streak = (channel == 35 and 28 <= time < 36) or (time == 2 and 28 <= channel < 36)
    if is_streak or (channel == 9 and 10 <= time < 17) { 1100 } else { 0 }
  })

  expect found.time_runs == cells_where((time, channel) => channel == 35 and 28 <= time < 36)
  expect found.frequency_runs == cells_where((time, channel) => time == 2 and 28 <= channel < 36)
}

test "a spike is flagged alone, and inflates no longer window" {
  found = search([], (time, channel) => if time == 33 and channel == 20 { 8193 } else { 1000 })
  expect found.blips == cells_where((time, channel) => time == 33 and channel == 20)
  expect found.time_runs == [] and found.frequency_runs == []
}

test "a run that one direction has flagged doesn't inflate the other's windows" {
  along_time = search([], (time, channel) => {
    if 10 <= time < 12 and channel == 20 { 4097 } else if time == 9 or time == 12 { 0 } else { 600 }
  })

  expect times_in(along_time.time_runs, 20) == [10, 11]
  expect along_time.frequency_runs == []

  along_frequency = search([], (time, channel) => {
    if time == 9 or time == 11 { return -1 }
    if time == 10 and 20 <= channel < 22 {
      4097
    } else if channel == 19 or channel == 22 {
      0
    } else {
      900
    }
  })

  expect times_in(along_frequency.frequency_runs, 20) == [10]
  expect along_frequency.time_runs == []
}

test "a protected channel is tested along time, but not along frequency" {
  found = search([20], (time, channel) => {
    if time == 3 { 1500 } else if channel == 20 and 20 <= time < 28 { 1100 } else { 0 }
  })

  expect times_in(found.time_runs, 20) == [20, 21, 22, 23, 24, 25, 26, 27]
  expect found.frequency_runs == cells_where((time, channel) => time == 3 and channel != 20)
}

test "a protected channel adds nothing to its neighbors' windows" {
  found =
    search([20, 21], (time, channel) => if time == 3 and 20 <= channel < 22 { 8000 } else { 0 })
  expect found.frequency_runs == []
}

type Times = Int where 1 <= it <= 120
type Channels = Int where 64 <= it <= 260

// The thresholds are so low that nearly every flag leads to others.
test "the sizes of tiles and stretches change no answer" (
  times: Times,
  channels: Channels,
  seed: u32,
) {
  var rng = random.new(seed)
  power = List.filled_by(times * channels, _ => F32(100.0 + rng.normal()))
  grid = Grid { power, known_bad: [], times, channels }
  settings = Settings {
    threshold: F32(2.0 + 2.0 * rng.float()),
    longest_window: 2 << rng.below(5),
    join_channels: rng.below(40),
  }

  words = words_of(List.filled_by(channels, _ => rng.chance(0.02)))
  band = Band { channels, protected: words, reach: 4 }
  surveyed = Survey.of(grid, band, settings)
  [whole] = run(grid, band, surveyed, settings) else panic("it's too narrow to cut")
  small = Sizes { least_tile: 1, greatest_tile: 1, stretch: 1 }
  for part in run(grid, band, surveyed, settings, small) {
    for channel in part.own.start * width..min(part.own.end * width, channels) {
      inner = channel - (part.own.start - part.skipped) * width
      for time in 0..times {
        expect bits_of(part.marks, part.stride, time, inner)
          == bits_of(whole.marks, whole.stride, time, channel)
      }
    }
  }
}
