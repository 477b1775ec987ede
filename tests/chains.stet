// Makes silent grids with chains of windows, each just one point over its limit, and only because
// of what the one before it flagged. The sieve misses those unless it hears of every flag.

import random
import rfi { Reason, Settings }
import ./cases { Case }

// `expected` has the reasons that the windows so far were meant to give.
data Canvas { times: Int, channels: Int, scores: List<Int>, expected: List<Reason> }

// The grid's sides are at least 16, and may be exactly as long as a window.
pub fn case(longest_side: Int, edit rng: random.Rng) -> Case {
  (times, channels) = (side(longest_side, edit rng), side(longest_side, edit rng))
  size = times * channels
  falloff = 1.2 + 1.2 * rng.float()
  longest = if rng.chance(0.5) { 8 } else { 32 << rng.below(3) }
  var canvas = Canvas {
    times,
    channels,
    scores: List.filled(size, 0),
    expected: List.filled(size, :clean),
  }

  for _ in 0..1 + size / (30 * longest) { canvas.add_chain(falloff, longest, edit rng) }

  // The background is 0, so with these settings a reading is its own score.
  Case {
    power: canvas.scores.map(score => F32(score)),
    channels,
    known_bad: List.filled(size, false),
    protected: [],
    settings: Settings {
      threshold: 8192.0,
      noise: List.filled(channels, 1.0),
      falloff,
      longest_window: longest,
      block_times: times,
    },
  }
}

fn side(longest: Int, edit rng: random.Rng) -> Int {
  size = 16 + rng.below(longest - 15)
  if rng.chance(0.5) { size } else { 1 << (size.bit_width() - 1) }
}

// Each window shares a cell with the one before it, often at the very end of both.
fn Canvas.add_chain(edit self, falloff: F64, longest: Int, edit rng: random.Rng) {
  var link = rng.below(@scores.size), exact_threshold = 8192.0
  goes_forward = rng.chance(0.5)
  for doublings in 1..=longest.trailing_zeros() {
    length = 1 << doublings
    exact_threshold /= falloff
    for reason in [Reason.time_run, :frequency_run] {
      (size, stride) = if reason == :time_run { (@times, @channels) } else { (@channels, 1) }
      if length > size or rng.chance(0.4) { continue }
      position = link / stride % size
      back = if rng.chance(0.3) { rng.below(length) } else if goes_forward { 0 } else { length - 1 }
      start = (position - back).clamp(0, size - length)
      cells = List.filled_by(length, at => link + (start + at - position) * stride)
      link = cells[if goes_forward { length - 1 } else { 0 }]

      // A cell that's flagged with a score of 0 adds more to later windows than it did before.
      count = min(rng.below(length), length / 2)
      silent = if goes_forward { cells.last_items(count) } else { cells.first_items(count) }
      @add_window(cells, silent, reason, exact_threshold.to_int() else panic("it's below 8192"))
    }
  }
}

fn Canvas.add_window(edit self, cells: [Int], silent: [Int], reason: Reason, threshold: Int) {
  open = cells.filter(at => @expected[at] == :clean)
  in_runs = cells.count(at => @expected[at] == reason)
  flagged = cells.size - open.size - in_runs
  needed = (cells.size - in_runs) * threshold - flagged * (threshold / 2) + 1
  raised = open.filter(at => not silent.has(at))
  for index, at in raised {
    @scores[at] = needed / raised.size + Int(index < needed % raised.size)
  }

  for at in open { @expected[at] = reason }
}
