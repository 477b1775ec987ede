// Draws many observations with each kind of trouble, and checks them against a twin that's free of
// it, or against the limits in README.md. test/troubles.sh runs it.

import parallel
import random
import rfi { Settings }
import ./cases { Case }

const trials = 400

// Readings of 1,000, with noise of 1.
fn level(times: Int, channels: Int, edit rng: random.Rng) -> Case {
  Case {
    power: List.filled_by(times * channels, _ => F32(1000.0 + rng.normal())),
    channels,
    known_bad: List.filled(times * channels, false),
    protected: [],
    settings: Settings {},
  }
}

// Of some cells, `found` is how many pass a test.
data Count { cells: Int, found: Int }

fn count(size: Int, is_chosen: fn(Int) -> Bool, is_found: fn(Int) -> Bool) -> Count {
  chosen = List.filled_by(size, at => at).filter(is_chosen)
  Count { cells: chosen.size, found: chosen.count(is_found) }
}

// Returns the percentage of each of a trial's counts, pooled over all the trials.
fn percentages<E>(trial: pure fn(Int) -> (Count, Count) fails E) -> (F64, F64) {
  pairs = parallel.filled_by(trials, trial)
  (percentage(pairs.map(pair => pair.0)), percentage(pairs.map(pair => pair.1)))
}

fn percentage(counts: [Count]) -> F64 {
  100.0 * F64(counts.sum(one => one.found)) / F64(counts.sum(one => one.cells))
}

type Checks { has_failed: Bool = false }

fn Checks.report(edit self, what: Str, is_good: Bool) {
  Console.print("{what}: {if is_good { "ok" } else { "FAILED" }}")
  if not is_good { @has_failed = true }
}

type Burst = steady | flickering | part_of_the_band | with_dropouts | with_a_bandpass | noise_given

// Counts the cells of some faint streaks that are caught beside a bright burst, and then those that
// are if the burst is known bad. It fills up to a third of each block, in one piece or in pulses.
fn streaks_beside(kind: Burst, seed: Int) -> (Count, Count) {
  var rng = random.new(seed)
  (block, blocks, channels) = (rng.between(33, 64), rng.between(1, 4), rng.between(64, 300))
  var case = level(block * blocks, channels, edit rng)
  case.settings.block_times = block
  if kind == :with_a_bandpass { case.settings.bandpass = List.filled(channels, 1.0) }
  if kind == :noise_given { case.settings.noise = List.filled(channels, 1.0) }

  (period, start) = ([block, rng.between(6, 11)][rng.below(2)], rng.below(block))
  length = rng.between(1, period / 3 - Int(period < block))
  span = if kind == :part_of_the_band { rng.between(channels / 2, channels) } else { channels }
  is_dropout = List.filled_by(block * blocks, time => kind == :with_dropouts and time % 32 == 7)
  in_burst = List.filled_by(case.power.size, at => {
    (start + at / channels) % period < length
      and at % channels < span
      and not is_dropout[at / channels]
  })

  (burst, streak) = (10.0 * (7.0 * rng.float().powi(2)).exp(), 1.0 + rng.float())
  for at, edit reading in case.power {
    flicker = if kind == :flickering { 1.0 + 9.0 * rng.float() } else { 1.0 }
    if in_burst[at] { reading += F32(burst * flicker) }
    if at % channels % 40 == 20 { reading += F32(streak) }
    if is_dropout[at / channels] { reading = 0.0 }
  }

  (own, twin) = (case.flags().mask, Case { ..case, known_bad: in_burst }.flags().mask)
  in_streak = List.filled_by(own.size, at => at % channels % 40 == 20 and not in_burst[at])
  (
    count(own.size, at => in_streak[at], at => own[at]),
    count(own.size, at => in_streak[at], at => twin[at]),
  )
}

fn Checks.bursts(edit self) {
  for kind in Burst.all {
    (own, twin) = percentages(seed => streaks_beside(kind, seed))
    @report(
      "streaks beside a burst, {kind}: caught {own.to_fixed(2)}%, or {twin.to_fixed(2)}% if it's known bad",
      own > twin - 1.0 and twin > 50.0,
    )
  }
}

fn main() -> u8 {
  var checks = Checks {}
  checks.bursts()
  u8(checks.has_failed)
}
