// Faint streaks are caught, whatever else is in the scan.

import random
import ../cases { Case }
import ./checks { Checks }
import ./counts { Count, count, pooled }
import ./trials { level_case }

pub fn check(edit checks: Checks) { beside_drawn_bursts(edit checks) }

type Burst = steady | flickering | part_of_the_band | with_dropouts | with_a_bandpass | noise_given

// Counts the cells of some faint streaks that are caught beside a bright burst, and then those that
// are if the burst is known bad. It fills up to a third of each block, in one piece or in pulses.
fn streaks_beside(kind: Burst, seed: Int) -> [Count; 2] {
  var rng = random.new(seed)
  (block, blocks, channels) = (rng.between(33, 64), rng.between(1, 4), rng.between(64, 300))
  var case = level_case(block * blocks, List.filled(channels, 1.0), edit rng)
  case.settings.block_times = block
  if kind == :with_a_bandpass { case.settings.bandpass = List.filled(channels, 1.0) }
  if kind == :noise_given { case.settings.noise = List.filled(channels, 1.0) }

  (period, start) = ([block, rng.between(6, 11)][rng.below(2)], rng.below(block))
  length = rng.between(1, period / 3 - Int(period < block))
  span = if kind == :part_of_the_band { rng.between(channels / 2, channels) } else { channels }
  is_dropout = List.filled_by(block * blocks, time => kind == :with_dropouts and time % 32 == 7)
  in_burst = List.filled_by(case.power.size, at => {
    (start + at / channels) % period < length
      and at % channels < span
      and not is_dropout[at / channels]
  })

  (burst, streak) = (10.0 * (7.0 * rng.float().powi(2)).exp(), 1.0 + rng.float())
  for at, edit reading in case.power {
    flicker = if kind == :flickering { 1.0 + 9.0 * rng.float() } else { 1.0 }
    if in_burst[at] { reading += F32(burst * flicker) }
    if at % channels % 40 == 20 { reading += F32(streak) }
    if is_dropout[at / channels] { reading = 0.0 }
  }

  (own, twin) = (case.flags().mask, Case { ..case, known_bad: in_burst }.flags().mask)
  in_streak = List.filled_by(own.size, at => at % channels % 40 == 20 and not in_burst[at])
  [
    count(own.size, at => in_streak[at], at => own[at]),
    count(own.size, at => in_streak[at], at => twin[at]),
  ]
}

fn beside_drawn_bursts(edit checks: Checks) {
  for kind in Burst.all {
    [own, twin] = pooled(400, seed => streaks_beside(kind, seed))
    checks.report(
      "streaks beside a burst, {kind}: caught {own.to_fixed(2)}%, or {twin.to_fixed(2)}% if it's known bad",
      own > twin - 1.0 and twin > 50.0,
    )
  }
}
