// The rules in NOTES.md, tried on generated observations.

import random
import rfi { Flags, Settings }
import ../src/plain

type Side = Int where 1 <= it <= 70

data Case {
  power: List<F32>,
  channels: Int,
  known_bad: List<Bool>,
  protected: List<Int>,
  settings: Settings,
}

fn Case.flags(self) -> Flags {
  rfi.flag(@power, @channels, @known_bad, @protected, @settings)
}

const odd_readings: List<F32> = [
  F32.nan(),
  F32.infinity(),
  -F32.infinity(),
  F32.max_value(),
  -F32.max_value(),
  0.0,
  -0.0,
  1e-44,
]

// Makes a tilted, noisy grid with patches of interference, and settings that flag a fair amount.
fn observation(times: Int, channels: Int, edit rng: random.Rng) -> Case {
  var power = List.filled_by(times * channels, at => {
    F32(100.0 + 0.1 * F64(at / channels) + 0.5 * F64(at % channels) + rng.normal())
  })

  var known_bad = List.filled(power.size, false)
  for _ in 0..rng.below(12) {
    (first_time, first_channel) = (rng.below(times), rng.below(channels))
    (duration, span) = (1 << rng.below(8), 1 << rng.below(8))
    is_known = rng.chance(0.25)
    strength = F32(rng.float() * 30.0 / F64(duration * span).sqrt() + 1.0)
    for time in first_time..min(first_time + duration, times) {
      for at in time * channels + first_channel
          ..time * channels + min(first_channel + span, channels) {
        power[at] += strength
        if is_known { known_bad[at] = true }
      }
    }
  }

  odd_share = [0.0, 0.01, 0.01, 0.7][rng.below(4)]
  for at in 0..power.size {
    if rng.chance(odd_share) { power[at] = odd_readings[rng.below(odd_readings.size)] }
    if rng.chance(0.02) { known_bad[at] = true }
  }

  settings = Settings {
    threshold: F32(2.5 + 4.0 * rng.float()),
    falloff: 1.1 + 0.5 * rng.float(),
    longest_window: 1 << rng.below(9),
    join_times: rng.below(6),
    join_channels: rng.below(6),
    block_times: 1 + rng.below(70),
    channel_reach: rng.below(35),
    noise: if rng.chance(0.2) {
      List.filled_by(channels, _ => F32(0.5 + rng.float()))
    } else {
      none
    },
  }

  protected = List.filled_by(rng.below(6), _ => rng.below(channels))
  Case { power, channels, known_bad, protected, settings }
}

fn expect_plain_answer(case: Case) {
  flags = case.flags()
  reasons = plain.reasons(case.power, case.channels, case.known_bad, case.protected, case.settings)
  expect flags.reasons == reasons
  expect flags.mask == reasons.map(reason => reason != :clean)

  var lost = List.filled(case.channels, 0)
  for at, reason in reasons {
    if reason != :clean { lost[at % case.channels] += 1 }
    expect (reason == :known_bad) == case.known_bad[at]
  }

  expect flags.lost == lost
}

test "the answer is the plain version's" (times: Side, channels: Side, seed: u32) {
  var rng = random.new(seed)
  expect_plain_answer(observation(times, channels, edit rng))
}

test "it is at the edges of a strip, and with the longest windows" {
  (times, channels) =
    each((1, 1), (1, 300), (300, 1), (31, 33), (32, 32), (33, 64), (65, 31), (270, 9), (9, 270))
  var rng = random.new(times)
  case = observation(times, channels, edit rng)
  expect_plain_answer(Case { ..case, settings: Settings { threshold: 4.0, longest_window: 256 } })
}

type Long = Int where 130 <= it <= 1300
type Short = Int where 1 <= it <= 6

test "it is across the seams of tiles and stripes" (times: Short, channels: Long, seed: u32) {
  var rng = random.new(seed)
  expect_plain_answer(observation(times, 1000 + channels, edit rng))
}

test "it is from one stretch of times to the next" (times: Long, channels: Short, seed: u32) {
  var rng = random.new(seed)
  expect_plain_answer(observation(times, channels, edit rng))
}

test "what a known bad cell holds changes nothing" (times: Side, channels: Side, seed: u32) {
  var rng = random.new(seed)
  case = observation(times, channels, edit rng)
  power = List.filled_by(case.power.size, at => {
    if case.known_bad[at] { odd_readings[rng.below(odd_readings.size)] } else { case.power[at] }
  })

  expect Case { ..case, power }.flags() == case.flags()
}

test "a protected channel is flagged as if it were alone" (times: Side, channels: Side, seed: u32) {
  var rng = random.new(seed)
  case = observation(times, channels, edit rng)
  flags = case.flags()
  for channel in case.protected {
    alone = Case {
      power: List.filled_by(times, time => case.power[time * channels + channel]),
      channels: 1,
      known_bad: List.filled_by(times, time => case.known_bad[time * channels + channel]),
      protected: [0],
      settings: Settings {
        ..case.settings,
        noise: case.settings.noise.map(all => copy all[channel..channel + 1]),
      },
    }

    reasons = List.filled_by(times, time => flags.reason(time, channel))
    expect reasons == alone.flags().reasons
    expect not reasons.has(:frequency_run)
  }
}

test "a protected channel changes no other's flags" (times: Side, channels: Side, seed: u32) {
  var rng = random.new(seed)
  case = observation(times, channels, edit rng)
  is_line = List.filled_by(case.power.size, at => case.protected.has(at % channels))
  power = List.filled_by(case.power.size, at => {
    if is_line[at] { F32(1000.0 * rng.float().powi(9)) } else { case.power[at] }
  })

  (before, after) = (case.flags(), Case { ..case, power }.flags())
  for at in 0..power.size {
    expect is_line[at] or before.reasons[at] == after.reasons[at]
  }
}
