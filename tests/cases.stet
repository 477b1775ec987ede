// Makes up observations and settings for the tests.

import random
import rfi { Flags, Settings }

pub data Case {
  power: List<F32>,
  channels: Int,
  known_bad: List<Bool>,
  protected: List<Int>,
  settings: Settings,
}

pub fn Case.flags(self) -> Flags {
  rfi.flag(@power, @channels, @known_bad, @protected, @settings)
}

pub const odd_readings: List<F32> = [
  F32.nan(),
  F32.infinity(),
  -F32.infinity(),
  F32.max_value(),
  -F32.max_value(),
  0.0,
  -0.0,
  1e-44,
]

// Makes a tilted, noisy grid with patches of interference, and settings that flag a fair amount.
pub fn observation(times: Int, channels: Int, edit rng: random.Rng) -> Case {
  var power = List.filled_by(times * channels, at => {
    F32(100.0 + 0.1 * F64(at / channels) + 0.5 * F64(at % channels) + rng.normal())
  })

  var known_bad = List.filled(power.size, false)
  for _ in 0..rng.below(12) {
    (first_time, first_channel) = (rng.below(times), rng.below(channels))
    (duration, span) = (1 << rng.below(8), 1 << rng.below(8))
    is_known = rng.chance(0.25)
    strength = F32(rng.float() * 30.0 / F64(duration * span).sqrt() + 1.0)
    for time in first_time..min(first_time + duration, times) {
      for at in time * channels + first_channel
          ..time * channels + min(first_channel + span, channels) {
        power[at] += strength
        if is_known { known_bad[at] = true }
      }
    }
  }

  odd_share = [0.0, 0.01, 0.01, 0.7][rng.below(4)]
  for at in 0..power.size {
    if rng.chance(odd_share) { power[at] = odd_readings[rng.below(odd_readings.size)] }
    if rng.chance(0.02) { known_bad[at] = true }
  }

  settings = Settings {
    threshold: F32(2.5 + 4.0 * rng.float()),
    falloff: 1.1 + 0.5 * rng.float(),
    longest_window: 1 << rng.below(9),
    join_times: rng.below(6),
    join_channels: rng.below(6),
    block_times: 1 + rng.below(70),
    channel_reach: rng.below(35),
    noise: if rng.chance(0.2) {
      List.filled_by(channels, _ => F32(0.5 + rng.float()))
    } else {
      none
    },
  }

  protected = List.filled_by(rng.below(6), _ => rng.below(channels))
  Case { power, channels, known_bad, protected, settings }
}
