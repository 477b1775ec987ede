// Made-up observations that the subjects have in common.

import random
import rfi { Settings }
import ../cases { Case }

// Readings of 1,000, with a standard deviation for each channel.
pub fn level_case(times: Int, noise: [F64], edit rng: random.Rng) -> Case {
  channels = noise.size
  Case {
    power: List.filled_by(
      times * channels,
      at => F32(1000.0 + noise[at % channels] * rng.normal()),
    ),
    channels,
    known_bad: List.filled(times * channels, false),
    protected: [],
    settings: Settings {},
  }
}
