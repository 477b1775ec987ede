// A made-up observation, and the truth about each of its cells.

import random
import rfi { Settings }
import ../cases { Case }
import ./counts { Count, count }

// An `unjudged` cell may be flagged or not.
pub type Truth = clean | spoiled | unjudged

pub data Trial { case: Case, truths: List<Truth> }

// Counts the clean cells that are flagged, the spoiled ones that are, and the spoiled ones that are
// above the bandpass. Known bad cells aren't counted.
pub fn Trial.counts(self) -> [Count; 3] {
  reasons = @case.flags().reasons
  [
    count(reasons.size, at => @is_counted_as(at, :clean), at => reasons[at] != :clean),
    count(reasons.size, at => @is_counted_as(at, :spoiled), at => reasons[at] != :clean),
    count(reasons.size, at => @is_counted_as(at, :spoiled), at => reasons[at] == :above_bandpass),
  ]
}

fn Trial.is_counted_as(self, at: Int, truth: Truth) -> Bool {
  @truths[at] == truth and not @case.known_bad[at]
}

// Readings of 1,000, with a standard deviation for each channel.
pub fn level_case(times: Int, noise: [F64], edit rng: random.Rng) -> Case {
  channels = noise.size
  Case {
    power: List.filled_by(
      times * channels,
      at => F32(1000.0 + noise[at % channels] * rng.normal()),
    ),
    channels,
    known_bad: List.filled(times * channels, false),
    protected: [],
    settings: Settings {},
  }
}
