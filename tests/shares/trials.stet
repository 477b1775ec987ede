// A made-up observation, and the truth about each of its cells.

import random
import rfi { Settings }
import ../cases { Case }
import ./counts { Count, count }

// An `unjudged` cell may be flagged or not.
pub type Truth = clean | spoiled | unjudged

pub data Trial { case: Case, truths: List<Truth> }

// Counts the clean cells that are flagged, the spoiled ones that are, and the spoiled ones that are
// above the bandpass. Known bad cells aren't counted.
pub fn Trial.counts(self) -> [Count; 3] {
  reasons = @case.flags().reasons
  [
    count(reasons.size, at => @is_counted_as(at, :clean), at => reasons[at] != :clean),
    count(reasons.size, at => @is_counted_as(at, :spoiled), at => reasons[at] != :clean),
    count(reasons.size, at => @is_counted_as(at, :spoiled), at => reasons[at] == :above_bandpass),
  ]
}

fn Trial.is_counted_as(self, at: Int, truth: Truth) -> Bool {
  @truths[at] == truth and not @case.known_bad[at]
}

// Readings of 1,000, with a standard deviation for each channel.
pub fn level_case(times: Int, noise: [F64], edit rng: random.Rng) -> Case {
  channels = noise.size
  Case {
    power: List.filled_by(
      times * channels,
      at => F32(1000.0 + noise[at % channels] * rng.normal()),
    ),
    channels,
    known_bad: List.filled(times * channels, false),
    protected: [],
    settings: Settings {},
  }
}

// Makes noise of 1 on a band that slopes, with a gain that drifts.
pub fn Trial.sloping(times: Int, channels: Int, edit rng: random.Rng) -> Trial {
  (slope, drift) = (rng.normal() * rng.float().powi(3), 0.02 * rng.float() - 0.01)
  power = List.filled_by(times * channels, at => {
    F32(5000.0 + slope * F64(at % channels) + drift * F64(at / channels) + rng.normal())
  })

  known_bad = List.filled(power.size, false)
  case = Case { power, channels, known_bad, protected: [], settings: Settings {} }
  Trial { case, truths: List.filled(power.size, :clean) }
}

pub fn Trial.spoil(edit self, time: Int, channel: Int, strength: F32) {
  @case.power[time * @case.channels + channel] += strength
  @truths[time * @case.channels + channel] = :spoiled
}

// Returns runs of missing and present items in turn, each no longer than its limit.
pub fn in_runs(
  size: Int,
  most_missing: Int,
  most_present: Int,
  edit rng: random.Rng,
) -> List<Bool> {
  var items = List<Bool>(), is_missing = rng.chance(0.5)
  while items.size < size {
    items.grow_by(1 + rng.below(if is_missing { most_missing } else { most_present }), is_missing)
    is_missing = not is_missing
  }

  items.truncate(size)
  items
}
