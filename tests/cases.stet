// Makes up observations and settings for the tests.

import random
import rfi { Flags, Settings }
import ../src/plain/plain
import ./checked

pub data Case {
  power: List<F32>,
  channels: Int,
  known_bad: List<Bool>,
  protected: List<Int>,
  settings: Settings,
}

pub fn Case.flags(self) -> Flags {
  checked.flag(@power, @channels, @known_bad, @protected, @settings)
}

// Returns what `flags` should, going by the plain version's reasons.
pub fn Case.plain_flags(self) -> Flags {
  reasons = plain.reasons(@power, @channels, @known_bad, @protected, @settings)
  var lost = List.filled(@channels, 0)
  for at, reason in reasons { lost[at % @channels] += Int(reason != :clean) }
  mask = reasons.map(reason => reason != :clean)
  Flags { times: @power.size / @channels, channels: @channels, mask, reasons, lost }
}

pub const odd_readings: List<F32> = [
  F32.nan(),
  F32.infinity(),
  -F32.infinity(),
  F32.max_value(),
  -F32.max_value(),
  0.0,
  -0.0,
  1e-44,
]

// Makes a tilted, noisy grid with patches of interference, and settings that flag a fair amount.
pub fn observation(times: Int, channels: Int, edit rng: random.Rng) -> Case {
  var power = List.filled_by(times * channels, at => {
    F32(100.0 + 0.1 * F64(at / channels) + 0.5 * F64(at % channels) + rng.normal())
  })

  var known_bad = List.filled(power.size, false)
  for _ in 0..rng.below(12) {
    (first_time, first_channel) = (rng.below(times), rng.below(channels))
    (duration, span) = (1 << rng.below(8), 1 << rng.below(8))
    is_known = rng.chance(0.25)
    strength = F32(rng.float() * 30.0 / F64(duration * span).sqrt() + 1.0)
    for time in first_time..min(first_time + duration, times) {
      for at in time * channels + first_channel
          ..time * channels + min(first_channel + span, channels) {
        power[at] += strength
        if is_known { known_bad[at] = true }
      }
    }
  }

  odd_share = [0.0, 0.01, 0.01, 0.7][rng.below(4)]
  for at in 0..power.size {
    if rng.chance(odd_share) { power[at] = odd_readings[rng.below(odd_readings.size)] }
    if rng.chance(0.02) { known_bad[at] = true }
  }

  settings = Settings {
    threshold: F32(2.5 + 4.0 * rng.float()),
    falloff: 1.1 + 0.5 * rng.float(),
    longest_window: 1 << rng.below(9),
    join_times: rng.below(6),
    join_channels: rng.below(6),
    block_times: 1 + rng.below(70),
    channel_reach: rng.below(35),
    noise: if rng.chance(0.2) {
      List.filled_by(channels, _ => F32(0.5 + rng.float()))
    } else {
      none
    },
  }

  protected = List.filled_by(rng.below(6), _ => rng.below(channels))
  Case { power, channels, known_bad, protected, settings }
}

// Like `observation`, but any setting may be anywhere in its range, any share of the channels may
// be protected, and the readings may be in any unit. Smoothing costs the plain version a step for
// each channel in reach of each level, so the reach is only as long as `most_steps` pays for.
pub fn extreme(times: Int, channels: Int, most_steps: Int, edit rng: random.Rng) -> Case {
  var case = observation(times, channels, edit rng)
  for _ in 0..rng.below(4) { add_long_streak(edit case, edit rng) }
  if rng.chance(0.5) {
    rescale(edit case, edit rng)
  } else if rng.chance(0.5) {
    round(edit case, edit rng)
  }

  if rng.chance(0.3) { case.known_bad = any_subset(case.power.size, edit rng) }
  if rng.chance(0.5) {
    is_protected = any_subset(channels, edit rng)
    case.protected += List.filled_by(channels, at => at).filter(at => is_protected[at])
    rng.shuffle(edit case.protected)
  }

  edit settings = case.settings
  if rng.chance(0.5) { settings.threshold = any_positive(edit rng) }
  if rng.chance(0.5) { settings.falloff = any_falloff(edit rng) }
  if rng.chance(0.5) { settings.longest_window = 1 << rng.below(18) }
  if rng.chance(0.3) { settings.join_times = any_size(times, edit rng) }
  if rng.chance(0.3) { settings.join_channels = any_size(channels, edit rng) }
  if rng.chance(0.5) { settings.block_times = max(any_size(times, edit rng), 1) }
  if rng.chance(0.1) {
    settings.noise = List.filled_by(channels, _ => any_positive(edit rng))
  }

  // The usual reach has code of its own.
  reach = if rng.chance(0.5) { any_size(channels, edit rng) } else { 31 }
  affordable = most_steps / (times.ceil_div(settings.block_times) * channels)
  settings.channel_reach = if channels <= affordable { reach } else { min(reach, affordable) }
  case
}

// Adds satellites and uneven gains, and passes those gains as the bandpass, on any scale. Some of
// its numbers may be wrong or make no sense.
pub fn with_bandpass(take case: Case, edit rng: random.Rng) -> Case {
  for _ in 0..rng.below(3) { add_satellite(edit case, edit rng) }
  if rng.chance(0.5) { add_curve(edit case, edit rng) }
  unevenness = one_of([0.0, 0.01, 1.0], edit rng)
  gains = List.filled_by(case.channels, _ => F32((unevenness * rng.normal()).exp()))
  for at, edit reading in case.power { reading *= gains[at % gains.size] }
  if rng.chance(0.25) { round(edit case, edit rng) }

  case.settings.bandpass_error =
    one_of([F32(0), 0.001, 0.01, 0.01, 0.2, any_positive(edit rng)], edit rng)
  scale = any_positive(edit rng)
  odd_share = one_of([0.0, 0.02, 0.02, 0.5], edit rng)
  case.settings.bandpass = gains.map(gain => {
    if rng.chance(odd_share) { one_of(odd_readings, edit rng) } else { scale * gain }
  })

  case
}

// Lowers `busy_share`, often to a simple fraction that some times are exactly at.
pub fn with_lower_share(take case: Case, edit rng: random.Rng) -> Case {
  case.settings.busy_share *= one_of([0.0, 0.1, 0.25, 0.5, rng.float()], edit rng)
  case
}

// A smooth error that the bandpass doesn't know of. It's often large enough to show over the noise.
fn add_curve(edit case: Case, edit rng: random.Rng) {
  depth = one_of([0.005, 0.1, 0.1], edit rng)
  (phase, turns) = (7.0 * rng.float(), 10.0 * rng.float())
  for at, edit reading in case.power {
    reading *= F32(
      1.0 + depth * (phase + turns * F64(at % case.channels) / F64(case.channels)).sin()
    )
  }
}

// It lasts from some time to the end, over up to half of the band, and may flicker.
fn add_satellite(edit case: Case, edit rng: random.Rng) {
  times = case.power.size / case.channels
  span = rng.below(case.channels / 2 + 1)
  first = rng.below(case.channels - span + 1)
  (strength, flicker) = ((7.0 * rng.float()).exp(), one_of([0.0, 1.0], edit rng))
  for time in one_of([0, rng.below(times)], edit rng)..times {
    for edit reading in case.power.chunk(time, case.channels)[first..first + span] {
      reading += F32(strength * (1.0 - flicker * rng.float()))
    }
  }
}

// Adds a streak of any length, in either direction, that may be too faint for all but the longest
// windows.
fn add_long_streak(edit case: Case, edit rng: random.Rng) {
  times = case.power.size / case.channels
  (first, size, stride) = if rng.chance(0.5) {
    (rng.below(case.channels), times, case.channels)
  } else {
    (rng.below(times) * case.channels, case.channels, 1)
  }

  length = 1 + rng.below(size)
  start = rng.below(size - length + 1)
  strength = F32(8.0 * rng.float().powi(3))
  for at in start..start + length { case.power[first + at * stride] += strength }
}

// Moves the readings toward or past 0, may round them coarsely, and changes their unit.
fn rescale(edit case: Case, edit rng: random.Rng) {
  shift = one_of([F32(0), -100.0, -130.0, -1e4, 1e4, 1e7], edit rng)
  unit = one_of([F32(1), -1.0, 1e-42, 1e-38, 1e-26, 1e20, 1e27, 1e36], edit rng)
  is_rounded = rng.chance(0.3)
  for edit reading in case.power {
    reading = unit * (shift + if is_rounded { reading.round() } else { reading })
  }
}

// Rounds the readings to whole numbers, in all the channels or just some.
fn round(edit case: Case, edit rng: random.Rng) {
  is_spared = if rng.chance(0.5) { any_subset(case.channels, edit rng) } else { [] }
  for at, edit reading in case.power {
    if is_spared.get(at % case.channels) != true { reading = reading.round() }
  }
}

// Chooses nothing, everything, scattered items or long runs of them.
fn any_subset(size: Int, edit rng: random.Rng) -> List<Bool> {
  share = one_of([0.0, 0.1, 0.3, 0.5, 0.9, 1.0], edit rng)
  run = 1 << rng.below(size.bit_width())
  is_chosen = List.filled_by(size.ceil_div(run), _ => rng.chance(share))
  List.filled_by(size, at => is_chosen[at / run])
}

fn any_positive(edit rng: random.Rng) -> F32 {
  if rng.chance(0.2) {
    return one_of([F32(1e-45), 1e-20, 1e20, F32.max_value()], edit rng)
  }

  F32((9.0 * rng.float() - 3.0).exp())
}

fn any_falloff(edit rng: random.Rng) -> F64 {
  if rng.chance(0.3) {
    return one_of([1.0 + F64.epsilon(), 2.0, 8192.0, F64.max_value()], edit rng)
  }

  1.0 + (8.0 * rng.float() - 6.0).exp()
}

// Returns a count of cells along an axis of that size. It may be far more than there are.
fn any_size(axis: Int, edit rng: random.Rng) -> Size {
  if rng.chance(0.4) {
    return one_of([0, 1, axis - 1, axis, axis + 1, 1 << 32, 1 << 56], edit rng)
  }

  rng.below(2 << rng.below(axis.bit_width()))
}

fn one_of<T: Copy>(items: [T], edit rng: random.Rng) -> T { items[rng.below(items.size)] }
