// Makes up observations for the benchmarks. Strengths are in standard deviations of the noise.

import random

pub data Observation {
  power: List<F32>,
  known_bad: List<Bool>,
  protected: List<Int>,
  bandpass: List<F32> = [],
}

// Drawing each cell's noise would take far longer than flagging it, so rows are cut from one list.
pub type Sky { rng: random.Rng, noise: List<F32> }

pub fn Sky.new(channels: Int) -> Sky {
  var rng = random.new(1)
  noise = List.filled_by(channels + 250_000, _ => F32(rng.normal()))
  Sky { rng, noise }
}

// A rectangle of interference, which moves by `drift` channels from each time to the next.
data Patch { time: Int, channel: Int, duration: Int, span: Int, drift: F64 = 0.0 }

// Writes Gaussian noise on a smooth band whose gain drifts, and spoils about a tenth of the cells.
pub fn Sky.observe(edit self, times: Int, channels: Int, edit seen: Observation) {
  seen.power.clear()
  seen.power.grow_to(times * channels, 0.0)
  phase = 6.0 * @rng.float()
  band = List.filled_by(channels, at => F32(1000.0 + 50.0 * (phase + F64(at) / 700.0).sin()))
  for time in 0..times {
    gain = F32(1.0 + 0.01 * (phase + F64(time) / 500.0).sin())
    noise = @noise[@rng.below(@noise.size - channels)..][..channels]
    for channel, edit reading in seen.power.chunk(time, channels) {
      reading = band[channel] * gain + noise[channel]
    }
  }

  @spoil(edit seen.power, channels, 0.035, (edit rng) => streak(edit rng, times, channels))
  @spoil(edit seen.power, channels, 0.02, (edit rng) => burst(edit rng, times, channels))
  @spoil(edit seen.power, channels, 0.043, (edit rng) => satellite(edit rng, times, channels))
  for _ in 0..seen.power.size / 500 { seen.power[@rng.below(seen.power.size)] += 100.0 }

  edge = channels / 50
  is_dead = List.filled_by(channels, at => at < edge or at >= channels - edge or @rng.chance(0.002))
  seen.known_bad.clear()
  for _ in 0..times {
    if @rng.chance(0.02) {
      seen.known_bad.grow_by(channels, true)
    } else {
      seen.known_bad.extend(is_dead)
    }
  }

  line = @rng.below(channels - channels / 100)
  seen.protected = List.filled_by(channels / 100, at => line + at)
  seen.bandpass = band
}

// Adds patches of 1 to 55 standard deviations, until they cover that share of the cells.
fn Sky.spoil(
  edit self,
  edit power: [F32],
  channels: Int,
  share: F64,
  next_patch: fn(edit random.Rng) -> Patch,
) {
  var spoiled = 0
  while F64(spoiled) < share * F64(power.size) {
    patch = next_patch(edit @rng)
    strength = F32((4.0 * @rng.float()).exp())
    for time in patch.time..min(patch.time + patch.duration, power.size / channels) {
      shift = (patch.drift * F64(time - patch.time)).to_int() else panic("the drift is small")
      first = patch.channel + shift
      for channel in max(first, 0)..min(first + patch.span, channels) {
        power[time * channels + channel] += strength
        spoiled += 1
      }
    }
  }
}

fn streak(edit rng: random.Rng, times: Int, channels: Int) -> Patch {
  duration = if rng.chance(0.5) { times } else { 1 + rng.below(times) }
  Patch { time: rng.below(times - duration + 1), channel: rng.below(channels), duration, span: 1 }
}

fn burst(edit rng: random.Rng, times: Int, channels: Int) -> Patch {
  span = if rng.chance(0.5) { channels } else { 1 + rng.below(channels) }
  Patch { time: rng.below(times), channel: rng.below(channels - span + 1), duration: 1, span }
}

fn satellite(edit rng: random.Rng, times: Int, channels: Int) -> Patch {
  Patch {
    time: rng.below(times),
    channel: rng.below(channels),
    duration: 5 + rng.below(40),
    span: 4 + rng.below(120),
    drift: 2.0 * rng.float() - 1.0,
  }
}
