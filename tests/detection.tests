// How well the default settings do on realistic data. Strengths are in standard deviations.

import random
import rfi { Flags, Settings }
import ./checked

const times = 256
const channels = 160

// The band has a slope and a ripple, the gain drifts, and the noise is a thousandth of the power.
fn sky(extra: fn(Int, Int) -> F64) -> List<F32> {
  var rng = random.new(2027)
  List.filled_by(times * channels, at => {
    (time, channel) = (at / channels, at % channels)
    band = 1000.0 + 2.0 * F64(channel) + 3.0 * (F64(channel) / 40.0).sin()
    gain = 1.0 + F64(time) / 20_000.0
    F32(band * gain * (1.0 + (rng.normal() + extra(time, channel)) / 1000.0))
  })
}

// Returns the share that's flagged of the chosen cells.
fn share(flags: Flags, is_chosen: fn(Int, Int) -> Bool) -> F64 {
  var chosen = 0, flagged = 0
  for at, is_flagged in flags.mask {
    if is_chosen(at / channels, at % channels) {
      chosen += 1
      flagged += Int(is_flagged)
    }
  }

  F64(flagged) / F64(chosen)
}

test "clean data is left nearly whole, in any unit" {
  unit = each(F32(1), 1e-26, 1e20)
  flags = checked.flag(sky((_, _) => 0.0).map(power => power * unit), channels)
  expect share(flags, (_, _) => true) < 0.001
}

test "data with no noise isn't flagged for its rounding" {
  flat = List.filled(times * channels, each(F32(0), 0.1, -5.0, F32.max_value()))
  expect checked.flag(flat, channels).lost.sum() == 0
  tilted = List.filled_by(
    times * channels,
    at => 9.1 + F32(at / channels) / 7.0 + F32(at % channels) / 3.0,
  )
  expect checked.flag(tilted, channels).lost.sum() == 0
}

test "a bright blip costs only its own cell" {
  strength = each(12.0, 1e4, 1e30)
  flags = checked.flag(
    sky((time, channel) => if time % 50 == 7 and channel % 50 == 9 { strength } else { 0.0 }),
    channels,
  )
  expect share(flags, (time, channel) => time % 50 == 7 and channel % 50 == 9) == 1.0
  expect flags.lost.sum() == 5 * 4
}

test "a persistent streak is caught, even as faint as the noise" {
  strength = each(1.0, 2.0, 4.0, 7.0, 1e6)
  flags =
    checked.flag(sky((_, channel) => if channel % 40 == 20 { strength } else { 0.0 }), channels)
  expect share(flags, (_, channel) => channel % 40 == 20) > 0.97
  expect share(flags, (_, channel) => channel % 40 != 20) < 0.001
}

test "so is a burst across the band" {
  strength = each(1.0, 2.0, 4.0, 7.0, 1e6)
  flags = checked.flag(sky((time, _) => if time % 50 == 20 { strength } else { 0.0 }), channels)

  // This is shorter than the streak, so at its faintest, noise can hide a larger share at one end.
  expect share(flags, (time, _) => time % 50 == 20) > if strength == 1.0 { 0.9 } else { 0.97 }
  expect share(flags, (time, _) => time % 50 != 20) < 0.001
}

test "a spectral line is lost unless it's protected, and a blip on it is still caught" {
  power = sky((time, channel) => {
    blip = if time == 99 and channel == 81 { 20.0 } else { 0.0 }
    blip + if 80 <= channel < 83 { 50.0 } else { 0.0 }
  })

  expect checked.flag(power, channels).lost[80..83] == [times, times, times]
  flags = checked.flag(power, channels, protected: [80, 81, 82])
  expect flags.reason(99, 81) == :blip
  expect flags.lost.sum() == 1
}

test "known bad stretches don't spread, though the gain drifts" {
  known_bad = List.filled_by(times * channels, at => {
    64 <= at / channels < 110 or 140 <= at / channels < 250 or 30 <= at % channels < 90
  })

  flags = checked.flag(sky((_, _) => 0.0), channels, known_bad)
  expect share(flags, (time, channel) => not known_bad[time * channels + channel]) < 0.001
}

test "known bad channels don't spread or hide a streak, even if no two good ones are adjacent" {
  known_bad = List.filled_by(times * channels, at => at % 2 == 1)
  power = sky((_, channel) => if channel == 80 { 1.5 } else { 0.0 })
  flags = checked.flag(power, channels, known_bad)
  expect share(flags, (_, channel) => channel % 2 == 0 and channel != 80) < 0.001
  expect flags.loss(80) > 0.97
}

test "plain noise isn't flagged at the band's edges" {
  var rng = random.new(each(0..8))
  power = List.filled_by(times * 32, _ => F32(1000.0 + rng.normal()))
  expect checked.flag(power, 32).lost.sum() == 0
}

test "interference at the only good time of a block is caught, and costs nothing else" {
  // The second block starts at time 64.
  (good_time, is_protected) = (each(64, 100), each(true, false))
  known_bad =
    List.filled_by(times * channels, at => at / channels >= 64 and at / channels != good_time)
  protected = List.filled_by(if is_protected { channels } else { 0 }, channel => channel)
  power = sky((time, _) => if time == good_time { 1000.0 } else { 0.0 })
  flags = checked.flag(power, channels, known_bad, protected)
  expect share(flags, (time, _) => time == good_time) == 1.0
  expect share(flags, (time, _) => time < 64) < 0.001
}

test "a clean lone time is kept, and a blip at it is caught" {
  known_bad = List.filled_by(times * channels, at => at / channels >= 128 and at / channels != 220)
  power = sky((time, channel) => if time == 220 and channel == 80 { 20.0 } else { 0.0 })
  flags = checked.flag(power, channels, known_bad)
  expect flags.reason(220, 80) == :blip
  expect share(flags, (time, channel) => time == 220 and channel != 80) == 0.0
}

test "a dropout isn't flagged, and nor are its neighbors" {
  flags = checked.flag(
    sky((time, channel) => if time == 50 or channel == 50 { -1000.0 } else { 0.0 }),
    channels,
  )
  expect share(flags, (_, _) => true) < 0.001
}

fn is_in_patch(time: Int, channel: Int) -> Bool { 60 <= time < 140 and 50 <= channel < 100 }

test "a long, wide patch needs a stiffer background" {
  power = sky((time, channel) => if is_in_patch(time, channel) { 100.0 } else { 0.0 })
  expect share(checked.flag(power, channels), is_in_patch) < 0.9
  flags = checked.flag(power, channels, settings: Settings { channel_reach: 80 })
  expect share(flags, is_in_patch) == 1.0
}

test "a stiffer background doesn't flag plain noise" {
  var rng = random.new(each(0..3))
  power = List.filled_by(8 * 600, _ => F32(1000.0 + rng.normal()))
  expect checked.flag(power, 600, settings: Settings { channel_reach: 600 }).lost.sum() == 0
}
