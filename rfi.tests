import random
import ./tests/checked

// Returns a level of 100 with noise of 1, plus whatever `extra` adds at each time and channel.
fn sky(times: Int, channels: Int, extra: fn(Int, Int) -> F64) -> List<F32> {
  var rng = random.new(2027)
  List.filled_by(
    times * channels,
    at => F32(100.0 + rng.normal() + extra(at / channels, at % channels)),
  )
}

test "input that doesn't fit together is refused" {
  power = sky(2, 3, (_, _) => 0.0)
  expect flag([], 3) fails :no_readings
  expect flag(power, each(-3, 0, 4, 7)) fails :uneven_rows
  incoming = List.filled(each(0, 5, 7), false)
  expect flag(power, 3, known_bad: incoming) fails :wrong_flag_count
  expect flag(power, 3, protected: [0, 3]) fails :no_such_channel(3)
  expect flag(power, 3, protected: [-1]) fails :no_such_channel(-1)
}

test "each kind of flag has its reason, and counts as a loss" {
  var power = sky(64, 70, (time, channel) => {
    if channel == 50 { 1.7 } else if time == 40 { 1.7 } else { 0.0 }
  })

  var known_bad = List.filled(power.size, false)
  power[5 * 70 + 9] = 1e6
  power[6 * 70 + 9] = F32.nan()
  power[7 * 70 + 9] = F32.infinity()
  known_bad[7 * 70 + 9] = true

  flags = checked.flag(power, 70, known_bad: known_bad)
  expect flags.reason(4, 9) == :clean
  expect flags.reason(5, 9) == :blip
  expect flags.reason(6, 9) == :not_finite
  expect flags.reason(7, 9) == :known_bad
  expect flags.reason(20, 50) == :time_run
  expect flags.reason(40, 9) == :frequency_run
  expect flags.lost[9] == 4 and flags.loss(9) == 0.0625
  expect flags.mask == flags.reasons.map(reason => reason != :clean)
}

test "a channel can be lost for more times than a narrow count holds" {
  times = each(255, 256, 2048, 66_000)
  flags = checked.flag(List.filled(2 * times, 1.0), 2, List.filled_by(2 * times, at => at % 2 == 1))
  expect flags.lost == [0, times] and flags.loss(1) == 1.0
}

// Returns the cells of a quiet grid of 40 by 40 that are joined, given its blips.
fn joined_by(
  blips: [(Int, Int)],
  bad: [(Int, Int)] = [],
  protected: [Int] = [],
) -> List<(Int, Int)> {
  cells = List.filled_by(1600, at => (at / 40, at % 40))
  power = cells.map(cell => if blips.has(cell) { F32(900) } else { F32(100) })
  flags = checked.flag(power, 40, cells.map(cell => bad.has(cell)), protected)
  cells.filter(((time, channel)) => flags.reason(time, channel) == :joined)
}

test "nearby flags are joined, along time and along frequency" {
  expect joined_by([(30, 5), (34, 5), (39, 5)]) == [(31, 5), (32, 5), (33, 5)]
  expect joined_by([(5, 30), (5, 33), (5, 37)]) == [(5, 31), (5, 32)]
  expect joined_by([(5, 5), (7, 6)]) == []
}

test "incoming flags aren't joined, and keep their reason inside a gap" {
  expect joined_by([(9, 5)], bad: [(5, 5), (7, 5), (9, 7)]) == []
  expect joined_by([(5, 5), (8, 5)], bad: [(6, 5)]) == [(7, 5)]
}

test "a protected channel is joined only along time" {
  expect joined_by([(5, 20), (7, 20)], protected: [20]) == [(6, 20)]
  expect joined_by([(5, 19), (5, 21)], protected: [20]) == []
  expect joined_by([(5, 20), (5, 22)], protected: [20]) == []
}

test "noise that's given is used in place of the estimate" {
  // Nearly all of these readings are equal, so they seem to have no noise.
  var power = List.filled(120, F32(7))
  power[30..33].copy_from([13.0, 13.1, 13.1])
  expect checked.flag(power, 3).lost == [1, 1, 1]
  expect checked.flag(power, 3, settings: Settings {
    noise: [1.0, 1.0, 2.0],
    longest_window: 1,
  }).lost == [0, 1, 0]
}

test "whole numbers with no noise are judged exactly" {
  // A spike of 6 is just at the threshold, so any dither would tip some of these over it.
  power = List.filled_by(8 * 64, at => F32(100 + if at / 64 == 4 and at % 8 == 0 { 6 } else { 0 }))
  settings = Settings { noise: List.filled(64, 1.0), longest_window: 1 }
  expect checked.flag(power, 64, settings: settings).lost.sum() == 0
}

test "noise that makes no sense is refused" {
  power = List.filled(4, F32(7))
  expect flag(power, 2, settings: Settings { noise: [1.0] }) fails :wrong_noise_count
  sigma = each(F32(0), -1.0, F32.nan(), F32.infinity())
  expect flag(power, 2, settings: Settings { noise: [1.0, sigma] }) fails :bad_noise(1)
}
