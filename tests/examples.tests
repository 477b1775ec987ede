// Worked examples, in which the reason of every cell is known.

import rfi { Reason, Settings }
import ./cases { Case }
import ./checked

fn refusal(
  power: [F32],
  channels: Int,
  flag_count: Int,
  protected: [Int],
  noise: [F32],
  bandpass: [F32],
) -> Text {
  settings = Settings { noise: copy noise, bandpass: copy bandpass }
  flags = checked.flag(
    power,
    channels,
    List.filled(flag_count, false),
    protected,
    settings,
  ) catch e {
    return "{e}"
  }

  "accepted, with {flags.reasons.count(reason => reason == :clean)} clean cells"
}

test "refusals come in order, each with its text" {
  sevens = List.filled(6, F32(7))
  expect refusal([], 4, 5, [1, 9, -1], [1.0, 0.0], [1.0, 1.0]) == "there are no readings"
  expect refusal(sevens, 4, 5, [1, 9, -1], [1.0, 0.0], [1.0, 1.0])
    == "the readings don't divide into rows of that many channels"
  expect refusal(sevens, 3, 5, [1, 9, -1], [1.0, 0.0], [1.0, 1.0])
    == "known_bad doesn't have one flag for each reading"
  expect refusal(sevens, 3, 6, [1, 9, -1], [1.0, 0.0], [1.0, 1.0])
    == "there's no channel 9 to protect"
  expect refusal(sevens, 3, 6, [2], [1.0, 0.0], [1.0, 1.0])
    == "noise doesn't have one value for each channel"
  expect refusal(sevens, 3, 6, [2], [1.0, 0.0, F32.nan()], [1.0, 1.0])
    == "the noise of channel 1 isn't a finite number above 0"
  expect refusal(sevens, 3, 6, [2], [1.0, 1.0, 1.0], [1.0, 1.0])
    == "bandpass doesn't have one number for each channel"
  expect refusal(sevens, 3, 6, [2], [1.0, 1.0, 1.0], [1.0, 1.0, 1.0])
    == "accepted, with 6 clean cells"
}

// The noise is given as 1, and any bandpass is all ones.
fn grid(times: Int, channels: Int, has_bandpass: Bool, reading: fn(Int, Int) -> F32) -> Case {
  ones = List.filled(channels, F32(1))
  Case {
    power: List.filled_by(times * channels, at => reading(at / channels, at % channels)),
    channels,
    known_bad: List.filled(times * channels, false),
    protected: [],
    settings: Settings { noise: ones, bandpass: if has_bandpass { ones } else { none } },
  }
}

fn expect_reasons(case: Case, reason: fn(Int, Int) -> Reason) {
  expect case.flags().reasons
    == List.filled_by(case.power.size, at => reason(at / case.channels, at % case.channels))
}

test "one grid has all ten reasons" {
  var case = grid(8, 70, true, (time, channel) => match (time, channel) {
    (_, 20) => 1003.0
    (1, 5) => F32.nan()
    (1, 10) => 1010.0
    (3, 40..=43) => 1004.0
    (6, 50..=67 | 69) => 2000.0
    else => 1000.0
  })

  case.known_bad[1 * 70 + 3] = true
  case.protected = [35]
  case.settings.bandpass = List.filled_by(70, channel => if channel == 30 { 0.0 } else { 1.0 })
  case.settings.busy_share = 0.25
  expect_reasons(case, (time, channel) => match (time, channel) {
    (_, 20) => :time_run
    (_, 30) => :uncalibrated
    (_, 35) => :clean
    (1, 3) => :known_bad
    (1, 5) => :not_finite
    (1, 10) => :blip
    (3, 40..=43) => :frequency_run
    (6, 50..=67 | 69) => :above_bandpass
    (6, 68) => :joined
    (6, _) => :busy_time
    else => :clean
  })

  expect case.flags().lost == List.filled_by(70, channel => match channel {
    20 | 30 => 8
    35 => 0
    3 | 5 | 10 | 40..=43 => 2
    else => 1
  })
}

test "an infinite reading isn't above the bandpass, and isn't joined" {
  case = grid(8, 64, true, (time, channel) => match (time, channel) {
    (3, 30 | 32) => F32.infinity()
    (3, 50 | 52) => 2000.0
    (5, 10) => -F32.infinity()
    else => 1000.0
  })

  expect_reasons(case, (time, channel) => match (time, channel) {
    (3, 30 | 32) | (5, 10) => :not_finite
    (3, 50 | 52) => :above_bandpass
    (3, 51) => :joined
    else => :clean
  })
}

test "each time counts its own usable channels" {
  var case = grid(8, 33, true, (time, channel) => match (time, channel) {
    (1 | 6, 32) => 2000.0
    else => 1000.0
  })

  for at in [1 * 33, 6 * 33, 6 * 33 + 1] { case.known_bad[at] = true }
  expect_reasons(case, (time, channel) => match (time, channel) {
    (1, 0) | (6, 0 | 1) => :known_bad
    (1, 32) => :above_bandpass
    (6, 32) => :blip
    else => :clean
  })
}

test "whole numbers that vary are kept, with and without a bandpass" {
  has_bandpass = each(false, true)
  case = grid(16, 70, has_bandpass, (time, channel) => match (time, channel) {
    (4, 8 | 68) => 1012.0
    (11, 8 | 68) => 1020.0
    else => [F32(1000), 1001.0, 1000.0, 999.0][(time + channel) % 4]
  })

  expect_reasons(case, (time, channel) => match (time, channel) {
    (11, 8 | 68) if has_bandpass => :above_bandpass
    (4 | 11, 8 | 68) => :blip
    else => :clean
  })
}

test "a longer block catches a long burst" {
  times = each(64, 65)
  var case = grid(times, 64, false, (time, _) => if time <= 20 { 2000.0 } else { 1000.0 })
  if times == 65 { case.settings.block_times = 65 }
  expect_reasons(case, (time, _) => if time <= 20 { :blip } else { :clean })
}
