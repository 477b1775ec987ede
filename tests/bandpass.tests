// Exact answers with a bandpass, on grids with no noise.

import math { tau }
import rfi { Reason, Settings }
import ./cases { Case }

// 8 times by 64 channels, whose gains are 2 and 1 in turn. Four cells stand out.
fn uneven() -> Case {
  gains = List.filled_by(64, channel => F32(2 - channel % 2))
  var power = List.filled_by(8 * 64, at => 1000.0 * gains[at % 64])
  power[1 * 64 + 10] = 2034.0
  power[4 * 64 + 10] = 2034.0
  power[6 * 64 + 20] = 2030.0
  power[6 * 64 + 30] = 2010.0
  Case {
    power,
    channels: 64,
    known_bad: List.filled(8 * 64, false),
    protected: [],
    settings: Settings { noise: gains, bandpass: gains },
  }
}

// Lists the time, channel and reason of each flag.
fn flagged(case: Case) -> List<(Int, Int, Reason)> {
  reasons = case.flags().reasons
  cells = List.filled_by(reasons.size, at => (at / case.channels, at % case.channels, reasons[at]))
  cells.filter(cell => cell.2 != :clean)
}

// The flags of `uneven`, given the reason of channel 10's two cells.
fn usual_flags(reason: Reason) -> List<(Int, Int, Reason)> {
  [(1, 10, reason), (2, 10, :joined), (3, 10, :joined), (4, 10, reason), (6, 20, :blip)]
}

fn set_number(edit case: Case, channel: Int, number: F32) {
  if edit case.settings.bandpass is some(numbers) { numbers[channel] = number }
}

test "a reading and its noise are judged relative to the bandpass, on any scale" {
  var case = uneven()
  scale = each(F32(1), 1024.0, 0.3, 1e38, 1e-44)
  case.settings.bandpass = case.settings.bandpass.map(all => all.map(number => scale * number))
  expect flagged(case) == usual_flags(:above_bandpass)
  expect case.flags().lost[10] == 4
}

test "a reading has to exceed the limit, and not just reach it" {
  var case = uneven()
  case.settings.bandpass_error = 1.0 / 64.0
  case.power[1 * 64 + 10] = 2043.25
  case.power[4 * 64 + 10] = 2043.26
  flags = case.flags()
  expect flags.reason(1, 10) == :blip and flags.reason(4, 10) == :above_bandpass
}

test "what's within the bandpass's error is left to the other tests" {
  var case = uneven()
  case.settings.bandpass_error = 0.02
  expect flagged(case) == usual_flags(:blip)
}

test "so is a time with under 32 usable, unprotected channels" {
  var case = uneven()
  (usable, reason) = each((31, Reason.blip), (32, Reason.above_bandpass))
  way = each(0..4)
  for channel in usable..64 {
    for time in 0..8 {
      match way {
        0 => case.known_bad[time * 64 + channel] = true
        1 => case.power[time * 64 + channel] = F32.infinity()
        2 => set_number(edit case, channel, 0.0)
        else => case.protected.push(channel)
      }
    }
  }

  expect flagged(case).filter(cell => cell.1 < usable) == usual_flags(reason)
}

// 8 times by 96 channels of calibrated readings, whose noise is said to be 1.
fn calibrated(reading: fn(Int, Int) -> Int) -> Case {
  ones = List.filled(96, F32(1))
  Case {
    power: List.filled_by(8 * 96, at => F32(reading(at / 96, at % 96))),
    channels: 96,
    known_bad: List.filled(8 * 96, false),
    protected: [],
    settings: Settings { noise: ones, bandpass: ones },
  }
}

test "so is a cell whose quiet level isn't above 0" {
  case = calibrated((time, channel) => {
    channel - 40 + if time == 3 and channel is 20 | 40 | 41 { 500 } else { 0 }
  })

  expect flagged(case) == [(3, 20, :blip), (3, 40, :blip), (3, 41, :above_bandpass)]
}

test "a dip isn't flagged, and doesn't lower the quiet level" {
  first = each(0, 30, 64)
  brief = calibrated((time, channel) => if time == 3 and first <= channel < first + 32 {
    0
  } else {
    1000
  })

  expect flagged(brief) == []

  // A lasting one is a step in the band, which the smooth background may not follow.
  lasting = calibrated((_, channel) => if first <= channel < first + 32 { 0 } else { 1000 })
  expect flagged(lasting)
    == flagged(Case { ..lasting, settings: Settings { ..lasting.settings, bandpass: none } })
}

test "the quiet level and its tilt may change from each time to the next" {
  case = calibrated((time, channel) => {
    1000 + 100 * (time % 3) + (time % 5 - 2) * channel + if channel < 32 { 30 } else { 0 }
  })

  for at, reason in case.flags().reasons { expect (reason == :above_bandpass) == (at % 96 < 32) }
}

test "cells above the bandpass are joined along frequency, to each other and to blips" {
  case = calibrated((time, channel) => {
    if time != 3 {
      1000
    } else if channel is 30 | 33 {
      2000
    } else if channel == 35 {
      1010
    } else {
      1000
    }
  })

  expect flagged(case).map(cell => cell.2)
    == [:above_bandpass, :joined, :joined, :above_bandpass, :joined, :blip]
}

test "a satellite isn't part of the background of the times that it leaves" {
  case = calibrated((time, channel) => {
    if time < 5 and channel < 32 { 5000 } else if time == 7 and channel == 0 { 1010 } else { 1000 }
  })

  expect flagged(case).filter(cell => cell.0 >= 5)
    == [(5, 0, :joined), (6, 0, :joined), (7, 0, :blip)]
}

test "a smooth error costs no channel beyond a satellite" {
  (first, ones) = (each(600, 100), List.filled(1024, F32(1)))
  in_satellite = List.filled_by(8 * 1024, at => first <= at % 1024 < first + 300)
  power = List.filled_by(8 * 1024, at => {
    F32(1000.0 + 5.0 * (tau * F64(at % 1024) / 1024.0).cos() + 1000.0 * F64(Int(in_satellite[at])))
  })

  flags = rfi.flag(power, 1024, settings: Settings { noise: ones, bandpass: ones })
  expect flags.reasons
    == in_satellite.map(is_in => if is_in { Reason.above_bandpass } else { Reason.clean })
}

test "a bandpass of the wrong size is refused" {
  var case = uneven()
  case.settings.bandpass = List.filled(each(0, 63, 65), 1.0)
  expect case.flags() fails :wrong_bandpass_count
}

test "a channel whose calibration failed is flagged, and changes nothing else" {
  var case = uneven()
  (failed, held) = ([50, 52, 54, 56], each(F32(0), 1e6))
  for at, number in [F32(0), -1.0, F32.infinity(), F32.nan()] {
    set_number(edit case, failed[at], number)
    for time in 0..8 { case.power[time * 64 + failed[at]] = held }
  }

  case.known_bad[50] = true
  case.power[64 + 50] = F32.nan()

  flags = case.flags()
  expect flags.reason(0, 50) == :known_bad and flags.reason(1, 50) == :not_finite
  expect flags.reasons.count(reason => reason == :uncalibrated) == 30
  expect failed.all(channel => flags.lost[channel] == 8)
  expect flagged(case).filter(cell => not failed.has(cell.1)) == flagged(uneven())
}

test "calibration may fail everywhere, and a protected channel is still judged" {
  var case = Case { ..uneven(), protected: [10, 20] }
  case.settings.bandpass = List.filled(64, each(F32(0), F32.nan()))
  expect flagged(case).filter(cell => cell.2 != :uncalibrated) == usual_flags(:blip)
  expect case.flags().lost.sum() == 62 * 8 + 5
}

test "a reading that's too large to divide by its number still counts as finite" {
  var case = uneven()
  set_number(edit case, 41, 0.001)
  for time in 0..8 { case.power[time * 64 + 41] = 1.0 }
  case.power[41] = -F32.max_value()
  case.power[7 * 64 + 41] = F32.max_value()
  expect flagged(case).filter(cell => cell.1 == 41) == [(7, 41, :above_bandpass)]
}
