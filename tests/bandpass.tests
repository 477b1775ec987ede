// Exact answers with a bandpass, on grids with no noise.

import rfi { Reason, Settings }
import ./cases { Case }

// 8 times by 64 channels, whose gains are 2 and 1 in turn. Four cells stand out.
fn uneven() -> Case {
  gains = List.filled_by(64, channel => F32(2 - channel % 2))
  var power = List.filled_by(8 * 64, at => 1000.0 * gains[at % 64])
  power[1 * 64 + 10] = 2034.0
  power[4 * 64 + 10] = 2034.0
  power[6 * 64 + 20] = 2030.0
  power[6 * 64 + 30] = 2010.0
  Case {
    power,
    channels: 64,
    known_bad: List.filled(8 * 64, false),
    protected: [],
    settings: Settings { noise: gains, bandpass: gains },
  }
}

// Lists the time, channel and reason of each flag.
fn flagged(case: Case) -> List<(Int, Int, Reason)> {
  reasons = case.flags().reasons
  cells = List.filled_by(reasons.size, at => (at / case.channels, at % case.channels, reasons[at]))
  cells.filter(cell => cell.2 != :clean)
}

// The flags of `uneven`, given the reason of channel 10's two cells.
fn usual_flags(reason: Reason) -> List<(Int, Int, Reason)> {
  [(1, 10, reason), (2, 10, :joined), (3, 10, :joined), (4, 10, reason), (6, 20, :blip)]
}

fn set_number(edit case: Case, channel: Int, number: F32) {
  if edit case.settings.bandpass is some(numbers) { numbers[channel] = number }
}

test "a reading and its noise are judged relative to the bandpass, on any scale" {
  var case = uneven()
  scale = each(F32(1), 1024.0, 0.3, 1e38, 1e-44)
  case.settings.bandpass = case.settings.bandpass.map(all => all.map(number => scale * number))
  expect flagged(case) == usual_flags(:blip)
  expect case.flags().lost[10] == 4
}

test "a bandpass of the wrong size is refused" {
  var case = uneven()
  case.settings.bandpass = List.filled(each(0, 63, 65), 1.0)
  expect case.flags() fails :wrong_bandpass_count
}

test "a channel whose calibration failed is flagged, and changes nothing else" {
  var case = uneven()
  (failed, held) = ([50, 52, 54, 56], each(F32(0), 1e6))
  for at, number in [F32(0), -1.0, F32.infinity(), F32.nan()] {
    set_number(edit case, failed[at], number)
    for time in 0..8 { case.power[time * 64 + failed[at]] = held }
  }

  case.known_bad[50] = true
  case.power[64 + 50] = F32.nan()

  flags = case.flags()
  expect flags.reason(0, 50) == :known_bad and flags.reason(1, 50) == :not_finite
  expect flags.reasons.count(reason => reason == :uncalibrated) == 30
  expect failed.all(channel => flags.lost[channel] == 8)
  expect flagged(case).filter(cell => not failed.has(cell.1)) == flagged(uneven())
}

test "calibration may fail everywhere, and a protected channel is still judged" {
  var case = Case { ..uneven(), protected: [10, 20] }
  case.settings.bandpass = List.filled(64, each(F32(0), F32.nan()))
  expect flagged(case).filter(cell => cell.2 != :uncalibrated) == usual_flags(:blip)
  expect case.flags().lost.sum() == 62 * 8 + 5
}

test "a reading that's too large to divide by its number still counts as finite" {
  var case = uneven()
  set_number(edit case, 41, 0.001)
  for time in 0..8 { case.power[time * 64 + 41] = 1.0 }
  case.power[41] = -F32.max_value()
  case.power[7 * 64 + 41] = F32.max_value()
  expect flagged(case).filter(cell => cell.1 == 41) == [(7, 41, :blip)]
}
