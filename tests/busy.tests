// Exact answers for busy times, on grids with no noise.

import rfi { Reason, Settings }
import ./cases { Case }

const spike: F32 = 1000.0

// 8 times of readings of 100, with a noise of 1. A time is busy if over a quarter of it is spoiled.
fn level(channels: Int = 16) -> Case {
  Case {
    power: List.filled(8 * channels, 100.0),
    channels,
    known_bad: List.filled(8 * channels, false),
    protected: [],
    settings: Settings { noise: List.filled(channels, 1.0), busy_share: 0.25 },
  }
}

fn set(edit case: Case, time: Int, first: Int, last: Int, reading: F32) {
  case.power.chunk(time, case.channels)[first..last + 1].fill(reading)
}

table symbol(reason: Reason) -> Str {
  :clean          => "."
  :known_bad      => "x"
  :not_finite     => "?"
  :uncalibrated   => "u"
  :above_bandpass => "#"
  :blip           => "*"
  :time_run       => "|"
  :frequency_run  => "-"
  :joined         => "+"
  :busy_time      => "b"
}

// Checks every cell's reason, the mask and the losses. `named` draws some of the times, and
// `others` draws the rest, unless they're clean.
fn expect_rows(case: Case, named: [(Int, Str)], others: Str? = none) {
  flags = case.flags()
  clean = ".".repeat(case.channels)
  var rows = List<Text>.filled(8, others else clean[..])
  for (time, row) in named { rows[time] = row }
  expect flags.reasons.chunks(case.channels).map(row => row.map(symbol).join("")) == rows
  expect flags.mask == rows.join("").bytes.map(cell => cell != '.')
  expect flags.lost == List.filled_by(case.channels, at => rows.count(row => row[at] != '.'))
}

fn five_and_four() -> Case {
  var case = level()
  set(edit case, 2, 0, 4, spike)
  set(edit case, 7, 0, 3, spike)
  case
}

test "a time is busy if it's over the share, and not if it's just at it" {
  case = five_and_four()
  expect_rows(case, [(2, "*****bbbbbbbbbbb"), (7, "****............")])
  expect case.flags().lost == List.filled(4, 2) + List.filled(12, 1)
}

test "no time is busy by default, however spoiled" {
  var case = five_and_four()
  case.settings = Settings { noise: case.settings.noise }
  expect_rows(case, [(2, "*****..........."), (7, "****............")])

  set(edit case, 2, 0, 14, spike)
  expect_rows(case, [(2, "***************."), (7, "****............")])
}

test "at a share of 0, every time with a spoiled cell is busy" {
  var case = five_and_four()
  case.settings.busy_share = each(0.0, -0.0)
  expect_rows(case, [(2, "*****bbbbbbbbbbb"), (7, "****bbbbbbbbbbbb")])
  expect case.flags().lost == List.filled(16, 2)
}

test "joined cells help to make a time busy" {
  var case = level()
  for channel in [0, 3, 6] { set(edit case, 2, channel, channel, spike) }
  expect_rows(case, [(2, "*++*++*bbbbbbbbb")])

  case.settings.join_channels = 0
  expect_rows(case, [(2, "*..*..*.........")])
}

test "a busy time leads to no join" {
  var case = level()
  set(edit case, 2, 0, 4, spike)
  set(edit case, 4, 11, 15, spike)
  expect_rows(case, [(2, "*****bbbbbbbbbbb"), (4, "bbbbbbbbbbb*****")])
}

test "runs in both directions help to make a time busy" {
  var case = level()
  for time in 0..8 { set(edit case, time, 12, 12, 103.0) }
  set(edit case, 2, 0, 3, 104.0)
  expect_rows(case, [(2, "----bbbbbbbb|bbb")], "............|...")
}

test "cells that tell nothing of the sky are on neither side of a busy share" {
  var case = level()
  set(edit case, 2, 0, 2, spike)
  case.known_bad.chunk(6, 16).fill(true)
  reason = each(Reason.known_bad, Reason.not_finite, Reason.uncalibrated)
  for time in 0..8 {
    if reason == :known_bad { case.known_bad.chunk(time, 16)[8..].fill(true) }
    if reason == :not_finite { set(edit case, time, 8, 15, F32.nan()) }
  }

  if reason == :uncalibrated {
    case.settings.bandpass = List.filled(8, F32(1)) + List.filled(8, F32(0))
  }

  half = symbol(reason).repeat(8)
  expect_rows(case, [(2, "***bbbbb{half}"), (6, "xxxxxxxxxxxxxxxx")], "........{half}")
}

test "29 cells of 100 above the bandpass aren't over a busy share of 0.29" {
  var case = level(100)
  case.settings.bandpass = List.filled(100, 1.0)
  case.settings.busy_share = 0.29
  set(edit case, 2, 0, 28, spike)
  set(edit case, 7, 0, 29, spike)
  expect_rows(case, [(2, "#".repeat(29) + ".".repeat(71)), (7, "#".repeat(30) + "b".repeat(70))])
}

test "no tie makes a time busy, but the least amount over one does" {
  var case = level(100)
  spoiled = each(1..100)
  set(edit case, 2, 0, spoiled - 1, spike)
  share = "0.{spoiled.zero_pad(2)}".to_float() else panic("it's a number")
  case.settings.busy_share = share
  expect case.flags().lost.sum() == spoiled

  case.settings.busy_share = F64.from_bits(share.bits() - 1)
  expect case.flags().lost.sum() == 100
}

test "a busy time leaves a protected channel alone" {
  var case = five_and_four()
  case.protected = [9, 15]
  expect_rows(case, [(2, "*****bbbb.bbbbb."), (7, "****bbbbb.bbbbb.")])
}

fn protecting(first: Int, last: Int) -> Case {
  Case { ..level(), protected: List.filled_by(last - first + 1, at => first + at) }
}

test "a flare in protected channels makes no time busy" {
  var case = protecting(8, 12)
  set(edit case, 2, 8, 12, spike)
  expect_rows(case, [(2, "........*****...")])
}

test "clean protected channels don't keep a time from being busy" {
  var case = protecting(8, 15)
  set(edit case, 2, 0, 2, spike)
  expect_rows(case, [(2, "***bbbbb........")])
}

test "a protected channel's blip doesn't help to make a time busy" {
  var case = protecting(8, 15)
  set(edit case, 2, 0, 1, spike)
  set(edit case, 2, 8, 10, spike)
  expect_rows(case, [(2, "**......***.....")])
}
