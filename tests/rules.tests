// The rules in NOTES.md, tried on generated observations.

import random
import rfi { Reason, Settings }
import ./cases { Case, extreme, observation, odd_readings, with_bandpass, with_lower_share }
import ./chains
import ./checked

type Side = Int where 1 <= it <= 70

fn expect_plain_answer(case: Case) {
  flags = case.flags()
  expect flags == case.plain_flags()
  expect flags.reasons.map(reason => reason == :known_bad) == case.known_bad
}

test "the answer is the plain version's" (times: Side, channels: Side, seed: u32) {
  var rng = random.new(seed)
  expect_plain_answer(observation(times, channels, edit rng))
}

test "it is with any settings, and readings in any unit" (times: Side, channels: Side, seed: u32) {
  var rng = random.new(seed)
  expect_plain_answer(extreme(times, channels, 20_000, edit rng))
}

test "it is with readings and settings that Stet picks" (
  cells: List<(F32, Bool)>,
  is_protected: List<Bool>,
  settings: Settings,
) {
  channels = max(min(is_protected.size, cells.size), 1)
  rows = cells[..cells.size - cells.size % channels]
  if rows.is_empty() { return }
  bandpass =
    settings.bandpass.map(numbers => List.filled_by(channels, at => numbers.get(at) else 1.0))
  expect_plain_answer(Case {
    power: rows.map(cell => cell.0),
    channels,
    known_bad: rows.map(cell => cell.1),
    protected: List.filled_by(channels, at => at).filter(at => is_protected.get(at) == true),
    settings: Settings { ..settings, noise: none, bandpass },
  })
}

test "it is where each window only hits because of the one before it" (seed: u32) {
  var rng = random.new(seed)
  expect_plain_answer(chains.case(70, edit rng))
}

test "it is at the edges of a strip, and with the longest windows" {
  (times, channels) =
    each((1, 1), (1, 300), (300, 1), (31, 33), (32, 32), (33, 64), (65, 31), (270, 9), (9, 270))
  var rng = random.new(times)
  case = observation(times, channels, edit rng)
  expect_plain_answer(Case { ..case, settings: Settings { threshold: 4.0, longest_window: 256 } })
}

type Long = Int where 130 <= it <= 1300
type Short = Int where 1 <= it <= 6

test "it is across the seams of tiles and stripes" (times: Short, channels: Long, seed: u32) {
  var rng = random.new(seed)
  expect_plain_answer(observation(times, 1000 + channels, edit rng))
}

test "it is from one stretch of times to the next" (times: Long, channels: Short, seed: u32) {
  var rng = random.new(seed)
  expect_plain_answer(observation(times, channels, edit rng))
}

// A test that calls this runs with a usual case and with an extreme one.
fn each_case(times: Int, channels: Int, edit rng: random.Rng) -> Case {
  if each(false, true) { return extreme(times, channels, 20_000, edit rng) }
  observation(times, channels, edit rng)
}

// The same, each with and without a bandpass.
fn each_band(times: Int, channels: Int, edit rng: random.Rng) -> Case {
  case = each_case(times, channels, edit rng)
  if each(false, true) { with_bandpass(case, edit rng) } else { case }
}

type Brief = Int where 1 <= it <= 24
type Wide = Int where 1 <= it <= 140

test "it is with a bandpass" (times: Brief, channels: Wide, seed: u32) {
  var rng = random.new(seed)
  expect_plain_answer(with_bandpass(each_case(times, channels, edit rng), edit rng))
}

test "a bandpass changes no protected channel's flags" (times: Side, channels: Wide, seed: u32) {
  var rng = random.new(seed)
  case = with_bandpass(each_case(times, channels, edit rng), edit rng)
  flags = case.flags()
  usual = Case { ..case, settings: Settings { ..case.settings, bandpass: none } }.flags()
  for channel in case.protected {
    for time in 0..times {
      expect flags.reason(time, channel) == usual.reason(time, channel)
    }
  }
}

test "an uncalibrated cell acts as a known bad one" (times: Brief, channels: Wide, seed: u32) {
  var rng = random.new(seed)
  var case = with_bandpass(each_case(times, channels, edit rng), edit rng)
  before = case.flags()
  failed =
    List.filled_by(case.power.size, at => at).filter(at => before.reasons[at] == :uncalibrated)
  for at in failed { case.power[at] = F32(1e6 * rng.float().powi(9)) }
  expect case.flags() == before

  for at in failed { case.known_bad[at] = true }
  expect case.flags().reasons
    == before.reasons.map(reason => if reason == :uncalibrated { Reason.known_bad } else { reason })
}

test "no incoming flags are like a list of clear ones" (times: Side, channels: Side, seed: u32) {
  var rng = random.new(seed)
  case = each_band(times, channels, edit rng)
  expect checked.flag(case.power, channels, none, case.protected, case.settings)
    == Case { ..case, known_bad: List.filled(case.power.size, false) }.flags()
}

test "what a known bad cell holds changes nothing" (times: Side, channels: Side, seed: u32) {
  var rng = random.new(seed)
  case = each_band(times, channels, edit rng)
  power = List.filled_by(case.power.size, at => {
    if case.known_bad[at] { odd_readings[rng.below(odd_readings.size)] } else { case.power[at] }
  })

  expect Case { ..case, power }.flags() == case.flags()
}

test "a protected channel is flagged as if it were alone" (times: Side, channels: Side, seed: u32) {
  var rng = random.new(seed)
  case = each_case(times, channels, edit rng)
  flags = case.flags()
  for channel in case.protected {
    alone = Case {
      power: List.filled_by(times, time => case.power[time * channels + channel]),
      channels: 1,
      known_bad: List.filled_by(times, time => case.known_bad[time * channels + channel]),
      protected: [0],
      settings: Settings {
        ..case.settings,
        noise: case.settings.noise.map(all => copy all[channel..channel + 1]),
      },
    }

    reasons = List.filled_by(times, time => flags.reason(time, channel))
    expect reasons == alone.flags().reasons
    expect not reasons.has(:frequency_run)
  }
}

test "a protected channel changes no other's flags" (times: Side, channels: Side, seed: u32) {
  var rng = random.new(seed)
  usual = each_band(times, channels, edit rng)
  case = if each(false, true) { with_lower_share(usual, edit rng) } else { usual }
  is_protected = List.filled_by(case.power.size, at => case.protected.has(at % channels))
  power = List.filled_by(case.power.size, at => {
    if is_protected[at] { F32(1000.0 * rng.float().powi(9)) } else { case.power[at] }
  })

  (before, after) = (case.flags(), Case { ..case, power }.flags())
  for at in 0..power.size {
    expect is_protected[at] or before.reasons[at] == after.reasons[at]
  }
}

// Gives some channels a usable cell with no other within a block's length, and returns those cells.
fn add_lone_cells(edit case: Case, edit rng: random.Rng) -> List<Int> {
  (times, channels) = (case.power.size / case.channels, case.channels)
  longest_block = times.ceil_div(times.ceil_div(case.settings.block_times))
  (lone_time, share) = (rng.below(times), 2.0 * rng.float())
  var lone = List<Int>()
  for channel in 0..channels {
    if rng.float() > share { continue }
    for time in max(lone_time - longest_block, 0)..min(lone_time + longest_block + 1, times) {
      case.known_bad[time * channels + channel] = time != lone_time
    }

    case.power[lone_time * channels + channel] = 100.0
    lone.push(lone_time * channels + channel)
  }

  lone
}

fn is_lone(case: Case, at: Int) -> Bool {
  times = case.power.size / case.channels
  for distance in 1..=times / times.ceil_div(case.settings.block_times) {
    for other in [at - distance * case.channels, at + distance * case.channels] {
      if case.known_bad.get(other) == false and case.power[other].is_finite() { return false }
    }
  }

  true
}

test "what a lone cell holds makes no other cell a blip" (times: Side, channels: Side, seed: u32) {
  var rng = random.new(seed)
  var case = each_case(times, channels, edit rng)

  // A low threshold shows any change in a cell's background or noise.
  case.settings = Settings {
    ..case.settings,
    threshold: 0.5,
    longest_window: 1,
    join_times: 0,
    join_channels: 0,
  }

  lone = add_lone_cells(edit case, edit rng)
  before = case.flags()
  held = [F32(0), 103.0, 1e6, -1e30][rng.below(4)]
  for at in lone { case.power[at] = held }
  for at, reason in case.flags().reasons {
    expect reason == before.reasons[at] or is_lone(case, at)
  }
}

test "busy times match the plain version's" (times: Brief, channels: Side, seed: u32) {
  var rng = random.new(seed)
  expect_plain_answer(with_lower_share(each_band(times, channels, edit rng), edit rng))
}

test "lowering the busy share only adds flags, and none in a protected channel" (
  times: Side,
  channels: Side,
  seed: u32,
) {
  var rng = random.new(seed)
  var case = each_band(times, channels, edit rng)
  var before = case.flags()
  expect not before.reasons.has(:busy_time)
  for _ in 0..2 {
    case = with_lower_share(case, edit rng)
    after = case.flags()
    for at, reason in after.reasons {
      if reason == before.reasons[at] { continue }
      expect before.reasons[at] == :clean and reason == :busy_time
      expect not case.protected.has(at % channels)
    }

    before = after
  }
}

test "what a bad or uncalibrated cell holds makes no time busy" (
  times: Brief,
  channels: Wide,
  seed: u32,
) {
  var rng = random.new(seed)
  var case = with_lower_share(each_band(times, channels, edit rng), edit rng)
  before = case.flags()
  for at, reason in before.reasons {
    if reason is :known_bad | :uncalibrated { case.power[at] = F32(1e6 * rng.float().powi(9)) }
  }

  expect case.flags() == before
}
