// Windows that only hit because of what shorter ones flagged, so the sieve has to be kept up to
// date.

import rfi { Flags, Reason, Settings }

// The background is 0, so with these settings a reading is its own score.
fn search(times: Int, channels: Int, settings: Settings, score: fn(Int, Int) -> Int) -> Flags {
  power = List.filled_by(times * channels, at => F32(score(at / channels, at % channels)))
  noise = List.filled(channels, F32(1))
  rfi.flag(power, channels, settings: Settings {
    ..settings,
    threshold: 8192.0,
    noise,
    block_times: times,
  })
}

// Expects a pattern in a silent line to be one run, from end to end.
fn expect_run(pattern: [Int], start: Int, size: Int, reason: Reason, settings: Settings) {
  (times, channels) = if reason == :time_run { (size, 1) } else { (1, size) }
  flags =
    search(times, channels, settings, (time, channel) => pattern.get(time + channel - start) else 0)
  expect flags.reasons[start..start + pattern.size] == List.filled(pattern.size, reason)
}

test "a short run is carried on into a patch that has no peak" {
  // The thresholds are 4096, 2048 and 1024, and each window starts at the last one's last cell.
  forward: List<Int> = [8192, 1, 6145, 0, 0, 1025, 1025, 1025, 1025, 1025, 1025, 1025]
  pattern = if each(false, true) { forward.reversed() } else { forward }
  reason = each(Reason.time_run, :frequency_run)
  for start in 16..48 {
    expect_run(pattern, start, 96, reason, Settings { falloff: 2.0, longest_window: 8 })
  }
}

test "a long run is carried on into a stretch that has only its silent cells" {
  // The thresholds are 2132 for a window of 16, and 1523 for one of 32.
  pattern = List.filled(12, 2843) + List.filled(4, 0) + List.filled(28, 1524)
  for start in 4..132 by 16 {
    expect_run(pattern, start, 300, :time_run, Settings { longest_window: 32 })
  }
}

test "a run's dips stop counting, in a grid that the next window only just fits" {
  // Two windows of 16 hit, and share the middle. A low threshold lets the sieve count the dips.
  dips = List.filled(4, -1620)
  middle = List.filled(4, 4179) + List.filled(4, 1791) + List.filled(4, 4179)
  pattern = dips + middle + dips + List.filled(12, 1524)
  power = List.filled_by(32 * 40, at => if at % 40 == 20 { F32(pattern[at / 40]) } else { 0.0 })
  settings = Settings { threshold: 2.0, noise: List.filled(40, 4096.0) }
  expect rfi.flag(power, 40, settings: settings).lost[20] == 32
}

test "a short run is found in a stretch that's longer than the sieve remembers" {
  start = each(5, 40, 60, 1050)
  expect_run([6000, 6000], start, 1100, :time_run, Settings { longest_window: 1024 })
}

test "silent cells in runs along frequency lower a long window's limit along time" {
  (times, parity) = (each(32, 33), each(0, 1))
  flags = search(times, 64, Settings { longest_window: 32 }, (time, channel) => {
    if time % 2 == parity {
      return if 20 <= channel < 32 { 2843 } else { 0 }
    }

    if channel == 32 { 2286 } else { 0 }
  })

  for time in 0..32 {
    expect flags.reason(time, 32)
      == if time % 2 == parity { Reason.frequency_run } else { :time_run }
  }
}
