// Checks the shares that the owner asked for on particular scans, each pooled over many draws of
// the noise. Readings are 1,000, with noise of 1. test/scans.sh runs it.

import parallel
import random
import rfi { Settings }
import ./cases { Case }

const usual_draws = 100

// A `lone` cell may be flagged or not.
type Cell = clean(F64) | spoiled(F64) | lone(F64) | known_bad(F32) | lone_zero

// Each cell says what it adds to the usual reading, or what it holds instead.
fn draw(cells: [Cell], channels: Int, seed: Int, settings: Settings = Settings {}) -> Case {
  var rng = random.new(seed)
  power = cells.map(cell => match cell {
    :clean(extra) | :spoiled(extra) | :lone(extra) => F32(1000.0 + extra + rng.normal())
    :known_bad(junk) => junk
    :lone_zero => F32(0)
  })

  known_bad = cells.map(cell => cell is :known_bad(_))
  Case { power, channels, known_bad, protected: [], settings }
}

type Checks { has_failed: Bool = false }

// Under `most_lost` percent of the clean cells may be flagged, and at least `least_caught` percent
// of the spoiled ones must be.
fn Checks.scan(
  edit self,
  name: Str,
  times: Int,
  cell_at: fn(Int, Int) -> Cell,
  channels: Int = 256,
  most_lost: F64 = 0.1,
  least_caught: F64 = 0.0,
  draws: Int = usual_draws,
) {
  cells = List.filled_by(times * channels, at => cell_at(at / channels, at % channels))
  masks = parallel.filled_by(draws, seed => draw(cells, channels, seed).flags().mask)
  lost = percent_flagged(masks, cells.map(cell => cell is :clean(_)))
  caught = percent_flagged(masks, cells.map(cell => cell is :spoiled(_)))
  @report(
    "{name}: lost {lost.to_fixed(3)}%, caught {caught.to_fixed(2)}%",
    lost < most_lost and caught >= least_caught,
  )
}

fn Checks.report(edit self, what: Str, is_good: Bool) {
  Console.print("{what}: {if is_good { "ok" } else { "FAILED" }}")
  if not is_good { @has_failed = true }
}

fn percent_flagged(masks: [List<Bool>], is_chosen: [Bool]) -> F64 {
  chosen = List.filled_by(is_chosen.size, at => at).filter(at => is_chosen[at])
  if chosen.is_empty() { return 0.0 }
  100.0 * F64(masks.sum(mask => chosen.count(at => mask[at]))) / F64(masks.size * chosen.size)
}

fn Checks.drifts(edit self) {
  for times in [10, 15, 38, 64] {
    for drift in [0.0, 1.0, 3.0, -10.0] {
      @scan("a drift of {drift} in {times} times", times, (time, _) => {
        :clean(drift * F64(time) / F64(times))
      })
    }
  }

  @scan("a drift that grows across the band", 38, channels: 1024, (time, channel) => {
    :clean((1.0 + 4.0 * F64(channel) / 1023.0) * F64(time) / 38.0)
  })
}

// A drift of 3 in 38 times.
fn rise(time: Int) -> F64 { 3.0 * F64(time) / 38.0 }

fn with_bad_start(time: Int, junk: F32) -> Cell {
  if time < 4 { :known_bad(junk) } else { :clean(rise(time)) }
}

fn Checks.spoiled_drifts(edit self) {
  @scan("a faint burst in a drift", 38, least_caught: 95.0, (time, _) => {
    if time == 2 { :spoiled(rise(time) + 1.5) } else { :clean(rise(time)) }
  })

  @scan("a streak in a drift", 38, least_caught: 90.0, (time, channel) => {
    if channel == 100 { :spoiled(rise(time) + 2.0) } else { :clean(rise(time)) }
  })

  @scan("a known bad start in a drift", 38, (time, _) => with_bad_start(time, 0.0))
  reasons = [F32(0), F32.nan(), 1e6].map(junk => {
    cells = List.filled_by(38 * 256, at => with_bad_start(at / 256, junk))
    List.filled_by(usual_draws, seed => draw(cells, 256, seed).flags().reasons)
  })

  @report("what that start holds changes nothing", reasons.all(other => other == reasons[0]))
}

fn Checks.long_bursts(edit self) {
  for times in [15, 38, 64] {
    length = times / 3
    for start in [0, (times - length) / 2, times - length] {
      for (strength, least_caught) in [(3.0, 95.0), (20.0, 100.0), (1000.0, 100.0)] {
        name = "a long burst of {strength} from time {start} of {times}"
        @scan(name, times, most_lost: 0.5, least_caught: least_caught, (time, _) => {
          if start <= time < start + length { :spoiled(strength) } else { :clean(0.0) }
        })
      }
    }
  }
}

// These are the hardest drift and burst to tell apart. One that's mistaken costs much of its scan.
fn Checks.close_calls(edit self) {
  @scan("a faint drift in the shortest scan", 10, most_lost: 0.003, draws: 10_000, (time, _) => {
    :clean(F64(time) / 10.0)
  })

  @scan("a long burst as faint as the noise", 15, least_caught: 88.0, draws: 1000, (time, _) => {
    if time < 5 { :spoiled(1.0) } else { :clean(0.0) }
  })

  for channels in [32, 33, 36, 65, 97] {
    @scan(
      "a long burst in {channels} channels",
      15,
      channels: channels,
      least_caught: 90.0,
      draws: 1000,
      (time, _) => {
        if time < 5 { :spoiled(3.0) } else { :clean(0.0) }
      },
    )
  }
}

fn Checks.lone_times(edit self) {
  for lone_time in [167, 125] {
    for held in [Cell.lone(0.0), Cell.lone(1000.0), Cell.lone_zero] {
      @scan("{held} at time {lone_time}", 450, (time, _) => {
        if time == lone_time {
          held
        } else if 60 <= time <= 339 {
          :known_bad(0.0)
        } else {
          :clean(0.0)
        }
      })
    }
  }

  @scan("a lone burst at time 146", 450, (time, _) => {
    if time == 146 {
      :lone(1000.0)
    } else if 80 <= time <= 438 {
      :known_bad(0.0)
    } else {
      :clean(0.0)
    }
  })
}

fn is_streak(channel: Int) -> Bool { channel is 40 | 128 | 200 }

// The burst has to be wholly flagged, and `least_caught` percent of the streaks at the other times.
fn Checks.burst_and_streaks(
  edit self,
  name: Str,
  is_burst: [Bool],
  streak: F64,
  least_caught: F64,
) {
  in_burst = List.filled_by(is_burst.size * 256, at => is_burst[at / 256])
  in_streak = List.filled_by(in_burst.size, at => not in_burst[at] and is_streak(at % 256))
  for burst in [20.0, 1000.0] {
    cells = List<Cell>.filled_by(in_burst.size, at => {
      extra = burst * F64(Int(in_burst[at])) + streak * F64(Int(is_streak(at % 256)))
      if extra > 0.0 { :spoiled(extra) } else { :clean(0.0) }
    })

    for has_bandpass in [false, true] {
      settings = Settings { bandpass: if has_bandpass { List.filled(256, F32(1)) } else { none } }
      masks = parallel.filled_by(usual_draws, seed => draw(cells, 256, seed, settings).flags().mask)
      lost = percent_flagged(masks, cells.map(cell => cell is :clean(_)))
      caught = percent_flagged(masks, in_streak)
      @report(
        "{name} of {burst}, bandpass {has_bandpass}: lost {lost.to_fixed(3)}%, caught {caught.to_fixed(2)}%",
        lost < 0.1 and caught >= least_caught and percent_flagged(masks, in_burst) == 100.0,
      )
    }
  }
}

fn Checks.streaks_beside_bursts(edit self) {
  for (start, least_caught) in [(0, 90.0), (22, 85.0), (44, 90.0)] {
    is_burst = List.filled_by(64, time => start <= time < start + 20)
    @burst_and_streaks("streaks and a burst from time {start}", is_burst, 2.0, least_caught)
  }

  for (times, streak) in [(6, 4.5), (10, 3.5), (15, 3.0)] {
    is_burst = List.filled_by(times, time => time < times / 3)
    @burst_and_streaks("streaks in {times} times and a burst", is_burst, streak, 85.0)
  }

  @burst_and_streaks("streaks and a radar", List.filled_by(450, time => time % 5 == 0), 1.0, 85.0)
}

// Returns the masks of readings that are rounded to whole numbers, once `streak` is added.
fn whole_numbers(times: Int, level: F64, noise: F64, given: F32?, streak: F64) -> List<List<Bool>> {
  settings = Settings { noise: given.map(sigma => List.filled(256, sigma)) }
  parallel.filled_by(20, seed => {
    var rng = random.new(seed)
    power = List.filled_by(times * 256, at => {
      F32((level + noise * rng.normal() + streak * F64(Int(is_streak(at % 256)))).round())
    })

    rfi.flag(power, 256, settings: settings).mask
  })
}

fn Checks.rounded(edit self, times: Int, level: F64, noise: F64, given: F32?) {
  in_streak = List.filled_by(times * 256, at => is_streak(at % 256))
  lost = percent_flagged(whole_numbers(times, level, noise, given, 0.0), in_streak.map(_ => true))
  masks = whole_numbers(times, level, noise, given, 2.0 * noise)
  (beside, caught) =
    (percent_flagged(masks, in_streak.map(is_in => not is_in)), percent_flagged(masks, in_streak))
  @report(
    "{times} whole numbers near {level} with noise of {noise}, given {given is not none}: lost {max(lost, beside).to_fixed(3)}%, caught {caught.to_fixed(2)}%",
    max(lost, beside) < 0.1 and (times < 450 or caught >= 95.0),
  )
}

fn Checks.whole_numbers(edit self) {
  for times in [75, 450] {
    for level in [100.0, 100.25, 100.4, 100.5, 100.75] {
      @rounded(times, level, 0.5, 0.58)
      @rounded(times, level, 0.8, 0.85)
      @rounded(times, level, 0.8, none)
      @rounded(times, level, 2.0, none)
    }
  }
}

// A protected channel has no neighbors to outvote it, if its own noise is taken for a burst.
fn Checks.short_protected_scans(edit self) {
  lines = List.filled_by(256, channel => channel)
  for times in [16, 20, 38] {
    cells = List.filled(times * 256, Cell.clean(0.0))
    masks = parallel.filled_by(
      400,
      seed => Case { ..draw(cells, 256, seed), protected: lines }.flags().mask,
    )
    lost = percent_flagged(masks, cells.map(_ => true))
    @report("{times} clean times in protected channels: lost {lost.to_fixed(3)}%", lost < 0.1)
  }
}

fn main() -> u8 {
  var checks = Checks {}
  checks.drifts()
  checks.spoiled_drifts()
  checks.long_bursts()
  checks.close_calls()
  checks.lone_times()
  checks.streaks_beside_bursts()
  checks.short_protected_scans()
  checks.whole_numbers()
  u8(checks.has_failed)
}
