// Checks the shares that the owner asked for with a bandpass, each pooled over many draws. A
// reading is its channel's number times the sum of 1,000, noise of 1 and whatever its cell adds.
// test/satellites.sh runs it.

import math { pi, tau }
import parallel
import random
import rfi { Reason, Settings }
import ./cases { Case }

// Each cell says what it adds. A `faint` one may be flagged or not.
type Cell = clean(F64) | spoiled(F64) | faint(F64) | known_bad

// In a `rolled_off` band, the noise doesn't roll off. A `divided` one is that band, calibrated. The
// last two are calibrated too, and one has ten times the noise in its last quarter.
type Band = uneven | rolled_off | divided | level | noisy_quarter

fn roll_off(k: Int) -> F64 { 0.05 + 0.95 * (pi * (F64(k) + 0.5) / 1024.0).sin().powi(2) }

data Scan {
  times: Int,
  channels: Int = 1024,
  band: Band = :uneven,
  is_tilted: Bool = false,  // It has a tilt and a drift.
  noise: F64 = 1.0,
  error: F32 = 0.01,
  join_channels: Size = 2,
  draws: Int = 20,
}

// Returns a channel's noise, relative to its number.
fn Scan.noise_in(self, k: Int) -> F64 {
  match @band {
    :rolled_off | :divided => @noise / roll_off(k)
    :noisy_quarter if k >= 768 => 10.0 * @noise
    else => @noise
  }
}

fn Scan.draw(self, seed: Int, cell_at: pure fn(Int, Int, F64) -> Cell) -> (Case, List<Cell>) {
  var rng = random.new(seed)
  bandpass = List.filled_by(@channels, k => {
    if @band == :rolled_off { return F32(roll_off(k)) }
    if @band != :uneven { return F32(1) }
    edges = min(1.0, 0.05 + F64(min(k, @channels - 1 - k)) / 100.0)
    F32(edges * (1.0 + 0.01 * (tau * F64(k) / 100.0).sin()) * (1.0 + 0.01 * rng.normal()))
  })

  cells =
    List.filled_by(@times * @channels, at => cell_at(at / @channels, at % @channels, rng.float()))
  power = List.filled_by(cells.size, at => {
    (time, k) = (at / @channels, at % @channels)
    extra = match cells[at] {
      :clean(added) | :spoiled(added) | :faint(added) => added
      :known_bad => 0.0
    }

    tilt = 100.0 * F64(k) / F64(@channels) + 3.0 * F64(time) / F64(@times)
    F32(
      bandpass[k]
        * (1000.0 + @noise_in(k) * rng.normal() + extra + if @is_tilted { tilt } else { 0.0 })
    )
  })

  known_bad = cells.map(cell => cell == :known_bad)
  settings = Settings { bandpass, bandpass_error: @error, join_channels: @join_channels }
  (Case { power, channels: @channels, known_bad, protected: [], settings }, cells)
}

// These are percentages: of the clean cells that are flagged, of the spoiled ones that are, and of
// the spoiled ones that are above the bandpass.
data Shares { lost: F64, caught: F64, above: F64 }

// `cell_at` is given a time, a channel and a number that's drawn evenly from 0 to 1.
fn Scan.shares(self, cell_at: pure fn(Int, Int, F64) -> Cell) -> Shares {
  counts = parallel.filled_by(@draws, seed => {
    (case, cells) = @draw(seed, cell_at)
    var clean = 0, lost = 0, spoiled = 0, caught = 0, above = 0
    for at, reason in case.flags().reasons {
      (is_clean, is_spoiled) = (cells[at] is :clean(_), cells[at] is :spoiled(_))
      clean += Int(is_clean)
      lost += Int(is_clean and reason != :clean)
      spoiled += Int(is_spoiled)
      caught += Int(is_spoiled and reason != :clean)
      above += Int(is_spoiled and reason == :above_bandpass)
    }

    [clean, lost, spoiled, caught, above]
  })

  [clean, lost, spoiled, caught, above] =
    List.filled_by(5, at => F64(counts.sum(all => all[at]))) else never
  Shares {
    lost: 100.0 * lost / clean,
    caught: 100.0 * caught / max(spoiled, 1.0),
    above: 100.0 * above / max(spoiled, 1.0),
  }
}

type Checks { has_failed: Bool = false }

// Under `most_lost` percent of the clean cells may be flagged.
fn Checks.scan(
  edit self,
  name: Str,
  scan: Scan,
  cell_at: pure fn(Int, Int, F64) -> Cell,
  least_caught: F64 = 0.0,
  least_above: F64 = 0.0,
  most_above: F64 = 100.0,
  most_lost: F64 = 0.1,
) {
  Shares { lost, caught, above } = scan.shares(cell_at)
  @report(
    "{name}, {scan.times} by {scan.channels}: lost {lost.to_fixed(3)}%, caught {caught.to_fixed(2)}%, above {above.to_fixed(2)}%",
    lost < most_lost and caught >= least_caught and least_above <= above <= most_above,
  )
}

fn Checks.report(edit self, what: Str, is_good: Bool) {
  Console.print("{what}: {if is_good { "ok" } else { "FAILED" }}")
  if not is_good { @has_failed = true }
}

fn spoiled_if(is_spoiled: Bool, extra: F64) -> Cell {
  if is_spoiled { :spoiled(extra) } else { :clean(0.0) }
}

fn bell(at: Int, center: Int, sigma: F64) -> F64 {
  (-(F64(at - center) / sigma).powi(2) / 2.0).exp()
}

fn bow(k: Int) -> F64 { (pi * F64(k) / 1024.0).sin() }

fn Checks.clean_grids(edit self) {
  for times in [38, 450] {
    @scan("a clean grid", Scan { times }, (_, _, _) => :clean(0.0))
    @scan("a tilt and drift", Scan { times, is_tilted: true }, (_, _, _) => :clean(0.0))
    @scan("a bow", Scan { times }, (_, k, _) => :clean(5.0 * bow(k)))
    @scan("noise of 100", Scan { times, noise: 100.0 }, (_, _, _) => :clean(0.0))
  }
}

// Tries a faint satellite, a bright one and one that flickers, in the chosen channels.
fn Checks.satellite(
  edit self,
  place: Str,
  scan: Scan,
  is_in: pure fn(Int) -> Bool,
  is_bad: pure fn(Int) -> Bool,
) {
  for (least, most) in [(30.0, 30.0), (1000.0, 1000.0), (30.0, 1000.0)] {
    @scan("{least} to {most} in {place}", scan, least_above: 100.0, (_, k, drawn) => {
      if is_bad(k) { :known_bad } else { spoiled_if(is_in(k), least + (most - least) * drawn) }
    })
  }
}

fn Checks.satellites(edit self) {
  for times in [38, 450] {
    for (first, last) in [(400, 439), (400, 499), (0, 340), (683, 1023)] {
      @satellite(
        "{first} to {last}",
        Scan { times, is_tilted: true },
        k => first <= k <= last,
        _ => false,
      )
    }
  }

  @satellite(
    "half a band",
    Scan { times: 75, is_tilted: true },
    k => 600 <= k <= 759,
    k => k <= 511,
  )
}

fn Checks.passes(edit self) {
  track = Scan { times: 450 }
  @scan("a pass", track, least_caught: 100.0, (time, k, _) => {
    spoiled_if(400 <= k <= 499 and 120 <= time <= 219, 1000.0)
  })

  // The single channels between its teeth are joined.
  @scan("a comb and its gaps", track, least_caught: 100.0, (_, k, _) => {
    spoiled_if(400 <= k <= 599, if k % 3 != 0 { 100.0 } else { 0.0 })
  })

  @scan(
    "a comb, with no joins",
    Scan { ..track, join_channels: 0 },
    least_caught: 100.0,
    (_, k, _) => { spoiled_if(400 <= k <= 599 and k % 3 != 0, 100.0) },
  )

  @scan("a smooth pass", track, least_caught: 100.0, (time, k, _) => {
    extra = 300.0 * bell(time, 200, 20.0) * bell(k, 500, 30.0)
    if extra > 20.0 { :spoiled(extra) } else if extra < 0.1 { :clean(extra) } else { :faint(extra) }
  })
}

fn Checks.other_tests(edit self) {
  @scan(
    "faint streaks",
    Scan { times: 450 },
    least_caught: 95.0,
    (_, k, _) => spoiled_if(k % 100 == 50, 1.0),
  )
  @scan(
    "a faint burst",
    Scan { times: 450 },
    least_caught: 95.0,
    (time, _, _) => spoiled_if(time == 100, 1.5),
  )
  @scan(
    "a long burst",
    Scan { times: 38 },
    least_caught: 100.0,
    (time, _, _) => spoiled_if(time <= 11, 20.0),
  )
}

fn steady_12(_time: Int, k: Int, _drawn: F64) -> Cell { spoiled_if(400 <= k <= 499, 12.0) }

fn Checks.errors(edit self) {
  @scan(
    "12 over an exact bandpass",
    Scan { times: 75, error: 0.001 },
    steady_12,
    least_caught: 99.9,
  )
  @scan("12 over a usual one", Scan { times: 75 }, steady_12, most_above: 0.999)

  // README.md says that a bandpass has to be this exact.
  var rng = random.new(2027)
  errors = List.filled_by(1024, _ => 0.1 * rng.normal())
  @scan("errors of a tenth of the noise", Scan { times: 450 }, (_, k, _) => :clean(errors[k]))
}

fn Checks.protected_line(edit self) {
  lines = List.filled_by(41, at => 430 + at)
  is_good = parallel.filled_by(20, seed => {
    var (case, _) = Scan { times: 75 }.draw(seed, (time, k, _) => {
      :faint(
        50.0 * bell(k, 450, 5.0) + 1000.0 * F64(Int(400 <= k <= 499) + Int(k == 450 and time == 9))
      )
    })

    case.protected = lines
    usual = Case { ..case, settings: Settings {} }.flags()
    flags = case.flags()
    flags.reason(9, 450) == :blip
      and [F32(0), F32.nan()].all(number => with_number(copy case, lines, number).flags() == flags)
      and List.filled_by(case.power.size, at => at).all(at => {
        k = at % case.channels
        if lines.has(k) { return flags.reasons[at] == usual.reasons[at] }
        (flags.reasons[at] == :above_bandpass) == (400 <= k <= 499)
      })
  })

  @report("a protected line inside a satellite", not is_good.has(false))
}

fn with_number(take case: Case, channels: [Int], number: F32) -> Case {
  if edit case.settings.bandpass is some(numbers) {
    for channel in channels { numbers[channel] = number }
  }

  case
}

// These go beyond the owner's cases, to the least band and the most awkward thirds of one.
fn Checks.awkward_bands(edit self) {
  for channels in [32, 33, 48, 100] {
    narrow = Scan { times: 75, channels, is_tilted: true, draws: 100 }
    @satellite("the first third", narrow, k => k < channels / 3, _ => false)
    @scan(
      "every third channel",
      Scan { ..narrow, join_channels: 0 },
      least_caught: 100.0,
      least_above: 99.9,
      (_, k, _) => { spoiled_if(k % 3 == 2, 30.0) },
    )

    @scan("noise of 100", Scan { ..narrow, noise: 100.0 }, (_, _, _) => :clean(0.0))
  }

  scan = Scan { times: 38, is_tilted: true }
  @satellite("one time", Scan { ..scan, times: 1, draws: 400 }, k => k <= 340, _ => false)
  @satellite("both edges", scan, k => k < 170 or k >= 854, _ => false)
  @satellite("a third beyond a gap", scan, k => k >= 924, k => 200 <= k < 924)
  @satellite("half of each strip", scan, k => k < 640 and k % 32 < 17, _ => false)
  @satellite("a comb of channels", scan, k => k >= 684, k => k % 4 != 0)
  @scan(
    "a ramp at the edge",
    scan,
    least_above: 100.0,
    (_, k, _) => spoiled_if(k >= 683, F64(k - 653)),
  )

  // The line through two thirds of a bow is 8 too high at the far edge, which leaves little margin.
  for depth in [-5.0, 5.0] {
    @scan(
      "a bow of {depth} and a satellite",
      scan,
      least_caught: 100.0,
      least_above: 99.99,
      (_, k, _) => {
        if k >= 683 { :spoiled(depth * bow(k) + 30.0) } else { :clean(depth * bow(k)) }
      },
    )
  }

  @scan("dropouts and a satellite", scan, least_above: 100.0, (_, k, drawn) => {
    if drawn < 0.05 and k > 340 { :clean(-1000.0) } else { spoiled_if(k <= 340, 30.0) }
  })

  for (span, extra) in [(341, 1000.0), (1024, 1000.0), (600, -1000.0)] {
    @scan("{extra} in {span} channels of a lone time", Scan { times: 450 }, (time, k, _) => {
      if time == 167 {
        return :faint(if k < span { extra } else { 0.0 })
      }

      if 60 <= time <= 339 { :known_bad } else { :clean(0.0) }
    })
  }

  @scan("a satellite in half the band", scan, (_, k, _) => spoiled_if(k >= 512, 1000.0))
}

// A line through one group of channels says little about another that's far away.
fn Checks.far_groups(edit self) {
  for (low, high) in [(16, 16), (32, 32), (40, 8), (100, 4)] {
    for noise in [1.0, 100.0] {
      name = "{low} and {high} channels with noise of {noise}"
      @scan(name, Scan { times: 38, channels: 8192, noise, draws: 50 }, (_, k, _) => {
        if low <= k < 8192 - high { :known_bad } else { :clean(0.0) }
      })
    }

    @scan(
      "a satellite in {high / 2} channels, far from {low + high}",
      Scan { times: 38 },
      least_above: 100.0,
      (_, k, _) => {
        if low + high <= k < 1024 - high / 2 { :known_bad } else { spoiled_if(k > 512, 1000.0) }
      },
    )
  }
}

fn Checks.uneven_noise(edit self) {
  for band in [Band.rolled_off, Band.divided] {
    scan = Scan { times: 75, band, noise: 5.0 }
    @scan("level noise, {band}", scan, (_, _, _) => :clean(0.0))
    for least in [1000.0, 100.0] {
      @scan("level noise and {least} to 1000, {band}", scan, least_above: 100.0, (_, k, drawn) => {
        spoiled_if(400 <= k <= 499, least + (1000.0 - least) * drawn)
      })
    }
  }

  scan = Scan { times: 75, band: :noisy_quarter, noise: 10.0 }
  @scan("a noisy quarter", scan, most_lost: 0.5, (_, _, _) => :clean(0.0))
}

fn Checks.smooth_errors(edit self) {
  scan = Scan { times: 75, band: :level }
  for eighths in 0..8 {
    curve = List.filled_by(1024, k => 5.0 * (tau * (F64(k) / 1024.0 + F64(eighths) / 8.0)).cos())
    for first in [100, 362, 600] {
      name = "a curve at {eighths} eighths"
      @scan("{name} and a satellite from {first}", scan, least_above: 100.0, (_, k, _) => {
        if first <= k < first + 300 { :spoiled(curve[k] + 1000.0) } else { :clean(curve[k]) }
      })

      @scan("{name} and a gap from {first}", scan, (_, k, _) => {
        if first <= k < first + 300 { :known_bad } else { :clean(curve[k]) }
      })
    }
  }
}

fn main() -> u8 {
  var checks = Checks {}
  checks.clean_grids()
  checks.satellites()
  checks.passes()
  checks.other_tests()
  checks.errors()
  checks.protected_line()
  checks.awkward_bands()
  checks.far_groups()
  checks.uneven_noise()
  checks.smooth_errors()
  u8(checks.has_failed)
}
