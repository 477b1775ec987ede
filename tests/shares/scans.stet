// Scans that are described a cell at a time, with or without a bandpass.

import math { pi, tau }
import random
import rfi { Settings }
import ../cases { Case }
import ./trials { Trial, Truth }

// The first three say what they add to the usual reading.
pub type Cell =
  | clean(F64)
  | spoiled(F64)
  | unjudged(F64)
  | known_bad  // It holds the usual reading.
  | dropout    // It holds 0, and may be flagged or not.
  | junk(F32)  // It holds this, and is known bad.

pub fn spoiled_if(is_spoiled: Bool, extra: F64) -> Cell {
  if is_spoiled { :spoiled(extra) } else { :clean(0.0) }
}

fn Cell.truth(self) -> Truth {
  match self {
    :clean(_) => :clean
    :spoiled(_) => :spoiled
    else => :unjudged
  }
}

// `reading` is given a cell's place and what it adds.
fn trial_of(cells: [Cell], channels: Int, reading: fn(Int, F64) -> F64) -> Trial {
  power = List.filled_by(cells.size, at => match cells[at] {
    :clean(extra) | :spoiled(extra) | :unjudged(extra) => F32(reading(at, extra))
    :known_bad => F32(reading(at, 0.0))
    :dropout => F32(0)
    :junk(held) => held
  })

  known_bad = cells.map(cell => cell is :known_bad | :junk(_))
  case = Case { power, channels, known_bad, protected: [], settings: Settings {} }
  Trial { case, truths: cells.map(cell => cell.truth()) }
}

// A reading is 1,000, plus noise of 1 and whatever its cell adds.
pub data Scan { times: Int, channels: Int = 256, draws: Int = 100 }

pub fn Scan.draw(self, seed: Int, cell_at: fn(Int, Int) -> Cell) -> Trial {
  var rng = random.new(seed)
  cells = List.filled_by(@times * @channels, at => cell_at(at / @channels, at % @channels))
  trial_of(cells, @channels, (_, extra) => 1000.0 + extra + rng.normal())
}

// The channels that have a streak, in some scans of 256.
pub fn is_streak(channel: Int) -> Bool { channel is 40 | 128 | 200 }

// In a `rolled_off` band, the noise doesn't roll off. A `divided` one is that band, calibrated. The
// last two are calibrated too, and one has ten times the noise in its last quarter.
pub type Band = uneven | rolled_off | divided | level | noisy_quarter

fn roll_off(k: Int) -> F64 { 0.05 + 0.95 * (pi * (F64(k) + 0.5) / 1024.0).sin().powi(2) }

// A reading is its channel's number times the sum of 1,000, its noise and whatever its cell adds.
pub data BandScan {
  times: Int,
  channels: Int = 1024,
  band: Band = :uneven,
  is_tilted: Bool = false,  // It has a tilt and a drift.
  noise: F64 = 1.0,
  error: F32 = 0.01,
  join_channels: Size = 2,
  draws: Int = 20,
}

// Returns a channel's noise, relative to its number.
fn BandScan.noise_in(self, k: Int) -> F64 {
  match @band {
    :rolled_off | :divided => @noise / roll_off(k)
    :noisy_quarter if k >= 768 => 10.0 * @noise
    else => @noise
  }
}

// `cell_at` is given a time, a channel and a number that's drawn evenly from 0 to 1.
pub fn BandScan.draw(self, seed: Int, cell_at: fn(Int, Int, F64) -> Cell) -> Trial {
  var rng = random.new(seed)
  bandpass = List.filled_by(@channels, k => {
    if @band == :rolled_off { return F32(roll_off(k)) }
    if @band != :uneven { return F32(1) }
    edges = min(1.0, 0.05 + F64(min(k, @channels - 1 - k)) / 100.0)
    F32(edges * (1.0 + 0.01 * (tau * F64(k) / 100.0).sin()) * (1.0 + 0.01 * rng.normal()))
  })

  cells =
    List.filled_by(@times * @channels, at => cell_at(at / @channels, at % @channels, rng.float()))
  var trial = trial_of(cells, @channels, (at, extra) => {
    (time, k) = (at / @channels, at % @channels)
    tilt = 100.0 * F64(k) / F64(@channels) + 3.0 * F64(time) / F64(@times)
    bandpass[k]
      * (1000.0 + @noise_in(k) * rng.normal() + extra + if @is_tilted { tilt } else { 0.0 })
  })

  trial.case.settings = Settings { bandpass, bandpass_error: @error, join_channels: @join_channels }
  trial
}

pub fn bell(at: Int, center: Int, sigma: F64) -> F64 {
  (-(F64(at - center) / sigma).powi(2) / 2.0).exp()
}
