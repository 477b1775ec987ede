// Scans that are described a cell at a time. Only their noise changes from one draw to the next.

import random
import rfi { Settings }
import ../cases { Case }
import ./trials { Trial, Truth }

// The first three say what they add to the usual reading.
pub type Cell =
  | clean(F64)
  | spoiled(F64)
  | unjudged(F64)
  | dropout    // It holds 0, and may be flagged or not.
  | junk(F32)  // It holds this, and is known bad.

pub fn spoiled_if(is_spoiled: Bool, extra: F64) -> Cell {
  if is_spoiled { :spoiled(extra) } else { :clean(0.0) }
}

fn Cell.truth(self) -> Truth {
  match self {
    :clean(_) => :clean
    :spoiled(_) => :spoiled
    else => :unjudged
  }
}

// `reading` is given a cell's place and what it adds.
fn trial_of(cells: [Cell], channels: Int, reading: fn(Int, F64) -> F64) -> Trial {
  power = List.filled_by(cells.size, at => match cells[at] {
    :clean(extra) | :spoiled(extra) | :unjudged(extra) => F32(reading(at, extra))
    :dropout => F32(0)
    :junk(held) => held
  })

  known_bad = cells.map(cell => cell is :junk(_))
  case = Case { power, channels, known_bad, protected: [], settings: Settings {} }
  Trial { case, truths: cells.map(cell => cell.truth()) }
}

// A reading is 1,000, plus noise of 1 and whatever its cell adds.
pub data Scan { times: Int, channels: Int = 256, draws: Int = 100 }

pub fn Scan.draw(self, seed: Int, cell_at: fn(Int, Int) -> Cell) -> Trial {
  var rng = random.new(seed)
  cells = List.filled_by(@times * @channels, at => cell_at(at / @channels, at % @channels))
  trial_of(cells, @channels, (_, extra) => 1000.0 + extra + rng.normal())
}

// The channels that have a streak, in some scans of 256.
pub fn is_streak(channel: Int) -> Bool { channel is 40 | 128 | 200 }
