// The state of the search in some neighboring strips, which it goes through in order of time.

import ./strips { has_lane, width }

// How far each cell of a strip stands above its background at one time. Scores are integers, so a
// running sum is exactly what adding up its window would give.
pub type Row = [i16; width]

// A single cell is flagged if its score is over this. An unflagged cell's score is within this of
// 0, so the sum of the longest window fits in 32 bits.
pub const full_scale = 8192

pub type Length = Int where 1 <= it <= 131_072 and it.is_power_of_two()

// The threshold is for the mean score of the window's cells.
pub data Window { length: Length, threshold: Int where 0 <= it < full_scale }

pub fn Window.limit(self) -> Int { @length * @threshold }

// A cell's reason, as a bit in each of three sets. Strip s starts at word s * pitch.
//
//     by_time  by_frequency  other
//        1          0          0     a run along time
//        0          1          0     a run along frequency
//        1          1          0     a blip
//        1          1          1     known bad or not finite
//        0          0          1     joined
pub data Marks { pitch: Size, by_time: List<u32>, by_frequency: List<u32>, other: List<u32> }

// `lines` has each strip's protected channels. There's room for one more strip than `strips`.
//
// Only the latest `kept` times have scores. A strip's start at `strip * kept`, so they run on into
// the next strip's place, once that one is done with it.
pub data Tile {
  times: Size,
  channels: Size,
  strips: Size,
  lines: List<u32>,
  kept: Size,
  scores: List<Row>,
  marks: Marks,
}

pub fn Tile.new(times: Size, channels: Size, lines: [u32], least_kept: Size) -> Tile {
  strips = lines.size
  kept = least_kept | 1  // Strides are odd, so that the strips use different parts of the cache.
  pitch = 16 * (times.ceil_div(16) | 1)
  words = (strips + 1) * pitch
  Tile {
    times,
    channels,
    strips,
    lines: lines + [0],
    kept,
    scores: List.filled(strips * kept + times.round_up(16), [0; width]),
    marks: Marks {
      pitch,
      by_time: List.filled(words, 0),
      by_frequency: List.filled(words, 0),
      other: List.filled(words, 0),
    },
  }
}

// Returns what each cell adds to a window. `in_runs` and `flagged` are the words for the window's
// own direction and for the other one.
//
// A flagged cell's score is replaced by what it takes off the limit, so that the limit stays fixed.
// If it's in a run that shorter windows found in this direction, that's a whole threshold, so the
// rest of a streak only needs its mean to be over the threshold. Any other flag is no sign of a
// streak, and takes off half. With a whole one, plain noise next to a block of known bad cells
// would often be flagged.
pub inline fn counted(row: Row, in_runs: u32, flagged: u32, threshold: i16) -> Row {
  var values = [i16(0); width]
  for k in 0..width {
    values[k] = if has_lane(in_runs, k) { threshold } else { row[k] }
  }

  for k in 0..width {
    values[k] = if has_lane(flagged, k) { threshold >> 1 } else { values[k] }
  }

  values
}
