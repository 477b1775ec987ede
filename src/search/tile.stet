// The state of the search in some neighboring strips, which it goes through in order of time.

import ../common/strips { Step, Words, depth, either, has_lane, most_items, width, without }
import ./model { worth }

// How far each cell of a strip stands above its background at one time. Scores are integers, so a
// running sum is exactly what adding up its window would give.
pub type Score = i16 where -full_scale <= it <= full_scale + 1
pub type Row = [Score; width]
pub type Scores = [Row; depth]

// Something other than a score for each lane, such as the sum of a few.
pub type Sums = [i16; width]

// A single cell is flagged if its score is over this. An unflagged cell's score is within this of
// 0, so the sum of the longest window fits in 32 bits.
pub const full_scale = 8192

pub type Length = Int where 1 <= it <= 131_072 and it.is_power_of_two()

// The threshold is for the mean score of the window's cells.
pub data Window { length: Length, threshold: Int where 0 <= it < full_scale }

pub fn Window.limit(self) -> Int { @length * @threshold }

// The reasons of a patch's cells, as a bit in each of three sets.
//
//     by_time  by_frequency  other
//        1          0          0     a run along time
//        0          1          0     a run along frequency
//        1          1          0     a blip
//        1          1          1     known bad or not finite
//        0          0          1     joined
pub data Marks {
  by_time: Words = [0; depth],
  by_frequency: Words = [0; depth],
  other: Words = [0; depth],
}

// None of these lanes has a cell that's marked as a run along frequency.
pub spec fn Marks.spare(self, lanes: u32) -> Bool {
  every step in 0..depth { (@by_frequency[step] & ~@by_time[step] & lanes) == 0 }
}

// Marks some cells as blips, whatever they were.
pub inline fn Marks.set_blips(edit self, cells: Words) {
  claim every lanes: u32 {
    if (old self).spare(lanes) { @spare(lanes) }
  }

  @by_time = either(@by_time, cells)
  @by_frequency = either(@by_frequency, cells)
  @other = without(@other, cells)
}

// Marks the covered cells that are still open, and returns them.
pub inline fn Marks.add_time_runs(edit self, covered: Words) -> Words {
  claim every lanes: u32 {
    if (old self).spare(lanes) { @spare(lanes) }
  }

  found = without(covered, either(@by_time, @by_frequency))
  @by_time = either(@by_time, found)
  found
}

// The same for one time's windows along frequency, which leave out the protected channels.
pub inline fn Marks.add_frequency_runs(edit self, step: Step, covered: u32, protected: u32) -> u32 {
  claim if (old self).spare(protected) { @spare(protected) }

  found = covered & ~(@by_time[step] | @by_frequency[step] | protected)
  @by_frequency[step] |= found
  found
}

// No protected channel has one, in any layer.
pub spec fn spare_protected(marks: [Marks], protected: [u32]) -> Bool {
  protected.size > 0 and every at, patch in marks { patch.spare(protected[at % protected.size]) }
}

// Both lists go a layer at a time, and each layer has a blank patch after its last strip. They grow
// with the `scored` layers, but only the latest `kept` layers have scores. `protected` has a word
// for each strip.
pub data Tile {
  times: Size,
  channels: Size,
  strips: Size,
  protected: List<u32>,
  kept: Size where it > 0,
  scored: Size = 0,
  scores: List<Scores> = [],
  marks: List<Marks> = [],
}

pub spec fn Tile.has_shape(self) -> Bool {
  0 < @times <= most_items
    and 0 < @channels <= most_items
    and @strips == @channels.ceil_div(width)
    and @protected.size == @strips + 1
    and @kept <= @layers()
    and @layers() * (@strips + 1) <= 2 * most_items
}

// How many patches have scores, once this many layers have been scored.
pub spec fn Tile.kept_patches(self, layers: Int) -> Int { min(layers, @kept) * (@strips + 1) }

pub spec fn Tile.is_valid(self) -> Bool {
  @has_shape()
    and @scored <= @layers()
    and @marks.size == @scored * (@strips + 1)
    and @scores.size == @kept_patches(@scored)
}

pub fn Tile.new(times: Size, channels: Size, protected: [u32], kept: Size) -> Tile {
  proved require times > 0 and channels > 0 and times * channels <= most_items
  proved require protected.size == channels.ceil_div(width) and 0 < kept <= times.ceil_div(depth)
  claim result.is_valid() and result.scored == 0
  claim result.protected == protected + [0]

  proof mul_monotonic(times.ceil_div(depth), times, protected.size + 1)
  var tile = Tile { times, channels, strips: protected.size, protected: protected + [0], kept }
  tile.scores.reserve_exact(kept * tile.stride())
  tile.marks.reserve_exact(tile.layers() * tile.stride())
  tile
}

pub fn Tile.layers(self) -> Size { @times.ceil_div(depth) }

pub fn Tile.stride(self) -> Size {
  proved require @strips <= most_items

  @strips + 1
}

// Returns where a layer's scores start.
pub fn Tile.place(self, layer: Size) -> Size {
  proved require @has_shape()
  claim result + @stride() <= @kept_patches(layer + 1) <= @kept * @stride() <= 2 * most_items

  layer % @kept * @stride()
}

pub inline fn Tile.scores_in(self, layer: Size) -> [Scores] {
  proved require @is_valid() and layer < @scored

  @scores[@place(layer)..][..@stride()]
}

pub inline fn Tile.marks_in(self, layer: Size) -> [Marks] {
  proved require @is_valid() and layer < @scored

  @marks.chunk(layer, @stride())
}

// Sets an item of a list that's filled in order, and may be filled again. Clearing the list first
// would cost as much as a pass of a window.
pub inline fn put<T: Plain>(edit list: List<T>, at: Size, item: T) {
  proved require at <= list.size

  if at == list.size { list.push(item) } else { list[at] = item }
}

// Returns what each cell adds to a window. `in_runs` and `flagged` are the words for the window's
// own direction and for the other one.
//
// A flagged cell's score is replaced by what it takes off the limit, so that the limit stays fixed.
// If it's in a run that shorter windows found in this direction, that's a whole threshold, so the
// rest of a streak only needs its mean to be over the threshold. Any other flag is no sign of a
// streak, and takes off half. With a whole one, plain noise next to a block of known bad cells
// would often be flagged.
pub inline fn counted(row: Row, in_runs: u32, flagged: u32, threshold: Score) -> Sums {
  proved require threshold >= 0
  claim every k in 0..width {
    result[k] == worth(row[k], has_lane(in_runs, k), has_lane(flagged, k), threshold)
  }

  var values = [i16(0); width]
  for k in 0..width {
    values[k] = if has_lane(in_runs, k) { threshold } else { row[k] }
  }

  for k in 0..width {
    values[k] = if has_lane(flagged, k) { threshold >> 1 } else { values[k] }
  }

  values
}

// However bright a flagged cell is, it adds the same to a window, and never more than a threshold.
pub proof fn flagged_scores_are_ignored(
  dim: Row,
  bright: Row,
  in_runs: u32,
  flagged: u32,
  threshold: Score,
) {
  require threshold >= 0
  require every k in 0..width { has_lane(in_runs | flagged, k) or dim[k] == bright[k] }
  claim counted(dim, in_runs, flagged, threshold) == counted(bright, in_runs, flagged, threshold)
  claim every k in 0..width {
    if has_lane(in_runs | flagged, k) {
      counted(bright, in_runs, flagged, threshold)[k] <= threshold
    }
  }
}
