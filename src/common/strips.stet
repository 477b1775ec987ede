// The layout that the vector code works on.
//
// A grid is cut into strips of 32 channels, with a lane for each. A set of cells has a word for
// each time of each strip, with a bit for each lane.

import masks

pub const width = 32
pub type Lane = Int where 0 <= it < width

// No list has room for more items than this, so no grid has more cells.
pub const most_items = 1 << 48

pub data Range { start: Size, end: Size } where start <= end

pub fn Range.size(self) -> Size { @end - @start }

// Returns the range with a margin on each side, as far as that's within 0..limit.
pub fn Range.widened(self, margin: Size, limit: Size) -> Range {
  proved require @end <= limit

  Range { start: max(@start - margin, 0), end: min(@end + margin, limit) }
}

// Returns where this range is, counting from the start of one that holds it.
pub fn Range.within(self, outer: Range) -> Range {
  proved require outer.start <= @start

  Range { start: @start - outer.start, end: @end - outer.start }
}

// Returns where a part starts, if the range is cut into parts that are as equal as they can be.
pub fn Range.boundary(self, part: Size, count: Size) -> Size {
  require part <= count and count > 0
  claim result == @start + @size() * part / count and @start <= result <= @end

  @start + (@size().mul_div(part, count, :floor) else never)
}

// No part is empty, unless there are more parts than items.
pub proof fn parts_have_items(size: Int, part: Int, count: Int) {
  require 0 <= part < count <= size
  claim size * part / count < size * (part + 1) / count
}

pub inline fn has_lane(word: u32, lane: Lane) -> Bool { ((word >> lane) & 1) != 0 }

// Visits the lanes of a word in order, each with how many came before it. Returns their count.
pub inline fn each_lane(word: u32, visit: fn(Lane, Lane)) -> Size {
  claim result <= width

  var left = u64(word), count: Size = 0
  while left != 0 and count < width {
    visit(masks.first_set_bit(left), count)
    left = masks.clear_first_set_bit(left)
    count += 1
  }

  count
}

// Calls `visit` with how many of a band's channels are in one strip. A whole strip is done apart,
// so that its count is a constant, and it gets vector code.
pub inline fn with_size<R>(strip: Size, channels: Size, visit: fn(Size) -> R) -> R {
  require strip * width < channels

  if (strip + 1) * width <= channels { visit(width) } else { visit(channels - strip * width) }
}

pub spec fn has_channel(words: [u32], channel: Int) -> Bool {
  0 <= channel < words.size * width and has_lane(words[channel / width], channel % width)
}

// Whether these are a word for each strip, with no bits past the last channel.
pub spec fn are_channels(words: [u32], channels: Int) -> Bool {
  words.size == channels.ceil_div(width) and every strip, word in words {
    every lane in 0..width {
      if has_lane(word, lane) { strip * width + lane < channels }
    }
  }
}

// Returns the bits of a lane and all that come after it. The lane may be outside the strip.
pub inline fn lanes_from(lane: Int) -> u32 { u32.wrap(u64.max_value() <<% lane.clamp(0, width)) }

// Times are cut into layers of 16. One strip's part of a layer is a patch, whose words fill a
// register.
pub const depth = 16
pub type Step = Int where 0 <= it < depth  // A time within a layer.
pub type Words = [u32; depth]

pub inline fn either(a: Words, b: Words) -> Words {
  var words = [u32(0); depth]
  for k in 0..depth { words[k] = a[k] | b[k] }
  words
}

pub inline fn both(a: Words, b: Words) -> Words {
  var words = [u32(0); depth]
  for k in 0..depth { words[k] = a[k] & b[k] }
  words
}

pub inline fn without(a: Words, b: Words) -> Words {
  var words = [u32(0); depth]
  for k in 0..depth { words[k] = a[k] & ~b[k] }
  words
}

// An item of a table has the same column, whichever row it's counted from.
pub proof fn rows_repeat(row: Int, columns: Int, size: Int) {
  require row >= 0, columns > 0
  claim every at in row * columns..size { (at - row * columns) % columns == at % columns }
}
