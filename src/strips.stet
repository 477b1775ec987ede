// The layout that the vector code works on.
//
// A grid is cut into strips of 32 lanes. Along time, a lane is a channel and a position is a time.
// Along frequency, it's the other way around. So one piece of code can serve both directions.

pub const width = 32

pub data Range { start: Size, end: Size } where start <= end

pub fn Range.size(self) -> Size { @end - @start }

// Returns the range with a margin on each side, as far as that's within 0..limit.
pub fn Range.widened(self, margin: Size, limit: Size) -> Range {
  Range { start: max(@start - margin, 0), end: min(@end + margin, limit) }
}

// Returns where this range is, counting from the start of one that holds it.
pub fn Range.within(self, outer: Range) -> Range {
  Range { start: @start - outer.start, end: @end - outer.start }
}

// Returns the bits of a lane and all that come after it. The lane may be outside the strip.
pub inline fn lanes_from(lane: Int) -> u32 { u32.wrap(u64.max_value() <<% lane.clamp(0, width)) }

// Returns a word for each strip, with the bits of the chosen lanes.
pub fn words_of(chosen: [Bool]) -> List<u32> {
  var words = List.filled(chosen.size.ceil_div(width), u32(0))
  for lane, is_chosen in chosen { words[lane / width] |= u32(is_chosen) << (lane % width) }
  words
}

pub data Shape { lanes: Size, positions: Size }

pub fn Shape.strips(self) -> Size { @lanes.ceil_div(width) }

// Strips are padded to whole tiles of 32 positions, so that they transpose a tile at a time.
pub fn Shape.stride(self) -> Size { @positions.round_up(width) }

pub fn Shape.size(self) -> Size { @strips() * @stride() }

pub fn Shape.transposed(self) -> Shape { Shape { lanes: @positions, positions: @lanes } }

// A set of cells, as one word for each position of each strip, with a bit for each lane.
pub data Cells { shape: Shape, words: List<u32> }

pub inline fn has_lane(word: u32, lane: Int) -> Bool { ((word >> lane) & 1) != 0 }

pub fn Cells.empty(shape: Shape) -> Cells { Cells { shape, words: List.filled(shape.size(), 0) } }

// Returns a strip's words, without its padding.
pub fn Cells.strip(self, strip: Size) -> edit [u32] {
  @words.chunk(strip, @shape.stride())[..@shape.positions]
}

pub fn Cells.transposed(self) -> Cells {
  var turned = Cells.empty(@shape.transposed())
  turned.add_transposed(self)
  turned
}

// Adds the cells of a set that's laid out the other way.
pub fn Cells.add_transposed(edit self, other: Cells) {
  require other.shape == @shape.transposed()

  stride = other.shape.stride()
  @words.parallel_chunks(@shape.stride(), (start, edit strip) => {
    position = start / strip.size * width
    for from in 0..other.shape.strips() {
      at = from * stride + position
      other.words.prefetch(at + 8 * stride)
      other.words.prefetch(at + 8 * stride + width / 2)
      add_transposed_bits(other.words[at..at + width], edit strip.chunk(from, width))
    }
  })
}

// Transposes a square of 32 by 32 bits, by swapping the corners of smaller and smaller squares.
pub simd fn add_transposed_bits(from: [u32], edit to: [u32]) {
  require from.size == width, to.size == width

  var words = [u32(0); width]
  for k in 0..width { words[k] = from[k] }
  words = swap_corners(words, 16, 0x0000_ffff)
  words = swap_corners(words, 8, 0x00ff_00ff)
  words = swap_corners(words, 4, 0x0f0f_0f0f)
  words = swap_corners(words, 2, 0x3333_3333)
  words = swap_corners(words, 1, 0x5555_5555)
  for k in 0..width { to[k] |= words[k] }
}

inline fn swap_corners(words: [u32; width], side: Int, low: u32) -> [u32; width] {
  require 1 <= side <= 16

  var swapped = [u32(0); width]
  for k in 0..width {
    other = words[k ^ side]
    swapped[k] = if (k & side) == 0 {
      (words[k] & low) | ((other & low) <<% side)
    } else {
      (words[k] & ~low) | ((other >> side) & low)
    }
  }

  swapped
}

// Returns every lane of the chosen positions, including the lanes that are only padding.
pub fn Cells.of_positions(shape: Shape, chosen: [Bool]) -> Cells {
  var cells = Cells.empty(shape)
  words = chosen.map(is_chosen => if is_chosen { u32.max_value() } else { 0 })
  for strip in 0..shape.strips() { cells.strip(strip).copy_from(words) }
  cells
}

pub fn Cells.remove(edit self, other: Cells) { remove_words(edit @words, other.words) }

simd fn remove_words(edit words: [u32], others: [u32]) {
  require words.size == others.size

  for at in 0..words.size { words[at] &= ~others[at] }
}

// Stretches each bit forward to cover `length` positions, doubling its reach in each round.
pub simd fn spread(edit words: [u32], length: Size) {
  var reach = 1
  while reach < length {
    step = min(reach, length - reach)
    for at in reverse step..words.size { words[at] |= words[at - step] }
    reach += step
  }
}

// How far each cell stands above its background, as one row for each position of each strip. They
// are integers, so a running sum is exactly what adding up its window would give.
pub type Row = [i16; width]
pub data Scores { shape: Shape, rows: List<Row> }

pub fn Scores.zeros(shape: Shape) -> Scores {
  Scores { shape, rows: List.filled(shape.size(), [0; width]) }
}

// Returns a strip's rows, without its padding.
pub fn Scores.strip(self, strip: Size) -> edit [Row] {
  @rows.chunk(strip, @shape.stride())[..@shape.positions]
}

pub fn Scores.transposed(self) -> Scores {
  var turned = Scores.zeros(@shape.transposed())
  turned.rows.parallel_chunks(turned.shape.stride(), (start, edit strip) => {
    position = start / strip.size * width
    for from in 0..@shape.strips() {
      at = from * @shape.stride() + position
      for row in 0..width { @rows.prefetch(at + @shape.stride() + row) }
      transpose_rows(@rows[at..at + width], edit strip.chunk(from, width))
    }
  })

  turned
}

// The compiler turns these loops into shuffles.
pub simd fn transpose_rows(from: [Row], edit to: [Row]) {
  require from.size == width, to.size == width

  for row in 0..width {
    for k in 0..width { to[row][k] = from[k][row] }
  }
}
