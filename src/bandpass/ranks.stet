// Finds the value that a sort would put at some place in a long list, without sorting it.

import masks
import ../common/lanes { Lanes, combined, greater, load, missing }
import ../common/strips { width }

// Up to this many values are each compared with all the others.
const most_compared = 2 * width

// A round usually leaves few enough, so only a contrived list runs out of rounds.
const most_rounds = 16

// The wanted value is usually within this many places of where a sample suggests.
const leeway = 5

// A round tries up to this many pairs of bounds.
const most_guesses = 4

// Returns the value of that rank among the first `count`, of which none may be NaN. The list is
// scratch space, and is left in no useful state.
pub simd fn nth(edit values: [F32], count: Size, rank: Size) -> F32 {
  proved require rank < count <= values.size - width

  var size: Size = count, wanted: Size = rank
  for _ in 0..most_rounds {
    if size <= most_compared { break }
    values[size..size + width].fill(missing)
    bounds = Bounds.around(values, size, wanted)
    kept = keep(edit values, size, value => (not (value <= bounds.low)) & (value < bounds.high))
    if kept >= size { break }
    (size, wanted) = (kept, wanted - bounds.up_to_low)
    if wanted >= size { return bounds.high }
  }

  if size > most_compared { return values[..size].sorted_by(value => value)[wanted] }
  values[size..size + width].fill(missing)
  var found = -F32.infinity()
  for at in 0..size by width {
    lanes = load(values, at)
    ranks = ranks_among(lanes, values[..size])
    found = greater(greatest_up_to(lanes, ranks, wanted), found)
    if at + width >= size or masks.bitmask_x32(k => ranks[k] == u32(wanted)) != 0 { break }
  }

  found
}

// The wanted value is over `low`, if that isn't missing, and at most `high`. Each has a count of
// the values that are no greater.
data Bounds {
  low: F32 = missing,
  up_to_low: Size = 0,
  high: F32 = F32.infinity(),
  up_to_high: Size,
}

// Counting costs far less than moving values, so it's worth closing in by a few guesses.
inline fn Bounds.around(values: [F32], size: Size, rank: Size) -> Bounds {
  proved require rank < size <= values.size - width
  claim result.up_to_low <= rank

  var bounds = Bounds { up_to_high: size }, guesses = bracket(values[..size], rank)
  for _ in 0..most_guesses {
    bounds.narrow(guesses.0, values, size, rank)
    bounds.narrow(guesses.1, values, size, rank)
    left = bounds.up_to_high - bounds.up_to_low
    if left <= width + size / 128 { break }

    // The next ones take the values that are left to be evenly spread.
    spacing = (bounds.high - bounds.low) / F32(left)
    (place, margin) = (F32(rank - bounds.up_to_low), F32(8 + left / 32))
    guesses = (bounds.low + spacing * (place - margin), bounds.low + spacing * (place + margin))
  }

  bounds
}

inline fn Bounds.narrow(edit self, guess: F32, values: [F32], size: Size, rank: Size) {
  proved require size <= values.size - width

  if guess <= @low or not (guess < @high) { return }
  count = count_where(values, size, value => value <= guess)
  if count <= rank {
    (@low, @up_to_low) = (guess, count)
  } else {
    (@high, @up_to_high) = (guess, count)
  }
}

// Returns two of the values, which are likely to be on either side of that rank.
inline fn bracket(values: [F32], rank: Size) -> (F32, F32) {
  proved require rank < values.size

  var sample = [missing; width]
  for k in 0..width { sample[k] = values[(2 * k + 1) * values.size / (2 * width)] }
  ranks = ranks_among(sample, sample)
  place = rank * width / values.size
  (
    greatest_up_to(sample, ranks, max(place - leeway, 0)),
    greatest_up_to(sample, ranks, place + leeway),
  )
}

// Counts the values that are less than each lane's.
inline fn ranks_among(lanes: Lanes, values: [F32]) -> [u32; width] {
  var ranks = [u32(0); width]
  for value in values {
    for k in 0..width { ranks[k] = ranks[k] +% u32(value < lanes[k]) }
  }

  ranks
}

inline fn greatest_up_to(lanes: Lanes, ranks: [u32; width], rank: Size) -> F32 {
  proved require rank <= most_compared

  var kept = lanes, half = [missing; 16]
  for k in 0..width {
    kept[k] = if ranks[k] <= u32(rank) {
      greater(lanes[k], -F32.infinity())
    } else {
      -F32.infinity()
    }
  }

  for k in 0..16 { half[k] = greater(kept[k], kept[k + 16]) }
  combined(half, (a, b) => greater(a, b))
}

inline fn count_where(values: [F32], size: Size, is_counted: fn(F32) -> Bool) -> Size {
  proved require size <= values.size - width

  var count: Size = 0
  for at in 0..size by width {
    lanes = load(values, at)
    count += Int(masks.bitmask_x32(k => is_counted(lanes[k])).count_ones())
  }

  count
}

// Moves the chosen ones of the first `size` values to the front, and returns how many there are.
inline fn keep(edit values: [F32], size: Size, is_kept: fn(F32) -> Bool) -> Size {
  proved require size <= values.size - width
  claim result <= size.round_up(width)

  var count: Size = 0
  for strip in 0..size.ceil_div(width) {
    invariant count <= strip * width

    lanes = load(values, strip * width)
    kept = masks.bitmask_x32(k => is_kept(lanes[k]))
    count += strips.each_lane(kept, (k, before) => {
      values[count + before] = values[strip * width + k]
    })
  }

  count
}
