// Finds one time's quiet level: the straight line across the band that its clean channels are near.
//
// Medians give a rough line, which a third of the channels can't pull away, however bright they are
// and wherever they lie. Least squares then refine it, from the channels that are close to it.

import ../common/lanes { greater, lesser, missing, not_finite, total, zeros }
import ../common/strips { width }
import ../survey/noise
import ./open_band { OpenRow }
import ./ranks

// A time with fewer usable, unprotected channels than this has no quiet level.
pub const least_channels = 32

// A rough slope is taken between points that are this fraction of the list apart. Interference in a
// third of the points then raises at most 2 in 5 of the slopes, and lowers at most as many.
const lags_in_band = 6

const refinements = 3

// The noise is measured between points this far apart. A bow in the band adds next to nothing to
// that, and unlike neighbors, they seldom share any noise.
pub const noise_lag = 2

// Gaussian noise has a standard deviation of this many times the mean distance between two values,
// or from one to their center.
const sigma_per_step: F32 = 0.8862
const sigma_per_distance: F32 = 1.2533

// A line whose `height` is at channel `center`, and the noise of the channels that are near it. By
// chance, the line itself is off by about `doubt` at the band's edges.
pub data Level { center: F32, height: F32, slope: F32, noise: F32 = missing, doubt: F32 = missing }

pub inline fn Level.at(self, channel: F32) -> F32 { @height + @slope * (channel - @center) }

inline fn Level.least_noise(self) -> F32 { noise.least_share * @height.abs() }

// The `count` channels that have a say at one time, in order, with room for any other time's.
pub type Points { count: Size = 0, channels: List<F32>, values: List<F32>, scratch: List<F32> }

pub spec fn Points.has_room(self, channels: Int) -> Bool {
  @count <= channels.round_up(width)
    and @channels.size == channels.round_up(width) + width
    and @values.size == @channels.size
    and @scratch.size == @channels.size
}

spec fn Points.can_be_fitted(self) -> Bool {
  least_channels <= @count <= @channels.size - width
    and @values.size == @channels.size
    and @scratch.size == @channels.size
}

pub fn Points.new(channels: Size) -> Points {
  claim result.has_room(channels)

  blank = List.filled(channels.round_up(width) + width, F32(0))
  Points { channels: blank, values: blank, scratch: blank }
}

// Clean readings may depart from the line by `error` of it.
pub simd fn Points.fit(edit self, row: OpenRow, error: F32) -> Level? {
  proved require @has_room(row.readings.size)
  claim @has_room(row.readings.size)

  @gather(row)
  if @count < least_channels { return none }
  var level = @rough_line()
  var reach = @first_reach(level)
  for _ in 0..refinements { reach = @refine(edit level, reach, error) }
  level
}

inline fn Points.gather(edit self, row: OpenRow) {
  proved require @has_room(row.readings.size)
  claim @has_room(row.readings.size)

  edit channels = @channels[..]
  edit values = @values[..]
  var count: Size = 0
  for strip in 0..row.strips() {
    (readings, places) = (row.dithered(strip), row.places[strip])
    left_out = not_finite(readings)
    edit next_channels = channels[count..count + width]
    edit next_values = values[count..count + width]
    if left_out == 0 {
      next_channels.copy_from(places)
      next_values.copy_from(readings)
      count += width
    } else {
      count += strips.each_lane(~left_out, (k, before) => {
        next_channels[before] = places[k]
        next_values[before] = readings[k]
      })
    }
  }

  values[count..count + width].fill(missing)
  @count = count
}

// Returns the value of some rank among the first `size` that `value_at` gives. One that overflows
// to NaN counts as the greatest.
inline fn nth_of(edit scratch: [F32], size: Size, rank: Size, value_at: fn(Size) -> F32) -> F32 {
  proved require rank < size <= scratch.size - width

  for at in 0..size by width {
    var lanes = [missing; width]
    for k in 0..width { lanes[k] = lesser(value_at(at + k), F32.infinity()) }
    scratch[at..at + width].copy_from(lanes)
  }

  ranks.nth(edit scratch, size, rank)
}

inline fn Points.rough_line(edit self) -> Level {
  proved require @can_be_fitted()

  (channels, values, lag) = (@channels[..], @values[..], @count / lags_in_band)
  slope = nth_of(edit @scratch, @count - lag, (@count - lag) / 2, at => {
    (values[at + lag] - values[at]) / (channels[at + lag] - channels[at])
  })

  center = channels[@count / 2]
  height =
    nth_of(edit @scratch, @count, @count / 2, at => values[at] - slope * (channels[at] - center))
  Level { center, height, slope }
}

// A point is near a line if it's within `least` of it, or `per_channel` times its offset.
data Reach { least: F32, per_channel: F32 = 0.0 }

// Returns how near to the rough line a point has to be. It goes by the nearest 2 in 5, which are
// clean even if there are dips beside the interference. A few points may be that near by chance, so
// they're given more room.
inline fn Points.first_reach(edit self, level: Level) -> Reach {
  proved require @can_be_fitted()

  (channels, values) = (@channels[..], @values[..])
  spread =
    nth_of(edit @scratch, @count, 2 * @count / 5, at => (values[at] - level.at(channels[at])).abs())
  Reach { least: greater((1.5 + 48.0 / F32(@count)) * spread, level.least_noise()) }
}

// Fits the line and the noise to the points within `reach` of it, and returns the next reach.
inline fn Points.refine(edit self, edit level: Level, reach: Reach, error: F32) -> Reach {
  proved require @can_be_fitted()

  near = @near(level, reach)
  (pairs, steps) = steps_in(@scratch, @count)
  mean = near.offsets / near.count

  // If the points are all far to one side, rounding leaves too little of this to turn the line by.
  // So the center moves to their mean for the next time.
  leverage = greater(near.squares - mean * near.offsets, 1e-5 * near.squares)
  turn = (near.products - mean * near.excesses) / leverage
  level.height += near.excesses / near.count - turn * mean
  level.slope += turn
  level.height += level.slope * mean.floor()
  level.center += mean.floor()

  distance = near.distances / near.count
  sigma = if 4.0 * pairs >= near.count {
    sigma_per_step * (steps / pairs)
  } else {
    sigma_per_distance * distance
  }

  level.noise = greater(sigma, level.least_noise())
  level.doubt = greater(2.0 * level.noise / near.count.sqrt(), level.least_noise())

  // The reach takes in nearly all of the noise, and as much of the allowed error as the points
  // show.
  least = 4.5 * level.noise
  shown = lesser(4.0 * distance, least + error * level.height.abs())

  // Beyond a wide gap, the slope's own error matters more.
  Reach { least: greater(shown, least), per_channel: least / leverage.sqrt() }
}

// Sums over some points, of their offsets from a line's center and their excesses over it.
data Sums { count: F32, offsets: F32, squares: F32, excesses: F32, products: F32, distances: F32 }

// Adds up the points within reach. It leaves their excesses in `scratch`, with NaN for the others.
inline fn Points.near(edit self, level: Level, reach: Reach) -> Sums {
  proved require @can_be_fitted()

  (channels, values) = (@channels[..], @values[..])
  edit scratch = @scratch[..]
  var count = zeros, offsets = zeros, squares = zeros
  var excesses = zeros, products = zeros, distances = zeros
  for at in 0..@count + noise_lag by 16 {
    var kept = zeros
    for k in 0..16 {
      (offset, excess) =
        (channels[at + k] - level.center, values[at + k] - level.at(channels[at + k]))
      is_near = excess.abs() <= greater(reach.per_channel * offset.abs(), reach.least)
      count[k] += if is_near { 1.0 } else { 0.0 }
      offsets[k] += if is_near { offset } else { 0.0 }
      squares[k] += if is_near { offset * offset } else { 0.0 }
      excesses[k] += if is_near { excess } else { 0.0 }
      products[k] += if is_near { offset * excess } else { 0.0 }
      distances[k] += if is_near { excess.abs() } else { 0.0 }
      kept[k] = if is_near { excess } else { missing }
    }

    scratch[at..at + 16].copy_from(kept)
  }

  Sums {
    count: total(count),
    offsets: total(offsets),
    squares: total(squares),
    excesses: total(excesses),
    products: total(products),
    distances: total(distances),
  }
}

// Returns how many pairs there are to measure the noise from, and the sum of their differences.
inline fn steps_in(excesses: [F32], count: Size) -> (F32, F32) {
  proved require count <= excesses.size - width

  var pairs = zeros, steps = zeros
  for at in 0..count by 16 {
    for k in 0..16 {
      step = (excesses[at + k + noise_lag] - excesses[at + k]).abs()
      pairs[k] += if step >= 0.0 { 1.0 } else { 0.0 }
      steps[k] += if step >= 0.0 { step } else { 0.0 }
    }
  }

  (total(pairs), total(steps))
}
