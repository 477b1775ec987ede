// Fits a straight line to one time's clean channels.

part of plain

// A time with fewer usable, unprotected channels than this has no quiet level.
const least_channels = 32

// A rough slope is taken between points that are this fraction of the list apart, so that
// interference in a third of them raises under half of the slopes.
const lags_in_band = 6

// The first fit takes the points within this many spreads of the rough line. The spread of a few
// points may be small by chance, so this many more are shared out among them.
const spreads_in_reach: F32 = 1.5
const spreads_for_few: F32 = 48.0

// The line is fitted this many times. Each later fit takes in nearly all of the noise, and goes
// further, up to the allowed error, if the points' mean distance from the line calls for that.
const refits = 3
const sigmas_in_reach: F32 = 4.5
const distances_in_reach: F32 = 4.0

// Any less than this share of the points' squared offsets is just rounding.
const least_leverage: F32 = 1e-5

// Noise is measured between points this far apart, if there's a pair for one point in this many.
const noise_lag = 2
const points_per_pair: F32 = 4.0

// Gaussian noise has a standard deviation of this many times the mean distance between two values,
// or from one to their center.
const sigma_per_step: F32 = 0.8862
const sigma_per_distance: F32 = 1.2533

// By chance, a line is off at the band's edges by this many times the error of its points' mean.
const errors_at_edge: F32 = 2.0

// A straight line across the band, and the noise of the channels that are near it. `doubt` is
// the least noise that any one channel is taken to have.
pub data Line { center: F32, height: F32, slope: F32, noise: F32 = 0.0, doubt: F32 = 0.0 }

fn Line.offset(self, channel: Int) -> F32 { F32(channel) - @center }

fn Line.at(self, channel: Int) -> F32 { @between(F32(channel)) }

fn Line.between(self, place: F32) -> F32 { @height + @slope * (place - @center) }

fn Line.least_noise(self) -> F32 { sigma_per_median / parts_in_level * @height.abs() }

// Returns a time's quiet level, given its relative readings, with NaN for those that have no say.
pub fn quiet_level(row: [F32], error: F32) -> Line? {
  channels = List.filled_by(row.size, at => at).filter(at => row[at].is_finite())
  (count, lag) = (channels.size, channels.size / lags_in_band)
  if count < least_channels { return none }

  slopes = List.filled_by(count - lag, at => {
    (low, high) = (channels[at], channels[at + lag])
    (row[high] - row[low]) / (F32(high) - F32(low))
  })

  (center, slope) = (F32(channels[count / 2]), of_rank(slopes, slopes.size / 2))
  height = of_rank(channels.map(at => row[at] - slope * (F32(at) - center)), count / 2)
  var line = Line { center, height, slope }

  // The nearest 2 in 5 are clean, even if there are dips beside the interference.
  spread = of_rank(channels.map(at => (row[at] - line.at(at)).abs()), 2 * count / 5)
  var reach =
    at_least((spreads_in_reach + spreads_for_few / F32(count)) * spread, line.least_noise())
  var per_channel = F32(0)
  for _ in 0..refits {
    offsets = channels.map(at => line.offset(at))
    excesses = channels.map(at => row[at] - line.at(at))
    is_near = List.filled_by(count, at => {
      excesses[at].abs() <= at_least(per_channel * offsets[at].abs(), reach)
    })

    (distance, leverage) = refit(edit line, offsets, excesses, is_near)
    (least, shown) = (sigmas_in_reach * line.noise, distances_in_reach * distance)
    most = least + error * line.height.abs()
    reach = at_least(if shown < most { shown } else { most }, least)
    per_channel = least / leverage.sqrt()
  }

  line
}

// Moves a line by least squares to the points that are near it. Returns their mean distance from
// it, and the sum of their squared offsets from their mean.
fn refit(edit line: Line, offsets: [F32], excesses: [F32], is_near: [Bool]) -> (F32, F32) {
  near = List.filled_by(is_near.size, at => at).filter(at => is_near[at])
  count = total(near, _ => 1.0)
  (offset_sum, excess_sum) = (total(near, at => offsets[at]), total(near, at => excesses[at]))
  mean = offset_sum / count
  squares = total(near, at => offsets[at] * offsets[at])
  leverage = at_least(squares - mean * offset_sum, least_leverage * squares)
  turn = (total(near, at => offsets[at] * excesses[at]) - mean * excess_sum) / leverage
  line.height += excess_sum / count - turn * mean
  line.slope += turn
  (line.center, line.height) = (line.center + mean.floor(), line.height + line.slope * mean.floor())

  distance = total(near, at => excesses[at].abs()) / count
  paired = near.filter(at => is_near.get(at + noise_lag) == true)
  pairs = total(paired, _ => 1.0)
  step = total(paired, at => (excesses[at + noise_lag] - excesses[at]).abs()) / pairs
  line.noise = at_least(
    if points_per_pair * pairs >= count {
      sigma_per_step * step
    } else {
      sigma_per_distance * distance
    },
    line.least_noise(),
  )
  line.doubt = at_least(errors_at_edge * line.noise / count.sqrt(), line.least_noise())
  (distance, leverage)
}

// NaN counts as infinite.
fn of_rank(values: [F32], rank: Int) -> F32 {
  values
    .map(value => if value.is_nan() { F32.infinity() } else { value })
    .sorted_by(value => value)[rank]
}
