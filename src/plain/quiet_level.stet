// Fits a straight line to one time's clean channels.

part of plain

// A straight line across the band, and the noise of the channels that are near it. `doubt` is
// the least noise that any one channel is taken to have.
pub data Line { center: F32, height: F32, slope: F32, noise: F32 = 0.0, doubt: F32 = 0.0 }

fn Line.offset(self, channel: Int) -> F32 { F32(channel) - @center }

fn Line.at(self, channel: Int) -> F32 { @between(F32(channel)) }

fn Line.between(self, place: F32) -> F32 { @height + @slope * (place - @center) }

fn Line.least_noise(self) -> F32 { 1.4826 / 131_072.0 * @height.abs() }

// Returns a time's quiet level, given its relative readings, with NaN for those that have no say.
pub fn quiet_level(row: [F32], error: F32) -> Line? {
  channels = List.filled_by(row.size, at => at).filter(at => row[at].is_finite())
  (count, lag) = (channels.size, channels.size / 6)
  if count < 32 { return none }

  slopes = List.filled_by(count - lag, at => {
    (low, high) = (channels[at], channels[at + lag])
    (row[high] - row[low]) / (F32(high) - F32(low))
  })

  (center, slope) = (F32(channels[count / 2]), of_rank(slopes, slopes.size / 2))
  height = of_rank(channels.map(at => row[at] - slope * (F32(at) - center)), count / 2)
  var line = Line { center, height, slope }
  spread = of_rank(channels.map(at => (row[at] - line.at(at)).abs()), 2 * count / 5)
  var reach = at_least((1.5 + 48.0 / F32(count)) * spread, line.least_noise())
  var per_channel = F32(0)
  for _ in 0..3 {
    offsets = channels.map(at => line.offset(at))
    excesses = channels.map(at => row[at] - line.at(at))
    is_near = List.filled_by(count, at => {
      excesses[at].abs() <= at_least(per_channel * offsets[at].abs(), reach)
    })

    (distance, leverage) = refit(edit line, offsets, excesses, is_near)
    per_channel = 4.5 * line.noise / leverage.sqrt()
    most = 4.5 * line.noise + error * line.height.abs()
    reach = at_least(if 4.0 * distance < most { 4.0 * distance } else { most }, 4.5 * line.noise)
  }

  line
}

// Moves a line by least squares to the points that are near it. Returns their mean distance from
// it, and the sum of their squared offsets from their mean.
fn refit(edit line: Line, offsets: [F32], excesses: [F32], is_near: [Bool]) -> (F32, F32) {
  near = List.filled_by(is_near.size, at => at).filter(at => is_near[at])
  count = total(near, _ => 1.0)
  (offset_sum, excess_sum) = (total(near, at => offsets[at]), total(near, at => excesses[at]))
  mean = offset_sum / count
  squares = total(near, at => offsets[at] * offsets[at])
  leverage = at_least(squares - mean * offset_sum, 1e-5 * squares)
  turn = (total(near, at => offsets[at] * excesses[at]) - mean * excess_sum) / leverage
  line.height += excess_sum / count - turn * mean
  line.slope += turn
  (line.center, line.height) = (line.center + mean.floor(), line.height + line.slope * mean.floor())

  distance = total(near, at => excesses[at].abs()) / count
  paired = near.filter(at => is_near.get(at + 2) == true)
  pairs = total(paired, _ => 1.0)
  step = total(paired, at => (excesses[at + 2] - excesses[at]).abs()) / pairs
  line.noise = at_least(
    if 4.0 * pairs >= count { 0.8862 * step } else { 1.2533 * distance },
    line.least_noise(),
  )
  line.doubt = at_least(2.0 * line.noise / count.sqrt(), line.least_noise())
  (distance, leverage)
}

// NaN counts as infinite.
fn of_rank(values: [F32], rank: Int) -> F32 {
  values
    .map(value => if value.is_nan() { F32.infinity() } else { value })
    .sorted_by(value => value)[rank]
}
