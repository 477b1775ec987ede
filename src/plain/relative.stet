// Divides the readings by the bandpass. Without one, they're divided by 1.

part of plain

// The exponent of the smallest normal F32.
const least_exponent = -126

// Cells are judged by their `readings`, and every estimate is made from the `dithered` ones. Both
// have NaN where a cell is unusable. `noise` is any that was given.
data Relative { readings: Table, dithered: Table, noise: List<F32>? }

fn Relative.of(own: Table, protected: [Bool], settings: Settings) -> Relative {
  gains = settings.bandpass.map(all => gains_of(all, protected)) else protected.map(_ => F32(1))
  steps = divided(rounding_steps(own, protected, gains, settings.block_times), gains)
  rows = own.map(row => divided(row, gains).map(within_range))
  dithered = List.filled_by(rows.size, time => dither(rows[time], time, steps, protected))
  Relative { readings: rows, dithered, noise: settings.noise.map(all => divided(all, gains)) }
}

// Returns the usable readings, with NaN for the rest.
pub fn readings(power: [F32], known_bad: [Bool], channels: Int) -> Table {
  List.filled_by(power.size / channels, time => List.filled_by(channels, channel => {
    at = time * channels + channel
    if known_bad[at] or not power[at].is_finite() { F32.nan() } else { power[at] }
  }))
}

// Returns what each channel is divided by, or NaN if it's uncalibrated. The bandpass is first
// scaled by a power of two, so that its mean exponent is 0.
fn gains_of(bandpass: [F32], protected: [Bool]) -> List<F32> {
  numbers = without(bandpass, bandpass.map(number => not (0.0 < number < F32.infinity())))
  exponents = without(numbers, protected)
    .filter(number => number.is_finite())
    .map(number => max(number.frexp().1 - 1, least_exponent))
  mean = exponents.sum().floor_div(max(exponents.size, 1))
  List.filled_by(numbers.size, channel => {
    if protected[channel] { return 1.0 }
    gain = numbers[channel].ldexp(-mean)
    if gain < F32.smallest_normal() { F32.smallest_normal() } else { gain }
  })
}

fn divided(values: [F32], gains: [F32]) -> List<F32> {
  List.filled_by(values.size, channel => values[channel] / gains[channel])
}

fn within_range(value: F32) -> F32 {
  if value.abs() == F32.infinity() { F32.max_value().copysign(value) } else { value }
}
