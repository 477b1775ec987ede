// Turns a bandpass into what each channel is divided by, and divides the readings.

import ../common/grid { Grid }
import ../common/lanes { greater, lesser, missing }
import ../common/spectrum { Band }
import ../common/strips { has_lane, width }

inline fn is_calibrated(number: F32) -> Bool { (number > 0.0) & number.is_finite() }

// Returns what to divide each channel by: 1 if it's protected, and NaN if it's uncalibrated.
pub simd fn gains_of(bandpass: [F32], band: Band) -> List<F32> {
  proved require band.is_valid() and bandpass.size == band.channels
  claim result.size == bandpass.size

  var gains = copy bandpass
  set_protected(edit gains, band, missing)
  scale = scale_of(gains)
  for edit gain in gains {
    gain = if is_calibrated(gain) { greater(gain / scale, F32.smallest_normal()) } else { missing }
  }

  set_protected(edit gains, band, 1.0)
  gains
}

fn set_protected(edit values: [F32], band: Band, value: F32) {
  proved require band.is_valid() and values.size == band.channels

  for strip, word in band.protected {
    if word == 0 { continue }
    for k in 0..width {
      if has_lane(word, k) { values[strip * width + k] = value }
    }
  }
}

const fraction_bits = 23

// Returns 2 to the mean exponent of the calibrated numbers. Dividing them by that rounds nothing,
// and keeps the readings near their own size, whatever the bandpass's scale.
inline fn scale_of(numbers: [F32]) -> F32 {
  var sum = 0, count = 0
  for number in numbers {
    sum += if is_calibrated(number) { Int(max(number.bits() >> fraction_bits, 1)) } else { 0 }
    count += Int(is_calibrated(number))
  }

  if count == 0 { 1.0 } else { F32.from_bits(u32(sum / count) << fraction_bits) }
}

pub fn uncalibrated_in(gains: [F32]) -> List<Size> {
  claim every channel in result { channel < gains.size }

  var channels = List<Size>()
  for channel, gain in gains {
    if gain.is_nan() { channels.push(channel) }
  }

  channels
}

// Writes one time's relative readings. A cell that's known bad, isn't finite or is uncalibrated is
// missing.
pub inline fn divide(grid: Grid, time: Size, gains: [F32], edit row: [F32]) {
  proved require time < grid.times and gains.size == grid.channels and row.size == grid.channels

  for channel, reading in grid.power.chunk(time, grid.channels) {
    // A finite reading has to stay finite, or it would get the wrong reason.
    relative = greater(-F32.max_value(), lesser(F32.max_value(), reading / gains[channel]))
    row[channel] = if reading.is_finite() { relative } else { missing }
  }

  if grid.known_bad.is_empty() { return }
  for channel, is_bad in grid.known_bad.chunk(time, grid.channels) {
    row[channel] = if is_bad { missing } else { row[channel] }
  }
}
