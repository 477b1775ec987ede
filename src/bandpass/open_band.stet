// The band as the test for `above_bandpass` reads it. The protected channels have no say in that
// test, and this is the one place that leaves them out.

import ../common/lanes { Lanes, missing, strip_of }
import ../common/spectrum
import ../common/strips { has_lane, width }
import ../survey/rounding { Rounded }

// `places` has each channel's index, to fit lines by. `rounded` is as in a Grid.
pub type OpenBand {
  pub readonly channels: Size,
  pub readonly places: List<Lanes>,
  protected: [u32],
  rounded: [Rounded],
} where places.size == channels.ceil_div(width) and protected.size == places.size

pub fn OpenBand.new(channels: Size, protected: [u32], rounded: [Rounded]) -> OpenBand {
  proved require protected.size == channels.ceil_div(width)
  claim result.channels == channels

  places = spectrum.in_strips(List.filled_by(channels, channel => F32(channel)))
  OpenBand { channels, places, protected, rounded }
}

pub fn OpenBand.strips(self) -> Size { @channels.ceil_div(width) }

// One time's relative readings.
pub type OpenRow {
  pub readonly readings: [F32],
  pub readonly places: [Lanes],
  time: Size,
  protected: [u32],
  rounded: [Rounded],
} where places.size == readings.size.ceil_div(width) and protected.size == places.size

pub inline fn OpenBand.row(self, time: Size, readings: [F32]) -> OpenRow {
  proved require readings.size == @channels

  OpenRow { readings, places: @places, time, protected: @protected, rounded: @rounded }
}

pub inline fn OpenRow.strips(self) -> Size { @places.size }

// Returns the readings that a strip's cells are judged by. They're missing where a cell is unusable
// or protected.
pub inline fn OpenRow.strip(self, strip: Size) -> Lanes {
  proved require strip < @strips()

  var lanes = strip_of(@readings, strip)
  word = @protected[strip]
  if word == 0 { return lanes }
  for k in 0..width {
    lanes[k] = if has_lane(word, k) { missing } else { lanes[k] }
  }

  lanes
}

// The same with any whole numbers dithered, to estimate a quiet level or a noise from.
pub inline fn OpenRow.dithered(self, strip: Size) -> Lanes {
  proved require strip < @strips()

  var lanes = @strip(strip)
  rounded = @rounded.get(strip) else return lanes
  for k in 0..width { lanes[k] = rounded.dithered(lanes[k], @time, strip, k) }
  lanes
}
