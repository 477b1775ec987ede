// The test for `above_bandpass`.

part of plain

// Returns the cells of each time that are too far above its quiet level.
fn above_bandpass(relative: Relative, protected: [Bool], settings: Settings) -> List<List<Bool>> {
  if settings.bandpass is none { return relative.readings.map(row => row.map(_ => false)) }
  error = settings.bandpass_error
  dithered = relative.dithered.map(row => without(row, protected))
  levels = dithered.map(row => quiet_level(row, error))
  estimated = noise_across(dithered, levels, error, settings.block_times)
  List.filled_by(levels.size, time => {
    row = without(relative.readings[time], protected)
    line = levels[time] else return row.map(_ => false)
    sigmas = relative.noise
      else estimated.map(all => all.map(sigma => at_least(sigma, line.doubt)))
      else row.map(_ => line.noise)
    final = second_look(row, line, sigmas, error)
    List.filled_by(row.size, channel => {
      level = final.at(channel)
      level > 0.0 and row[channel] - level > error * level + settings.threshold * sigmas[channel]
    })
  })
}
