// Estimates the clean noise in each part of the band, for the test for `above_bandpass`.

part of plain

// The noise is measured at up to this many times, and pooled over this many channels on each side.
const most_noise_times = 32
const noise_reach = 31

// A pair whose excesses add up to this many levels under the line has a mean of a quarter of the
// level, and is a dropout.
const levels_in_dropout: F32 = 1.5

// Half or more of clean pairs are quiet. Under one in this many are just a satellite's low points.
const pairs_per_quiet = 4

// A group with fewer quiet pairs than this, at all those times together, isn't measured.
const least_pairs = 8

// Gaussian noise has a standard deviation of this many times the median distance between two
// values.
const sigma_per_median_step: F32 = 1.0484

// Returns the clean noise of each channel, if enough of them show it.
pub fn noise_across(rows: Table, levels: [Line?], error: F32, block_times: Int) -> List<F32>? {
  sampled = sampled_levels(levels, block_times)
  pairs = List.filled_by(rows[0].size, channel => quiet_steps(rows, sampled, channel, error))
  steps = pairs.chunks(group_size).list().flat_map(group => {
    all = group.flatten()
    is_group_clean = is_clean(all) and all.count(step => step.is_finite()) >= least_pairs
    group.map(own => if is_clean(own) and is_group_clean { median(own) } else { F32.nan() })
  })

  measured = List.filled_by(steps.size, at => at).filter(at => steps[at].is_finite())
  if measured.size < least_channels { return none }
  sigmas =
    measured.map(channel => sigma_per_median_step * median(around(steps, channel, noise_reach)))
  List.filled_by(steps.size, channel => {
    next = measured.partition_point(other => other < channel)
    if next == measured.size { return sigmas[next - 1] }
    if next == 0 or measured[next] == channel { return sigmas[next] }
    share = F32(channel - measured[next - 1]) / F32(measured[next] - measured[next - 1])
    sigmas[next - 1] + (sigmas[next] - sigmas[next - 1]) * share
  })
}

// Returns the times that the noise across the band is measured at, each with its quiet level.
fn sampled_levels(levels: [Line?], block_times: Int) -> List<(Int, Line)> {
  reach = blocks_of(levels.size, block_times)[0].size
  fitted = List
    .filled_by(levels.size, time => levels[time].map(line => (time, line)))
    .filter_map(one => one)
  together = fitted.filter(((time, _)) => {
    levels[max(time - reach, 0)..min(time + reach + 1, levels.size)].count(line => line is not none)
      > 1
  })

  chosen = if together.is_empty() { fitted } else { together }
  count = min(chosen.size, most_noise_times)
  List.filled_by(count, at => chosen[at * chosen.size / count])
}

// Returns the step from a channel to the next but one, at each sampled time when both are usable.
// It's NaN unless their mean is quiet.
fn quiet_steps(rows: Table, sampled: [(Int, Line)], channel: Int, error: F32) -> List<F32> {
  sampled.filter_map(((time, line)) => {
    own = rows[time][channel] - line.at(channel)
    next = (try rows[time].get(channel + noise_lag)) - line.at(channel + noise_lag)
    if not (own + next).is_finite() { return none }
    is_quiet = -levels_in_dropout * line.at(channel) < own + next <= error * line.at(channel)
    if is_quiet { (next - own).abs() } else { F32.nan() }
  })
}

fn is_clean(steps: [F32]) -> Bool {
  pairs_per_quiet * steps.count(step => step.is_finite()) >= steps.size
}
