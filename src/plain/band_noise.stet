// Estimates the clean noise in each part of the band, for the test for `above_bandpass`.

part of plain

// Returns the clean noise of each channel, if enough of them show it.
pub fn noise_across(rows: Table, levels: [Line?], error: F32, block_times: Int) -> List<F32>? {
  sampled = sampled_levels(levels, block_times)
  pairs = List.filled_by(rows[0].size, channel => quiet_steps(rows, sampled, channel, error))
  steps = pairs.chunks(32).list().flat_map(group => {
    all = group.flatten()
    is_group_clean = is_clean(all) and all.count(step => step.is_finite()) >= 8
    group.map(own => if is_clean(own) and is_group_clean { median(own) } else { F32.nan() })
  })

  measured = List.filled_by(steps.size, at => at).filter(at => steps[at].is_finite())
  if measured.size < 32 { return none }
  sigmas = measured.map(channel => 1.0484 * median(around(steps, channel, 31)))
  List.filled_by(steps.size, channel => {
    next = measured.partition_point(other => other < channel)
    if next == measured.size { return sigmas[next - 1] }
    if next == 0 or measured[next] == channel { return sigmas[next] }
    share = F32(channel - measured[next - 1]) / F32(measured[next] - measured[next - 1])
    sigmas[next - 1] + (sigmas[next] - sigmas[next - 1]) * share
  })
}

// Returns the times that the noise across the band is measured at, each with its quiet level.
fn sampled_levels(levels: [Line?], block_times: Int) -> List<(Int, Line)> {
  reach = blocks_of(levels.size, block_times)[0].size
  fitted = List
    .filled_by(levels.size, time => levels[time].map(line => (time, line)))
    .filter_map(one => one)
  together = fitted.filter(((time, _)) => {
    levels[max(time - reach, 0)..min(time + reach + 1, levels.size)].count(line => line is not none)
      > 1
  })

  chosen = if together.is_empty() { fitted } else { together }
  count = min(chosen.size, 32)
  List.filled_by(count, at => chosen[at * chosen.size / count])
}

// Returns the step from a channel to the next but one, at each sampled time when both are usable.
// It's NaN unless their mean is quiet.
fn quiet_steps(rows: Table, sampled: [(Int, Line)], channel: Int, error: F32) -> List<F32> {
  sampled.filter_map(((time, line)) => {
    own = rows[time][channel] - line.at(channel)
    next = (try rows[time].get(channel + 2)) - line.at(channel + 2)
    if not (own + next).is_finite() { return none }
    is_quiet = -1.5 * line.at(channel) < own + next <= error * line.at(channel)
    if is_quiet { (next - own).abs() } else { F32.nan() }
  })
}

fn is_clean(steps: [F32]) -> Bool { 4 * steps.count(step => step.is_finite()) >= steps.size }
