// Measures how much the band rises from each channel to the next.
//
// A rise is taken between two channels on either side, which are some way apart. Two neighbors
// would give mostly noise, and nothing at all if one of them were missing.

import masks
import ./lanes { Lanes, load, missing }
import ./strips { width }

// A wider pair has less noise, but more of those straddle the edge of a streak. A slope's error is
// carried as far as the reach, so the distance grows with that. It's odd, so that the pair
// is centered.
inline fn usual_distance(reach: Size) -> Size { max(reach / 12 * 2 + 1, 5) }

// Returns the rises of the strip that starts at `at`. Each is from the first pair that has both its
// values, trying those from the usual distance up to `reach`, and then the closer ones.
pub inline fn of_strip(values: [F32], at: Size, reach: Size) -> Lanes {
  proved require reach <= at and at + width + reach <= values.size

  var lows = [missing; width], changes = [missing; width], distances = [missing; width]
  closer = min(usual_distance(reach) - 1, reach)
  for tried in 0..reach {
    distance = if tried < reach - closer { closer + tried + 1 } else { closer + tried + 1 - reach }
    start = at - (distance - 1) / 2
    (low, high) = (load(values, start), load(values, start + distance))
    for k in 0..width {
      is_found = changes[k].is_finite()
      lows[k] = if is_found { lows[k] } else { low[k] }
      distances[k] = if is_found { distances[k] } else { F32(distance) }
      changes[k] = if is_found { changes[k] } else { high[k] - low[k] }
    }

    if masks.bitmask_x32(k => not changes[k].is_finite()) == 0 { break }
  }

  // A rise is rounded as a level would be, so that sums of them are usually exact.
  for k in 0..width { changes[k] = (lows[k] + changes[k] / distances[k]) - lows[k] }
  changes
}
