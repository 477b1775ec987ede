// Runs the windows, shortest first, along time and then frequency. Each pass leaves out all that
// the passes before it flagged, in either direction.

import ./joining
import ./scoring { Scored }
import ./settings { Settings }
import ./strips { Cells }
import ./windows { Length, Window, full_scale }

// These are laid out along time, and no cell is in two of them.
pub data Found {
  unusable: Cells,
  blips: Cells,
  time_runs: Cells,
  frequency_runs: Cells,
  joined: Cells,
}

// Returns the windows of 2, 4, 8 cells and so on. Each doubling divides the threshold by `falloff`.
pub fn ladder(longest: Length, falloff: F64) -> List<Window> {
  var steps = List<Window>(), length = 2, threshold = F64(full_scale)
  while length <= longest {
    threshold /= falloff
    steps.push(Window { length, threshold: threshold.to_int() else panic("falloff is over 1") })
    length *= 2
  }

  steps
}

pub fn run(scored: Scored, protected: [Bool], settings: Settings) -> Found {
  time_scores = scored.scores.transposed()
  unusable = scored.unusable.transposed()
  var flagged = copy unusable, blips = Cells.empty(unusable.shape)
  windows.slide(time_scores, Window { length: 1, threshold: full_scale }, edit flagged, edit blips)

  // To a frequency window, a protected channel looks flagged. So it's neither summed nor marked.
  lines = Cells.of_positions(scored.scores.shape, protected)
  var hidden = copy lines
  hidden.add_transposed(flagged)

  var time_runs = Cells.empty(flagged.shape), frequency_runs = Cells.empty(hidden.shape)
  for window in ladder(settings.longest_window, settings.falloff) {
    windows.slide(time_scores, window, edit flagged, edit time_runs)
    hidden.add_transposed(time_runs)
    windows.slide(scored.scores, window, edit hidden, edit frequency_runs)
    flagged.add_transposed(frequency_runs)
  }

  joined = join(flagged, unusable, lines, settings)
  Found { unusable, blips, time_runs, frequency_runs: frequency_runs.transposed(), joined }
}

// Returns the unflagged cells in short gaps between the interference that was found. Both
// directions start from the same flags, so one join never leads to another.
fn join(flagged: Cells, unusable: Cells, lines: Cells, settings: Settings) -> Cells {
  var anchors = copy flagged
  anchors.remove(unusable)

  var outside_lines = anchors.transposed()
  outside_lines.remove(lines)
  var across = joining.close_gaps(outside_lines, settings.join_channels)
  across.remove(lines)

  var joined = joining.close_gaps(anchors, settings.join_times)
  joined.add_transposed(across)
  joined.remove(flagged)
  joined
}
