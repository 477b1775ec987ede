// Runs the windows, shortest first, along time and then frequency. Each pass leaves out all that
// the passes before it flagged, in either direction.

import ./scoring { Scored }
import ./strips { Cells }
import ./windows { Length, Window, full_scale }

// These are laid out along time, and no cell is in two of them.
pub data Found { unusable: Cells, blips: Cells, time_runs: Cells, frequency_runs: Cells }

// Returns the windows of 2, 4, 8 cells and so on. Each doubling divides the threshold by `falloff`.
pub fn ladder(longest: Length, falloff: F64) -> List<Window> {
  var steps = List<Window>(), length = 2, threshold = F64(full_scale)
  while length <= longest {
    threshold /= falloff
    steps.push(Window { length, threshold: threshold.to_int() else panic("falloff is over 1") })
    length *= 2
  }

  steps
}

pub fn run(scored: Scored, protected: [Bool], steps: [Window]) -> Found {
  time_scores = scored.scores.transposed()
  unusable = scored.unusable.transposed()
  var time_runs = Cells.empty(unusable.shape), frequency_runs = Cells.empty(scored.scores.shape)
  blips =
    windows.slide(time_scores, unusable, time_runs, Window { length: 1, threshold: full_scale })

  var flagged = copy unusable
  flagged.add(blips)

  // To a frequency window, a protected channel looks flagged. So it's neither summed nor marked.
  var hidden = flagged.transposed()
  hidden.fill_positions(protected)

  for window in steps {
    along_time = windows.slide(time_scores, flagged, time_runs, window)
    time_runs.add(along_time)
    flagged.add(along_time)
    hidden.add(along_time.transposed())

    along_frequency = windows.slide(scored.scores, hidden, frequency_runs, window)
    frequency_runs.add(along_frequency)
    hidden.add(along_frequency)
    flagged.add(along_frequency.transposed())
  }

  Found { unusable, blips, time_runs, frequency_runs: frequency_runs.transposed() }
}
