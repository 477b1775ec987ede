import ./helpers { positions_in }
import ./settings { Settings }
import ./spectrum { Band }

fn survey_of(grid: Grid, protected: [Bool], block_times: Size) -> Survey {
  words = strips.words_of(protected)
  Survey.of(
    grid,
    Band { channels: grid.channels, protected: words, reach: 8 },
    Settings { block_times },
  )
}

test "scores are in 8192ths of the threshold, within limits" {
  power: List<F32> = [50.0, 54.0, 58.0, 58.001, 1e38, 46.0, -1e38, F32.nan(), 99.0]
  known_bad = List.filled_by(9, channel => channel == 8)
  level = List.filled(9, F32(50))
  flat = Grid { power: level, known_bad, times: 1, channels: 9 }
  pieces = survey_of(flat, List.filled(9, false), 64)

  scored = score(Grid { ..flat, power }, pieces, [[2.0; width]], 4.0)
  expect scored.scores.strip(0).map(row => row[0])
    == [0, 4096, 8192, 8193, 8193, -4096, -8192, 0, 0]
  expect positions_in(scored.unusable, 0) == [7, 8]
}

test "each time is scored against its own block's background" {
  // The level steps up by the threshold in every block of 10, and each channel is protected.
  power = List.filled_by(70 * 40, at => F32(8 * (at / 400) + at % 40))
  known_bad = List.filled(power.size, false)
  grid = Grid { power, known_bad, times: 70, channels: 40 }
  pieces = survey_of(grid, List.filled(40, true), 10)
  scores = score(grid, pieces, List.filled(2, [2.0; width]), 4.0).scores
  for time in 0..70 {
    expected = F64(8192) * (4.5 - F64(time % 10)) / 10.0
    for row in scores.strip(time / 32) { expect (F64(row[time % 32]) - expected).abs() < 1.0 }
  }
}
