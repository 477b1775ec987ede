import ../common/grid
import ../common/spectrum { Band }
import ../common/strips
import ../helpers { bits_of, score_of, words_of }
import ../settings { Settings }
import ../sieve/sieve
import ../survey/survey
import ./tile

fn survey_of(grid: grid.Grid, protected: [Bool], block_times: Size) -> survey.Survey {
  words = words_of(protected)
  survey.Survey.of(
    grid,
    Band { channels: grid.channels, protected: words, reach: 8 },
    Settings { block_times },
  )
}

// Scores a grid whose noise is 2, at a threshold of 4.
fn score(grid: grid.Grid, surveyed: survey.Survey) -> tile.Tile {
  protected = List.filled(grid.strips(), u32(0))
  var tile = Tile.new(grid.times, grid.channels, protected, grid.times)
  var sifted = Sieve.new(tile, [], 4.0)
  sigmas = List.filled(grid.strips(), [F32(2); width])
  var scorer = Scorer.new(surveyed, Range { start: 0, end: grid.strips() }, sigmas, 4.0)
  for layer in 0..tile.layers() { scorer.run(grid, surveyed, layer, edit tile, edit sifted) }
  tile
}

test "scores are in 8192ths of the threshold, within limits" {
  power: List<F32> = [50.0, 54.0, 58.0, 58.001, 1e38, 46.0, -1e38, F32.nan(), 99.0]
  known_bad = List.filled_by(9, channel => channel == 8)
  level = List.filled_by(9, channel => if channel == 7 { F32.nan() } else { 50.0 })
  flat = grid.Grid { power: level, known_bad, times: 1, channels: 9 }
  pieces = survey_of(flat, List.filled(9, false), 64)

  tile = score(grid.Grid { ..flat, power }, pieces)
  expect tile.scores[0][0][..7] == [0, 4096, 8192, 8193, 8193, -4096, -8192]
  channels = List.filled_by(9, channel => channel)
  expect channels.filter(channel => bits_of(tile.marks, 2, 0, channel) == (true, true, false))
    == [3, 4]
  expect channels.filter(channel => bits_of(tile.marks, 2, 0, channel) == (true, true, true))
    == [7, 8]
}

test "each time is scored against its own block's background" {
  // The level steps up by the threshold in every block of 10, and each channel is protected.
  power = List.filled_by(70 * 40, at => F32(8 * (at / 400) + at % 40))
  known_bad = List.filled(power.size, false)
  grid = grid.Grid { power, known_bad, times: 70, channels: 40 }
  pieces = survey_of(grid, List.filled(40, true), 10)
  tile = score(grid, pieces)
  for time in 0..70 {
    expected = F64(8192) * (4.5 - F64(time % 10)) / 10.0
    for channel in 0..40 {
      expect (F64(score_of(tile, time, channel)) - expected).abs() < 1.0
    }
  }
}
