import ./helpers { bits_of, blank_tile }
import ./settings { Settings }
import ./spectrum { Band }

fn survey_of(grid: Grid, protected: [Bool], block_times: Size) -> Survey {
  words = strips.words_of(protected)
  Survey.of(
    grid,
    Band { channels: grid.channels, protected: words, reach: 8 },
    Settings { block_times },
  )
}

// Scores a grid whose noise is 2, at a threshold of 4.
fn score(grid: Grid, surveyed: Survey) -> Tile {
  var tile = blank_tile(grid.times, grid.channels), sifted = Sieve.new(tile, [], 4.0)
  var scorer = Scorer.new(surveyed, 0, List.filled(grid.strips(), [2.0; width]), 4.0)
  scorer.run(grid, surveyed, Range { start: 0, end: grid.times }, edit tile, edit sifted)
  tile
}

test "scores are in 8192ths of the threshold, within limits" {
  power: List<F32> = [50.0, 54.0, 58.0, 58.001, 1e38, 46.0, -1e38, F32.nan(), 99.0]
  known_bad = List.filled_by(9, channel => channel == 8)
  level = List.filled(9, F32(50))
  flat = Grid { power: level, known_bad, times: 1, channels: 9 }
  pieces = survey_of(flat, List.filled(9, false), 64)

  // Blips and unusable cells are flagged at once, and their scores are dropped.
  tile = score(Grid { ..flat, power }, pieces)
  expect tile.scores[0][..9] == [0, 4096, 8192, 0, 0, -4096, -8192, 0, 0]
  channels = List.filled_by(9, channel => channel)
  expect channels.filter(channel => bits_of(tile.marks, 0, channel) == (true, true, false))
    == [3, 4]
  expect channels.filter(channel => bits_of(tile.marks, 0, channel) == (true, true, true)) == [7, 8]
}

test "each time is scored against its own block's background" {
  // The level steps up by the threshold in every block of 10, and each channel is protected.
  power = List.filled_by(70 * 40, at => F32(8 * (at / 400) + at % 40))
  known_bad = List.filled(power.size, false)
  grid = Grid { power, known_bad, times: 70, channels: 40 }
  pieces = survey_of(grid, List.filled(40, true), 10)
  tile = score(grid, pieces)
  for time in 0..70 {
    expected = F64(8192) * (4.5 - F64(time % 10)) / 10.0
    for channel in 0..40 {
      expect (F64(tile.scores[channel / 32 * tile.kept + time][channel % 32]) - expected).abs()
        < 1.0
    }
  }
}
