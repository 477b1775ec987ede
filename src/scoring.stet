// Turns readings into scores: how far each one is above its background, as an integer.

import masks
import ./background { along }
import ./grid { Grid, not_finite }
import ./median { Lanes }
import ./sieve { Sieve, group_size }
import ./strips { Range, has_lane, width }
import ./survey { Survey }
import ./tile { Row, Tile, full_scale }

// Scores one tile. `pieces` has the levels, early slopes and late slopes of each strip, for each of
// the latest `slots` blocks, which are enough for any group of times.
pub type Scorer {
  first_strip: Size,
  units: List<Lanes>,
  slots: Size,
  pieces: List<Lanes>,
  blocks_begun: Size = 0,
}

// A reading that's `threshold` times its channel's noise above the background scores full_scale.
pub simd fn Scorer.new(
  surveyed: Survey,
  first_strip: Size,
  take sigmas: List<Lanes>,
  threshold: F32,
) -> Scorer {
  for edit lanes in sigmas {
    for k in 0..width { lanes[k] = unit(lanes[k], threshold) }
  }

  shortest = surveyed.blocks[0].size()
  slots = min(surveyed.blocks.size, if shortest >= group_size { 2 } else { group_size })
  pieces = List.filled(3 * slots * sigmas.size, [F32(0); width])
  Scorer { first_strip, units: sigmas, slots, pieces }
}

// Returns the power that one point of score stands for. It's never 0, so that a reading that equals
// its background scores 0 even if there's no noise.
inline fn unit(sigma: F32, threshold: F32) -> F32 {
  median.greater(sigma * (threshold / F32(full_scale)), F32.smallest_normal())
}

// Where the first strip's levels and slopes are for one time, and its offset in its block.
data Step { levels: Size, slopes: Size, offset: F32 }

// Scores the next stretch of times, and flags its blips and unusable cells.
pub fn Scorer.run(
  edit self,
  grid: Grid,
  surveyed: Survey,
  stretch: Range,
  edit tile: Tile,
  edit sifted: Sieve,
) {
  for time in stretch.start..min(stretch.end, grid.times) by group_size {
    count = min(group_size, grid.times - time)
    var steps = [Step { levels: 0, slopes: 0, offset: 0.0 }; group_size]
    for step in 0..count { steps[step] = @step_at(surveyed, time + step) }
    @score_group(grid, time, steps[..count], edit tile, edit sifted)
  }
}

fn Scorer.step_at(edit self, surveyed: Survey, time: Size) -> Step {
  if @blocks_begun == 0 or time == surveyed.blocks[@blocks_begun - 1].end { @begin_block(surveyed) }
  block = @blocks_begun - 1
  levels = block % @slots * 3 * @units.size
  offset = surveyed.blocks[block].offset(time)
  Step { levels, slopes: levels + if offset < 0.0 { 1 } else { 2 }, offset }
}

simd fn Scorer.begin_block(edit self, surveyed: Survey) {
  edit pieces = @pieces.chunk(@blocks_begun % @slots, 3 * @units.size)
  for strip in 0..@units.size {
    piece = surveyed.piece(@blocks_begun, @first_strip + strip)
    pieces[3 * strip] = piece.levels
    pieces[3 * strip + 1] = piece.early
    pieces[3 * strip + 2] = piece.late
  }

  @blocks_begun += 1
}

simd fn Scorer.score_group(
  self,
  grid: Grid,
  time: Size,
  steps: [Step],
  edit tile: Tile,
  edit sifted: Sieve,
) {
  var peaks_before = [u16(0); width]
  edit marks = tile.marks
  for strip, units in @units {
    edit rows = tile.scores[strip * tile.kept + time..][..group_size]
    at = strip * marks.pitch + time
    edit by_time = marks.by_time[at..at + group_size]
    edit by_frequency = marks.by_frequency[at..at + group_size]
    edit other = marks.other[at..at + group_size]
    pieces = @pieces[3 * strip..]
    grid.with_column(@first_strip + strip, time, steps.size, column => {
      for k, step in steps {
        column.prefetch(k)
        readings = column.readings(k)
        scores =
          score_row(readings, along(pieces[step.levels], pieces[step.slopes], step.offset), units)
        unusable = column.flags(k) | not_finite(readings)
        flagged = unusable | masks.bitmask_x32(lane => scores[lane] > full_scale)
        for lane in 0..width {
          rows[k][lane] = if has_lane(flagged, lane) { 0 } else { scores[lane] }
        }

        other[k] = unusable
        by_time[k] = flagged
        by_frequency[k] = flagged
      }
    })

    peaks = sifted.peaks.sums(rows)
    sifted.note_peaks(time, strip, peaks_before, peaks)
    peaks_before = peaks
  }
}

// Nothing is lost by the upper limit, since a cell that reaches it is flagged by itself. The lower
// one keeps a single dropout from hiding a long streak. NaN goes to the top, so a reading whose
// background overflowed is flagged.
inline fn score_row(readings: Lanes, expected: Lanes, units: Lanes) -> Row {
  var scores = [i16(0); width]
  for k in 0..width {
    exact = (readings[k] - expected[k]) / units[k]
    capped = if exact < F32(full_scale + 1) { exact } else { F32(full_scale + 1) }
    scores[k] = i16(capped.to_int_clamped(-full_scale, full_scale + 1))
  }

  scores
}
