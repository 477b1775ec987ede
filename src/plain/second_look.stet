// Lets a fitted line give way to one that suits a curved band better.

part of plain

// The band is cut into up to this many parts, each of whole groups.
const most_parts = 16

// A fit is never off by this many times the allowed error, so what's further from it isn't clean.
const most_errors: F32 = 8.0

// Nor is its slope off by more than the allowed error in this many channels, since a curve with a
// period of 200 channels is no steeper.
const channels_per_error: F32 = 60.0

// A part's floor is its cells that are within the allowed error and this much noise of its lowest.
const sigmas_in_floor: F32 = 6.0

// A floor's mean may be off by chance, by up to this many of its standard errors.
const standard_errors: F32 = 4.0

// A floor strays if it's this share of the allowed error from the fitted line, which is a little
// more than the half that a smooth error may be. It jumps if it's the second share over the floor
// before it. The noise adds this many standard deviations to each.
const share_to_stray: F32 = 0.6
const share_to_jump: F32 = 0.8
const sigmas_of_margin: F32 = 3.0

// Floors that are more than this many parts apart have a gap between them.
const parts_in_gap: F32 = 1.5

// Returns the fitted line, unless part of the band strays from it, and another line is within half
// of the allowed error of that part and of most of the band.
pub fn second_look(row: [F32], line: Line, sigmas: [F32], error: F32) -> Line {
  size = group_size * row.size.ceil_div(group_size * most_parts)
  parts = List
    .filled_by(row.size, at => at)
    .chunks(size)
    .map(channels => channels.filter(at => (row[at] - line.at(at)).is_finite()))

  floors = parts.map(channels => floor_of(row, channels, line, sigmas, error))
  present = List.filled_by(parts.size, at => at).filter(at => not parts[at].is_empty())
  strays = present.filter(at => {
    one = floors[at]
    one.excess.abs()
        > share_to_stray * (error * line.between(one.place)) + sigmas_of_margin * one.sigma
      and (2.0 * one.count > F32(parts[at].size) or at == present.first() or at == present.last())
  })

  if strays.is_empty() { return line }
  (slack, steepest) = (line.least_noise(), error * line.height.abs() / channels_per_error)
  usable = total(List.filled_by(parts.size, at => at), at => F32(parts[at].size))
  lift = best_lift(floors, usable, steepest, slack) else return line
  span = present[present.size - 1] - present[0] + 1
  if 2 * floors.count(one => one.is_held(lift, slack)) <= span { return line }
  up = raised(floors, line, lift, error, size)
  down = raised(floors.reversed(), line, lift, error, size).reversed()
  if not strays.any(at => floors[at].is_held(lift, slack) and not up[at] and not down[at]) {
    return line
  }

  Line { ..line, height: line.height + lift.at(line.center), slope: line.slope + lift.slope }
}

// A change to a line, which adds `height` at `center`.
data Lift { center: F32, height: F32, slope: F32 }

fn Lift.at(self, place: F32) -> F32 { @height + @slope * (place - @center) }

// Tries each lift from the low of one floor to the high of another. Returns the one with the most
// votes, if that's over half of the usable cells.
fn best_lift(floors: [Floor], usable: F32, steepest: F32, slack: F32) -> Lift? {
  var best: Lift? = none, most = 0.5 * usable
  for from in floors {
    for to in floors {
      slope = (to.high - from.low) / (to.place - from.place)
      bounded = if slope > steepest {
        steepest
      } else if slope < -steepest {
        -steepest
      } else {
        slope
      }

      lift = Lift { center: from.place, height: from.low, slope: bounded }
      votes = floors.map(one => one.vote(lift, slack)).sum()
      if votes > most { (best, most) = (lift, votes) }
    }
  }

  best
}

// The mean channel, excess and noise of the lowest cells of one part of the band. A line that's
// from `low` to `high` over the fitted one there is within half of the allowed error of them, and
// under `lowest`, they're over its limit.
data Floor { count: F32, place: F32, excess: F32, sigma: F32, lowest: F32, low: F32, high: F32 }

fn floor_of(row: [F32], channels: [Int], line: Line, sigmas: [F32], error: F32) -> Floor {
  excesses = List.filled_by(row.size, at => row[at] - line.at(at))
  near = channels.filter(
    at => excesses[at].abs() <= most_errors * (error * line.at(at)) + sigmas_in_floor * sigmas[at]
  )
  least = near.map(at => excesses[at]).sorted_by(excess => excess).first() else F32.nan()
  cells =
    near.filter(at => excesses[at] - least <= error * line.at(at) + sigmas_in_floor * sigmas[at])
  count = total(cells, _ => 1.0)
  (place, excess) = (total(cells, at => F32(at)) / count, total(cells, at => excesses[at]) / count)
  (quiet, sigma) = (line.between(place), total(cells, at => sigmas[at]) / count)
  (mean, doubt) = (quiet + excess, standard_errors * sigma / count.sqrt())
  Floor {
    count,
    place,
    excess,
    sigma,
    lowest: mean / (1.0 + error) - quiet,
    low: (mean - doubt) / (1.0 + 0.5 * error) - quiet,
    high: (mean + doubt) / (1.0 - 0.5 * error) - quiet,
  }
}

fn Floor.is_held(self, lift: Lift, slack: F32) -> Bool {
  @low - slack <= lift.at(@place) <= @high + slack
}

fn Floor.vote(self, lift: Lift, slack: F32) -> F32 {
  if @is_held(lift, slack) { @count } else if lift.at(@place) >= @lowest { -@count } else { 0.0 }
}

// Returns the floors that come after a jump up, and before the next jump down or gap.
fn raised(floors: [Floor], line: Line, lift: Lift, error: F32, size: Int) -> List<Bool> {
  excesses = floors.map(one => one.excess - lift.at(one.place))
  var found: List<Bool> = [false]
  for at in 1..floors.size {
    rise = excesses[at] - excesses[at - 1]
    jump =
      share_to_jump * (error * line.between(floors[at].place)) + sigmas_of_margin * floors[at].sigma
    is_next = (floors[at].place - floors[at - 1].place).abs() <= parts_in_gap * F32(size)
    found.push(is_next and (rise > jump or (found[at - 1] and rise >= -jump)))
  }

  found
}
