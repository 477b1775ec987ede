// Lets a fitted line give way to one that suits a curved band better.

part of plain

// Returns the fitted line, unless part of the band strays from it, and another line is within half
// of the allowed error of that part and of most of the band.
pub fn second_look(row: [F32], line: Line, sigmas: [F32], error: F32) -> Line {
  size = 32 * row.size.ceil_div(32 * 16)
  groups = List
    .filled_by(row.size, at => at)
    .chunks(size)
    .map(group => { group.filter(at => (row[at] - line.at(at)).is_finite()) })

  floors = groups.map(group => floor_of(row, group, line, sigmas, error))
  present = List.filled_by(groups.size, at => at).filter(at => not groups[at].is_empty())
  strays = present.filter(at => {
    one = floors[at]
    one.excess.abs() > 0.6 * (error * line.between(one.place)) + 3.0 * one.sigma
      and (2.0 * one.count > F32(groups[at].size) or at == present.first() or at == present.last())
  })

  if strays.is_empty() { return line }
  (slack, steepest) = (line.least_noise(), error * line.height.abs() / 60.0)
  var best: Line? = none
  var most = 0.5 * total(List.filled_by(groups.size, at => at), at => F32(groups[at].size))
  for from in floors {
    for to in floors {
      slope = (to.high - from.low) / (to.place - from.place)
      bounded = if slope > steepest {
        steepest
      } else if slope < -steepest {
        -steepest
      } else {
        slope
      }

      lift = Line { center: from.place, height: from.low, slope: bounded }
      votes = floors.map(one => one.vote(lift, slack)).sum()
      if votes > most { (best, most) = (lift, votes) }
    }
  }

  lift = best else return line
  span = present[present.size - 1] - present[0] + 1
  if 2 * floors.count(one => one.is_held(lift, slack)) <= span { return line }
  up = raised(floors, line, lift, error, size)
  down = raised(floors.reversed(), line, lift, error, size).reversed()
  if not strays.any(at => floors[at].is_held(lift, slack) and not up[at] and not down[at]) {
    return line
  }

  Line { ..line, height: line.height + lift.between(line.center), slope: line.slope + lift.slope }
}

// The mean channel, excess and noise of the lowest cells of a group of channels. A line that's from
// `low` to `high` over the fitted one there is within half of the allowed error of them, and under
// `lowest`, they're over its limit.
data Floor { count: F32, place: F32, excess: F32, sigma: F32, lowest: F32, low: F32, high: F32 }

fn floor_of(row: [F32], channels: [Int], line: Line, sigmas: [F32], error: F32) -> Floor {
  excesses = List.filled_by(row.size, at => row[at] - line.at(at))
  near = channels.filter(at => excesses[at].abs() <= 8.0 * (error * line.at(at)) + 6.0 * sigmas[at])
  least = near.map(at => excesses[at]).sorted_by(excess => excess).first() else F32.nan()
  cells = near.filter(at => excesses[at] - least <= error * line.at(at) + 6.0 * sigmas[at])
  count = total(cells, _ => 1.0)
  (place, excess) = (total(cells, at => F32(at)) / count, total(cells, at => excesses[at]) / count)
  (quiet, sigma) = (line.between(place), total(cells, at => sigmas[at]) / count)
  (mean, doubt) = (quiet + excess, 4.0 * sigma / count.sqrt())
  Floor {
    count,
    place,
    excess,
    sigma,
    lowest: mean / (1.0 + error) - quiet,
    low: (mean - doubt) / (1.0 + 0.5 * error) - quiet,
    high: (mean + doubt) / (1.0 - 0.5 * error) - quiet,
  }
}

fn Floor.is_held(self, lift: Line, slack: F32) -> Bool {
  @low - slack <= lift.between(@place) <= @high + slack
}

fn Floor.vote(self, lift: Line, slack: F32) -> F32 {
  if @is_held(lift, slack) {
    @count
  } else if lift.between(@place) >= @lowest {
    -@count
  } else {
    0.0
  }
}

// Returns the floors that come after a jump up, and before the next jump down or gap.
fn raised(floors: [Floor], line: Line, lift: Line, error: F32, size: Int) -> List<Bool> {
  excesses = floors.map(one => one.excess - lift.between(one.place))
  var found: List<Bool> = [false]
  for at in 1..floors.size {
    rise = excesses[at] - excesses[at - 1]
    jump = 0.8 * (error * line.between(floors[at].place)) + 3.0 * floors[at].sigma
    is_next = (floors[at].place - floors[at - 1].place).abs() <= 1.5 * F32(size)
    found.push(is_next and (rise > jump or (found[at - 1] and rise >= -jump)))
  }

  found
}
