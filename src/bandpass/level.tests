import random
import ../helpers { are_same, words_of }
import ../plain/plain
import ../survey/rounding { Rounded }
import ./open_band { OpenBand }

fn fitted(row: [F32], protected: [Bool], error: F32) -> Level? {
  var points = Points.new(row.size)

  // Whatever another time has left behind mustn't matter.
  _ = fit_with(edit points, row.map(_ => F32(1000)), row.map(_ => false), error)
  fit_with(edit points, row, protected, error)
}

fn fit_with(edit points: Points, row: [F32], protected: [Bool], error: F32) -> Level? {
  (words, rounded) = (words_of(protected), List<Rounded>())
  points.fit(OpenBand(row.size, words, rounded).row(0, row), error)
}

type Channels = Int where 1 <= it <= 700

test "the line and the noise are the plain version's" (
  channels: Channels,
  odd: List<F32>,
  seed: u32,
) {
  var rng = random.new(seed)
  (slope, share, error) = (rng.normal(), rng.float().powi(3), F32(rng.float().powi(9)))
  row = List.filled_by(channels, at => {
    if rng.chance(share) { return rng.choice(odd) else missing }
    F32(1000.0 + slope * F64(at) + rng.normal() + 50.0 * rng.float().powi(9))
  })

  protected = row.map(_ => rng.chance(share / 2.0))
  open = List.filled_by(channels, at => if protected[at] { missing } else { row[at] })
  match (fitted(row, protected, error), plain.quiet_level(open, error)) {
    (some(fast), some(slow)) => {
      expect are_same(
        [fast.center, fast.height, fast.slope],
        [slow.center, slow.height, slow.slope],
      )
      expect are_same([fast.noise, fast.doubt], [slow.noise, slow.doubt])
    }
    (fast, slow) => expect fast is none and slow is none
  }
}

test "it takes 32 usable, unprotected channels" {
  row = List.filled_by(40, at => if at < 4 { missing } else { 7.0 })
  expect fitted(row, List.filled_by(40, at => at >= 36), 0.0)?.height == 7.0
  expect fitted(row, List.filled_by(40, at => at >= 35), 0.0) is none
}

test "a third of the band moves neither the line nor the noise, wherever it lies" {
  (run, place, is_flickering) = (each(1, 2, 16, 100, 400), each(0..3), each(false, true))
  var rng = random.new(run)
  row = List.filled_by(1200, at => {
    extra = 30.0 + if is_flickering { 1e6 * rng.float() } else { 0.0 }
    F32(1000.0 + F64(at) + rng.normal() + if at / run % 3 == place { extra } else { 0.0 })
  })

  level = fitted(row, row.map(_ => false), 0.01) else panic("there are enough channels")
  expect level.at(0.0).is_near(1000.0, 0.5) and level.at(1200.0).is_near(2200.0, 0.5)
  expect 0.85 < level.noise < 1.15
}
