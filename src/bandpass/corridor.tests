import random
import ../common/lanes { strip_of }
import ../helpers { are_same, words_of }
import ../plain/plain { Line }
import ../survey/rounding { Rounded }
import ./open_band { OpenBand }

fn checked_with(level: Level, row: [F32], sigmas: [F32]) -> Level {
  (protected, rounded) = (words_of(row.map(_ => false)), List<Rounded>())
  band = OpenBand(row.size, protected, rounded)
  checked(level, band.row(0, row), 0.01, strip => strip_of(sigmas, strip))
}

const ones = List.filled(1024, F32(1))
const level_line = Level { center: 512.0, height: 1000.0, slope: 0.0 }

test "a line that follows one side of a curve gives way to one that's near all of it" {
  row = List.filled_by(1024, k => if 600 <= k < 900 {
    missing
  } else {
    F32(1000.0 + 5.0 * (F64(k) / 163.0).cos())
  })

  found = checked_with(Level { center: 256.0, height: 1000.0, slope: -0.02 }, row, ones)
  expect found.at(0.0).is_near(1000.0, 2.0) and found.at(1023.0).is_near(1000.0, 2.0)
}

test "a line isn't turned toward a steady satellite at the band's edge, though it could reach" {
  (extra, is_low) = (each(F32(11), 13.0, 15.0), each(false, true))
  row = List.filled_by(1024, k => if (if is_low { k } else { 1023 - k }) < 341 {
    1000.0 + extra
  } else {
    1000.0
  })

  expect checked_with(level_line, row, ones.map(_ => F32(0.1))).at(0.0) == 1000.0
}

type Channels = Int where 1 <= it <= 1500

test "it chooses the line that the plain version does" (
  channels: Channels,
  odd: List<F32>,
  seed: u32,
) {
  var rng = random.new(seed)
  (depth, turns, noise) = (6.0 * rng.float(), 9.0 * rng.float(), rng.float())
  (first, span) = (rng.below(channels), rng.below(channels / 2 + 1))
  (extra, odd_share) = ([missing, 12.0, 30.0, 1000.0][rng.below(4)], rng.float().powi(9))
  row = List.filled_by(channels, k => {
    if rng.chance(odd_share) { return rng.choice(odd) else missing }
    clean = F32(1000.0 + depth * (turns * F64(k) / F64(channels)).cos() + noise * rng.normal())
    if first <= k < first + span { clean + extra } else { clean }
  })

  sigmas = row.map(_ => F32(noise * (1.0 + rng.float())))
  (center, height) = (F32(rng.below(channels)), F32(1000.0 + 3.0 * rng.normal()))
  slope = F32(20.0 * rng.normal() / F64(channels))
  fast = checked_with(Level { center, height, slope }, row, sigmas)
  slow = plain.second_look(row, Line { center, height, slope }, sigmas, 0.01)
  expect are_same([fast.height, fast.slope], [slow.height, slow.slope])
}
