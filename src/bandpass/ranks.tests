import random

fn expect_sorted_value(values: [F32], rank: Size) {
  var scratch = values + List.filled(width, F32(0))
  expect nth(edit scratch, values.size, rank) == values.sorted_by(value => value)[rank]
}

type Count = Int where 1 <= it <= 2000

test "it's the value that a sort would put there, even among ties" (count: Count, seed: u32) {
  var rng = random.new(seed)
  (kinds, infinite_share) = (1 << rng.below(14), each(0.0, 0.4))
  values = List.filled_by(count, _ => {
    value = F32(rng.below(kinds)) - 2.5
    if rng.chance(infinite_share) { value * F32.infinity() } else { value }
  })

  for rank in [0, rng.below(count), count / 2, count - 1] { expect_sorted_value(values, rank) }
}

test "it is at every rank of a list that rises, falls or repeats" {
  (count, step) = (each(1, 32, 33, 64, 65, 256), each(1, 255, 32))
  values = List.filled_by(count, at => F32(at * step % 256))
  for rank in 0..count { expect_sorted_value(values, rank) }
}
