import random
import ../helpers { are_same }
import ../plain/plain

test "each row's median is the plain version's" (count: u8, seed: u32) {
  var rng = random.new(seed)
  missing_share = rng.float()
  var rows = List.filled(count, [missing; width])
  for edit row in rows {
    for k in 0..width {
      if not rng.chance(missing_share) { row[k] = F32(rng.normal()) }
    }
  }

  expect are_same(medians_across(rows), rows.map(row => plain.median(row)))
}
