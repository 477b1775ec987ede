import random
import ../plain/plain

fn median_of(values: [F32]) -> F32 {
  var rows = scratch(values.size)
  for at, value in values { rows[at][0] = value }
  of_rows(edit rows, values.size)[0]
}

test "it's the middle value, or halfway between two" {
  expect median_of([7.0]) == 7.0
  expect median_of([9.0, 1.0, 4.0]) == 4.0
  expect median_of([9.0, 1.0, 4.0, 2.0]) == 3.0
  expect median_of([F32.max_value(), F32.max_value()]) == F32.max_value()
}

test "values that aren't finite are left out" {
  expect median_of([missing, 9.0, F32.infinity(), 1.0, -F32.infinity()]) == 5.0
  expect median_of([missing, missing, missing]).is_nan()
  expect median_of([]).is_nan()
}

test "every size up to 140 gives the plain medians" {
  var rng = random.new(1), rows = scratch(140)
  for count in 1..=140 {
    // Later lanes have more values missing, and odd ones have many ties.
    lanes = List.filled_by(width, k => List.filled_by(count, _ => {
      value = F32(rng.below(if k % 2 == 1 { 9 } else { 100_000 }))
      if rng.below(width) < k { missing } else { value }
    }))

    for at in 0..count {
      for k in 0..width { rows[at][k] = lanes[k][at] }
    }

    medians = of_rows(edit rows, count)
    for k in 0..width { expect medians[k].bits() == plain.median(lanes[k]).bits() }
  }
}

test "each network touches all of its wires" {
  tables = [
    (2, networks.for_2),
    (8, networks.for_8),
    (16, networks.for_16),
    (24, networks.for_24),
    (32, networks.for_32),
    (36, networks.for_36),
    (40, networks.for_40),
    (44, networks.for_44),
    (48, networks.for_48),
    (52, networks.for_52),
    (56, networks.for_56),
    (60, networks.for_60),
    (64, networks.for_64),
  ]

  for (size, network) in tables {
    wires = Set.of(network.map(pair => Int(pair.low)) + network.map(pair => Int(pair.high)))
    expect wires.keys().sorted() == List.filled_by(size, wire => wire)
  }
}

test "a network is seldom wrong, and then the answer still isn't" {
  var rng = random.new(1), rows = scratch(64), wrong = 0
  for _ in 0..300 {
    for k in 0..width {
      var values = List.filled_by(64, at => F32(at))
      rng.shuffle(edit values)
      for at, value in values { rows[at][k] = value }
    }

    right = Middle { below: [31.0; width], above: [32.0; width] }
    wrong += Int(by_network<64>(rows, networks.for_64) != right)
    expect middle_of(rows) == right
  }

  expect 0 < wrong < 15
}
