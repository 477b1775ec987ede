import random
import ./helpers { cells_where }
import ./plain
import ./strips { Shape }

fn closed(line: Str, gap: Size) -> Text {
  anchors = cells_where(Shape { lanes: 1, positions: line.size }, (_, at) => line[at] == '#')
  close_gaps(anchors, gap).strip(0).map(word => if word == 0 { "." } else { "#" }).join("")
}

test closed {
  ".#.#..#...#.", 0       => ".#.#..#...#."
  ".#.#..#...#.", 1       => ".###..#...#."
  ".#.#..#...#.", 2       => ".######...#."
  ".#.#..#...#.", 1 << 56 => ".##########."
  "..#..", 9              => "..#.."
}

type Side = Int where 1 <= it <= 70

test "it fills what the plain version does" (lanes: Side, positions: Side, gap: u8, seed: u32) {
  var rng = random.new(seed)
  share = rng.float() / 2.0
  lines = List.filled_by(lanes, _ => List.filled_by(positions, _ => rng.chance(share)))
  gaps = lines.map(line => plain.gaps(line, gap))
  shape = Shape { lanes, positions }
  expected = cells_where(shape, (lane, at) => lines[lane][at] or gaps[lane][at])
  expect close_gaps(cells_where(shape, (lane, at) => lines[lane][at]), gap) == expected
}
