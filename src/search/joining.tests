import random
import ../helpers { bits_of, blank_tile, mark }
import ../plain/plain

// Returns each line's anchors and joined cells. The lines all run along time, or all along
// frequency.
fn close_lines(lines: [List<Bool>], gap: Size, is_along_time: Bool) -> List<List<Bool>> {
  size = lines[0].size
  var tile = if is_along_time { blank_tile(size, lines.size) } else { blank_tile(lines.size, size) }
  for index, line in lines {
    for at, is_anchor in line {
      (time, channel) = if is_along_time { (at, index) } else { (index, at) }
      if is_anchor { mark(edit tile, time, channel, true, false) }
    }
  }

  var words = List<u32>(), registers = List<Words>()
  if is_along_time {
    for strip in 0..tile.strips { join_times(edit tile, strip, gap, edit words) }
  } else {
    for layer in 0..tile.layers() { join_channels(edit tile, layer, gap, edit registers) }
  }

  List.filled_by(lines.size, index => List.filled_by(size, at => {
    (time, channel) = if is_along_time { (at, index) } else { (index, at) }
    bits_of(tile.marks, tile.stride(), time, channel) != (false, false, false)
  }))
}

fn closed(line: Str, gap: Size) -> Text {
  lines: List<List<Bool>> = [line.bytes.map(byte => byte == '#')]
  found = close_lines(lines, gap, true)
  if close_lines(lines, gap, false) != found { return "the directions differ" }
  found[0].map(is_set => if is_set { "#" } else { "." }).join("")
}

test closed {
  ".#.#..#...#.", 0       => ".#.#..#...#."
  ".#.#..#...#.", 1       => ".###..#...#."
  ".#.#..#...#.", 2       => ".######...#."
  ".#.#..#...#.", 1 << 56 => ".##########."
  "..#..", 9              => "..#.."
  "", 3                   => ""
}

type Side = Int where 1 <= it <= 70
type LongSide = Int where 1 <= it <= 300

test "it fills what the plain version does" (count: Side, size: LongSide, gap: u8, seed: u32) {
  var rng = random.new(seed)
  share = rng.float().powi(3) / 2.0
  lines = List.filled_by(count, _ => List.filled_by(size, _ => rng.chance(share)))
  expected = lines.map(line => {
    gaps = plain.gaps(line, gap)
    List.filled_by(size, at => line[at] or gaps[at])
  })

  expect close_lines(lines, gap, true) == expected
  expect close_lines(lines, gap, false) == expected
}
