// Sums over octets, which are 8 cells in a row. Here those are 8 channels, for half a patch.
// There's a lane for each of the 8 times of its first octet, then its second, and so on.

import ../common/strips { Lane, has_lane, width }
import ../search/model { sum_of_8 }

pub type OctetSums = [u16; width]

// What belongs in a lane, given a row for each time.
pub spec fn octet_sum(rows: [OctetSums; 8], lane: Lane) -> Int {
  sum_of_8(at => rows[lane % 8].get(lane / 8 * 8 + at) else 0)
}

pub inline fn wrapping_sums(rows: [OctetSums; 8]) -> OctetSums {
  claim every k in 0..width { result[k] == octet_sum(rows, k) % 65_536 }

  add_octets(rows, (a, b) => a +% b)
}

pub inline fn saturating_sums(rows: [OctetSums; 8]) -> OctetSums {
  claim every k in 0..width { result[k] == min(octet_sum(rows, k), 65_535) }

  add_octets(rows, (a, b) => a.saturating_add(b))
}

// Combines the 8 lanes of each octet, in pairs.
inline fn add_octets(rows: [OctetSums; 8], combine: fn(u16, u16) -> u16) -> OctetSums {
  var twos = [[u16(0); width]; 4], fours = [[u16(0); width]; 2]
  for at in 0..4 {
    twos[at] = interleave(rows[2 * at], rows[2 * at + 1], 1, combine)
  }

  for at in 0..2 {
    fours[at] = interleave(twos[2 * at], twos[2 * at + 1], 2, combine)
  }

  interleave(fours[0], fours[1], 4, combine)
}

// Combines the halves of each octet, and takes `size` lanes from `a` and from `b` in turn.
inline fn interleave(
  a: OctetSums,
  b: OctetSums,
  size: Int,
  combine: fn(u16, u16) -> u16,
) -> OctetSums {
  var lows = [u16(0); width], highs = [u16(0); width], both = [u16(0); width]
  for k in 0..width {
    from = k / 8 * 8 + k % 8 / (2 * size) * size + k % size
    lows[k] = if (k & size) == 0 { a[from] } else { b[from] }
    highs[k] = if (k & size) == 0 { a[from + 4] } else { b[from + 4] }
  }

  for k in 0..width { both[k] = combine(lows[k], highs[k]) }
  both
}

pub inline fn straddling(first: OctetSums, second: OctetSums, lane: Int) -> OctetSums {
  proved require 0 <= lane <= width
  claim every k in 0..width {
    result[k] == if k + lane < width { first[k + lane] } else { second[k + lane - width] }
  }

  var lanes = [u16(0); width]
  for k in 0..width {
    lanes[k] = if k + lane < width { first[(k + lane) & 31] } else { second[(k + lane) & 31] }
  }

  lanes
}

// Returns a bit for each time of a patch, given a bit for each lane of its halves.
pub inline fn steps_of(early: u32, late: u32) -> u16 {
  claim every k in 0..width {
    if has_lane(early, k) { has_lane(result, k % 8) }
  }

  claim every k in 0..width {
    if has_lane(late, k) { has_lane(result, 8 + k % 8) }
  }

  any_octet(early) | (any_octet(late) << 8)
}

// Returns a bit for each time at which any of the octets has one.
inline fn any_octet(lanes: u32) -> u16 {
  claim result < 256 and every k in 0..width {
    if has_lane(lanes, k) { has_lane(result, k % 8) }
  }

  pairs = lanes | (lanes >> 16)
  u16(u8.wrap(pairs | (pairs >> 8)))
}
