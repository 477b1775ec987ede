// A float for each lane of a strip, and the basic things to do with those.

import masks
import ./strips { width }

// A value for each lane. One that isn't finite stands for a missing value.
pub type Lanes = [F32; width]

pub const missing = F32.nan()

// What fits in one register.
pub type Half = [F32; 16]

pub const zeros: Half = [0.0; 16]

pub inline fn load(values: [F32], at: Int) -> Lanes {
  require 0 <= at <= values.size - width

  var lanes = [missing; width]
  for k in 0..width { lanes[k] = values[at + k] }
  lanes
}

// Returns one strip of a value for each channel. Lanes that are past the last channel are missing.
pub inline fn strip_of(values: [F32], strip: Size) -> Lanes {
  proved require strip * width < values.size

  if (strip + 1) * width <= values.size { return load(values, strip * width) }
  var lanes = [missing; width]
  lanes[..values.size - strip * width].copy_from(values[strip * width..])
  load(lanes, 0)
}

// Combines each lane with the one that's 8 further on, then 4, 2 and 1.
pub inline fn combined(lanes: Half, combine: fn(F32, F32) -> F32) -> F32 {
  var eight = [missing; 8], four = [missing; 4]
  for k in 0..8 { eight[k] = combine(lanes[k], lanes[k + 8]) }
  for k in 0..4 { four[k] = combine(eight[k], eight[k + 4]) }
  combine(combine(four[0], four[2]), combine(four[1], four[3]))
}

pub inline fn total(sums: Half) -> F32 { combined(sums, (a, b) => a + b) }

pub inline fn not_finite(values: Lanes) -> u32 { ~masks.bitmask_x32(k => values[k].is_finite()) }

pub inline fn finite_or(value: F32, fallback: F32) -> F32 {
  if value.is_finite() { value } else { fallback }
}

// Each of these is one instruction, which a min or max that looks out for NaN isn't.
pub inline fn lesser(a: F32, b: F32) -> F32 {
  if a < b { a } else { b }
}

pub inline fn greater(a: F32, b: F32) -> F32 {
  if a > b { a } else { b }
}
