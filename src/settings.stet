import ./search/tile { Length }

// The defaults suit averaged readings, whose noise is close to Gaussian.
pub data Settings {
  // A single reading is flagged if it's this many standard deviations above the background.
  threshold: F32 where it > 0.0 and it.is_finite() = 6.0,

  // Each doubling of a window divides its threshold by this. Above the square root of 2, noise
  // trips long windows more often than short ones.
  falloff: F64 where it > 1.0 and it.is_finite() = 1.4,

  // The longest window, in cells. It's a power of two.
  longest_window: Length = 128,

  // A gap of up to this many cells between two pieces of interference is flagged too.
  join_times: Size = 3,
  join_channels: Size = 2,

  // The background takes one level from each block of at most this many times, and smooths it over
  // this many channels on each side. Interference that fills over half of a block and is wider than
  // the reach passes for background. Larger values catch more of that, but follow curves less well.
  block_times: Size where it > 0 = 64,
  channel_reach: Size = 31,

  // Each channel's standard deviation, if you know it. Otherwise it's estimated from the readings,
  // which goes wrong if there are only a few. For whole numbers, it's that after the rounding.
  noise: List<F32>? = none,

  // A number for each channel, in proportion to a clean spectrum. Readings are judged relative to
  // it, though `noise` stays in their own units. A protected channel ignores its number, and any
  // other is flagged as uncalibrated unless its number is finite and above 0.
  bandpass: List<F32>? = none,

  // Relative to the bandpass, a clean reading may be over its time's quiet level by this share.
  // Make it twice the bandpass's smooth error.
  bandpass_error: F32 where it >= 0.0 and it.is_finite() = 0.01,

  // A time is busy if more than this share of its usable, unprotected cells are spoiled by
  // interference. The rest of those are then flagged too. At 1, no time is busy.
  busy_share: F64 where 0.0 <= it <= 1.0 = 1.0,
}
