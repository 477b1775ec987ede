// Marks human-made interference in a radio telescope's grid of times and frequencies.

pub module

// A panic would stop the caller's whole pipeline, so every index, sum and conversion is proved.
must not panic

import ./src/bandpass/bandpass { Relative }
import ./src/common/grid { Grid }
import ./src/common/spectrum { Band }
import ./src/common/strips { width }
import ./src/report/losses
import ./src/report/report
import ./src/search/search
import ./src/search/tile
import ./src/settings as options
import ./src/survey/rounding
import ./src/survey/survey { Survey }

pub type Settings = options.Settings
pub type Length = tile.Length
pub type Flags = report.Flags
pub type Reason = report.Reason

pub type Problem =
  | no_readings
  | uneven_rows  // The readings don't divide into rows of that many channels.
  | wrong_flag_count
  | no_such_channel(Int)
  | wrong_noise_count
  | bad_noise(Int)  // That channel's noise isn't a finite number above 0.
  | wrong_bandpass_count

Problem is Shown {
  fn text(self) -> Text {
    match self {
      :no_readings => "there are no readings"
      :uneven_rows => "the readings don't divide into rows of that many channels"
      :wrong_flag_count => "known_bad doesn't have one flag for each reading"
      :no_such_channel(channel) => "there's no channel {channel} to protect"
      :wrong_noise_count => "noise doesn't have one value for each channel"
      :bad_noise(channel) => "the noise of channel {channel} isn't a finite number above 0"
      :wrong_bandpass_count => "bandpass doesn't have one number for each channel"
    }
  }
}

// Flags the interference in `power`, which has all the channels of the first time, then those of
// the second, and so on. `known_bad` has the incoming flags, in the same order. `protected` lists
// the channels of known spectral lines, counting from 0.
pub fn flag(
  power: [F32],
  channels: Int,
  known_bad: [Bool]? = none,
  protected: [Int] = [],
  settings: Settings = Settings {},
) -> Flags fails Problem {
  claim terminates

  // Input is refused exactly when it doesn't fit together.
  claim succeeds
    == (power.size > 0
      and channels > 0
      and power.size % channels == 0
      and (if known_bad is some(flags) { flags.size == power.size })
      and (every channel in protected { 0 <= channel < channels })
      and (if settings.noise is some(sigmas) {
        sigmas.size == channels and every sigma in sigmas { sigma > 0.0 and sigma.is_finite() }
      })
      and (if settings.bandpass is some(numbers) { numbers.size == channels }))

  // Each reading gets an answer, and is masked exactly when it has a reason.
  claim if succeeds {
    result.mask.size == power.size and result.reasons.size == power.size
  }

  claim if succeeds {
    every at in 0..power.size { result.mask[at] == (result.reasons[at] != :clean) }
  }

  // No incoming flag is cleared.
  claim if succeeds and known_bad is some(flags) {
    every at in 0..power.size {
      if flags[at] { result.mask[at] and result.reasons[at] == :known_bad }
    }
  }

  // A channel's loss is its count of flagged cells.
  claim if succeeds {
    result.channels == channels
      and result.times * channels == power.size
      and result.lost.size == channels
  }

  claim if succeeds {
    every channel in 0..channels {
      result.lost[channel] == losses.flagged_in(result.mask, channels, channel, result.times)
    }
  }

  // Neither a window along frequency nor a busy time flags a protected channel.
  claim if succeeds {
    every at, reason in result.reasons {
      if protected.has(at % channels) { reason != :frequency_run and reason != :busy_time }
    }
  }

  // At the default, no time is busy.
  claim if succeeds and settings.busy_share == 1.0 {
    every reason in result.reasons { reason != :busy_time }
  }

  if power.is_empty() { fail :no_readings }
  if channels < 1 or power.size % channels != 0 { fail :uneven_rows }
  if known_bad is some(flags) and flags.size != power.size { fail :wrong_flag_count }

  protected_words = words_for(protected, channels)
  if settings.noise is some(sigmas) { check_noise(sigmas, channels) }
  if settings.bandpass is some(numbers) and numbers.size != channels { fail :wrong_bandpass_count }

  incoming = known_bad else no_flags[..]
  grid = Grid { power, known_bad: incoming, times: power.size / channels, channels }
  band = Band { channels, protected: protected_words, reach: settings.channel_reach }
  relative = if settings.bandpass is some(numbers) {
    Relative.of(grid, band, numbers, settings)
  } else {
    none
  }

  found = if relative is some(copied) {
    copied.search(grid, band)
  } else {
    rounded = rounding.of(grid, band, none, settings.block_times)
    search.run(grid, band, Survey.of(Grid { ..grid, rounded }, band, settings), settings)
  }

  var flags =
    report.assemble(found, protected_words, incoming, grid.times, channels, settings.busy_share)
  if relative is some(copied) { copied.name_reasons(edit flags.reasons, grid) }
  flags
}

const no_flags: List<Bool> = []

// Returns a word for each strip, with a bit for each protected channel.
fn words_for(protected: [Int], channels: Size) -> List<u32> {
  claim succeeds == every channel in protected { 0 <= channel < channels }
  claim if succeeds { strips.are_channels(result, channels) }
  claim if succeeds {
    every channel in protected { strips.has_channel(result, channel) }
  }

  var words = List.filled(channels.ceil_div(width), u32(0))
  for channel in protected {
    if not (0 <= channel < channels) { fail Problem.no_such_channel(channel) }
    words[channel / width] |= u32(1) << (channel % width)
  }

  words
}

fn check_noise(sigmas: [F32], channels: Int) {
  if sigmas.size != channels { fail Problem.wrong_noise_count }
  for channel, sigma in sigmas {
    if not (sigma > 0.0 and sigma.is_finite()) { fail Problem.bad_noise(channel) }
  }
}
