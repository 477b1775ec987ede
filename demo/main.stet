// Flags a made-up observation, and draws the reasons with time running down the page.

import random
import rfi { Reason }

const times = 48
const channels = 72

// Returns the interference in a cell, in standard deviations of the noise.
fn interference(time: Int, channel: Int) -> F64 {
  if channel == 12 { return 1.8 }  // A distant transmitter is hard to see in any one reading.
  if time == 30 { return 2.5 }     // Lightning covers the whole band.

  // An aircraft sends pulses.
  if channel == 40 and 8 <= time < 21 and time % 3 == 2 { return 80.0 }
  if time >= 36 and channel == 2 * time - 52 { return 25.0 }  // A satellite drifts in frequency.
  0.0
}

table symbol(reason: Reason) -> Str {
  :clean          => "."
  :known_bad      => "x"
  :not_finite     => "?"
  :uncalibrated   => "u"
  :above_bandpass => "#"
  :blip           => "*"
  :time_run       => "|"
  :frequency_run  => "-"
  :joined         => "+"
  :busy_time      => "b"
}

fn main() {
  var rng = random.new(1), power = List<F32>(), known_bad = List<Bool>()
  for time in 0..times {
    for channel in 0..channels {
      band = 1000.0 + 3.0 * F64(channel)
      hydrogen_line = if 56 <= channel <= 58 { 30.0 } else { 0.0 }
      power.push(F32(band + hydrogen_line + rng.normal() + interference(time, channel)))
      known_bad.push(channel < 2)
    }
  }

  flags = rfi.flag(power, channels, known_bad: known_bad, protected: [56, 57, 58])

  for row in flags.reasons.chunks(channels) { Console.print(row.map(symbol).join("")) }
  Console.print("")
  for reason in Reason.all {
    Console.print("{symbol(reason)} {reason}: {flags.reasons.count(other => other == reason)}")
  }

  Console.print("")
  for channel in [0, 12, 40, 57] {
    Console.print("channel {channel} lost {(100.0 * flags.loss(channel)).to_fixed(0)}%")
  }
}
