# rfi

Marks human-made interference in a radio telescope's grid of times and frequencies, both bright
blips and faint, persistent streaks. It returns a mask, the reason for each flag and the loss per
channel.

Add it to your program with `stet add PATH/TO/THIS/FOLDER radio/rfi`.

```stet
import radio/rfi

fn main() {
  // The readings are a row of channels for each time: here, 100 times by 64 channels.
  var power = List.filled_by(100 * 64, _ => 50.0 + F32(Random.below(100)) / 100.0)
  power[20 * 64 + 7] = 900.0
  known_bad = List.filled_by(power.size, at => at % 64 == 0)

  flags = rfi.flag(power, 64, known_bad: known_bad, protected: [30, 31])

  Console.print("{flags.mask[20 * 64 + 7]}")  // true
  Console.print("{flags.reason(20, 7)}")      // blip
  Console.print("{flags.loss(0)}")            // 1, which is all of channel 0
}
```

`known_bad` has your incoming flags, and `protected` lists the channels of known spectral lines.
Both are optional. `flag` fails with an `rfi.Problem` if its arguments don't fit together.

For a picture of what it catches, build the demo: `stet build demo/main.stet -o tmp/demo && tmp/demo`.

## How it works
1. **Background.** Each channel's median over a block of times is smoothed along frequency, and the
   blocks are joined by straight lines. Known bad cells are ignored.
2. **Noise.** Each channel's noise comes from the median distance to that background, pooled with
   its neighbors'.
3. **Windows.** Single cells are tested first, and then windows of 2, 4, 8 cells and so on, along
   time and along frequency, with a lower threshold for each length. This is a form of SumThreshold.
   A cell that's already flagged is left out of every later sum.
4. **Joining.** Short gaps between the flags that were found are filled.

A protected channel does all four along time only, from its own readings.

A cell's reason is `clean`, `known_bad`, `not_finite`, `blip`, `time_run`, `frequency_run` or
`joined`. `flags.mask` and `flags.reasons` are in the readings' order. `flags.lost[channel]` counts a
channel's flagged cells, and `flags.loss(channel)` is their share.

## Settings
Pass any of them as in `settings: rfi.Settings { threshold: 5.0, channel_reach: 15 }`.

| Setting | Default | Meaning |
|-|-|-|
| `threshold` | 6 | The standard deviations above the background at which one cell is flagged |
| `falloff` | 1.4 | What each doubling of a window divides the threshold by. It's over 1 |
| `longest_window` | 128 | A power of two, up to 131,072 so that sums fit in 32 bits |
| `join_times`, `join_channels` | 3, 2 | The longest gap that's filled in each direction |
| `block_times` | 64 | The most times in one block of the background |
| `channel_reach` | 31 | The channels on each side that the background is smoothed over |
| `noise` | estimated | Each channel's standard deviation, if you know it |

The defaults catch a persistent streak as faint as the noise, and flag under 0.1% of clean data with
Gaussian noise and a smooth band. They need changing in these cases:
- **Interference that's both long and wide** passes for background, if it fills over half of a block
  and is wider than `channel_reach`. Raise either setting. In a protected channel, being that long is
  enough.
- **A fast ripple in the band** is flagged. Keep `channel_reach` under a sixth of its period. A jump
  in gain can be flagged too, so pass one scan at a time.
- **Give `noise`** if the readings are rounded more coarsely than their noise, or if there's little
  to estimate it from: a single time, or under 16 times for a protected channel.

## Speed
Eight hours of 8-second dumps in 32,768 channels is 118 million cells. On a 2.1 GHz Xeon, that takes
0.5 s on four cores. On one it takes 1.5 s with AVX-512, or 2.3 s with AVX2, and the plain version
is about 80 times slower. It needs about 5 bytes a cell beside your input. The work goes in strips
of 32, so a grid with fewer times or channels than that costs about as much as one with 32.

To time it: `stet build bench/main.stet -o tmp/bench && tmp/bench 3600 32768`.

## What's proved and what's tested
The compiler enforces that the readings are never altered, since `flag` only borrows them to read.

Proved, for every call that returns:
- An incoming flag is never cleared, and keeps the reason `known_bad`.
- Every reading gets an answer, and is in the mask exactly when its reason isn't `clean`.
- Input is refused exactly when it's empty, its sizes don't fit together, a protected channel doesn't
  exist, or a given noise isn't a finite number above 0.

Only tested:
- The mask and reasons match those of the plain version, src/plain.stet, exactly. That's tried on
  generated grids, and on the built vector code with 3.7 million cells.
- What a known bad cell holds changes nothing, and a flagged spike inflates no longer window.
- A protected channel is flagged as if it were alone, and changes no other channel's flags.
- Each channel's loss is its count of flagged cells.
- Blips, streaks and bursts are caught, and clean data is kept. That's all on made-up data, and none
  from a real telescope.

Indexes and sizes that the compiler couldn't prove safe are checked at run time. So are the ranges
of the settings, and a value outside one panics.
