# rfi

Marks human-made interference in a radio telescope's grid of times and frequencies, both bright
blips and faint, persistent streaks. It returns a mask, the reason for each flag and the loss per
channel.

Add it to your program with `stet add PATH/TO/THIS/FOLDER radio/rfi`.
Your own `stet prove` then checks some of its proofs again, and saves them in your proofs/ folder.
Your program can say `must only panic explicitly`. It can't say `must not panic`, which doesn't
accept the guards that only this package's claims prove.

```stet
import radio/rfi

fn main() {
  // The readings are a row of channels for each time: here, 100 times by 64 channels.
  var power = List.filled_by(100 * 64, _ => 50.0 + F32(Random.below(100)) / 100.0)
  power[20 * 64 + 7] = 900.0
  known_bad = List.filled_by(power.size, at => at % 64 == 0)

  flags = rfi.flag(power, 64, known_bad: known_bad, protected: [30, 31])

  Console.print("{flags.mask[20 * 64 + 7]}")  // true
  Console.print("{flags.reason(20, 7)}")      // blip
  Console.print("{flags.loss(0)}")            // 1, which is all of channel 0
}
```

`known_bad` has your incoming flags, and `protected` lists the channels of known spectral lines.
Both are optional. `flag` fails with an `rfi.Problem` if its arguments don't fit together.

For a picture of what it catches, build the demo: `stet build demo/main.stet -o tmp/demo && tmp/demo`.

## With a bandpass
A satellite is long and wide, so it passes for background unless you give the band's true shape. The
`bandpass` setting has a number for each channel, in proportion to a clean spectrum, on any scale. For
calibrated data, pass all ones.

```stet
import radio/rfi

fn main() {
  // The channels' gains are uneven, and a satellite doubles channels 0 to 39 at every time.
  bandpass = List.filled_by(128, channel => F32(1 + channel % 3))
  power = List.filled_by(100 * 128, at => {
    level: F32 = if at % 128 < 40 { 100.0 } else { 50.0 }
    bandpass[at % 128] * (level + F32(Random.below(100)) / 100.0)
  })

  flags = rfi.flag(power, 128, settings: rfi.Settings { bandpass })

  Console.print("{flags.reason(20, 7)}")  // above_bandpass
  Console.print("{flags.loss(7)}")        // 1
  Console.print("{flags.loss(90)}")       // 0
}
```

Every test then judges a reading relative to its channel's number. Any `noise` stays in the readings'
own units. A channel whose number isn't finite and above 0 is flagged as `uncalibrated`, and acts as
known bad. A protected channel ignores its number.

Each time gets a quiet level, which is a straight line across the band (src/bandpass/level.stet). A reading is
`above_bandpass` if it's over that by more than `bandpass_error` of the level plus `threshold` times
the noise. At the defaults, with a level of 1,000 and noise of 1, that limit is 16. Unless you give
`noise`, it's the clean noise in that part of the band (src/bandpass/scatter.stet), which needn't be in
proportion to the bandpass. Such a cell has no say in the background, the drift or the noise, and is
joined as a blip is. So the clean channels inside a close comb are flagged too, unless
`join_channels` is 0.

**How exact it must be.** From channel to channel, keep the bandpass's errors under a tenth of a
reading's noise. If that noise is 0.1% of the level, that's 0.01%. `bandpass_error` doesn't relax
this, since a channel whose number is too low looks just like a faint streak. These are the shares of
clean data that are lost:

| The errors' standard deviation, as a share of the noise | 0.1 | 0.2 | 0.3 | 0.5 | 1 |
|-|-|-|-|-|-|
| 38 times | 0% | 0% | 0.1% | 1.3% | 10% |
| 75 times | 0% | 0.04% | 0.7% | 6% | 21% |
| 450 times or more | 0.01% | 1% | 6% | 19% | 38% |

An error that's smooth, with a period of 200 channels or more, only has to stay within **half** of
`bandpass_error` of a straight line. That's 0.5% at the defaults, and holds wherever a satellite or a
gap of up to a third of the band lies. If a time's fitted line strays from part of the band, it gives
way to a line that's within that half of most of the band, that part included (src/bandpass/corridor.stet).

With a larger error there's no such line, so the fitted one stands, and clean channels can be
`above_bandpass`, even with no satellite or gap. A curve of 0.9% has cost 5%. So set `bandpass_error`
to twice the smooth error that you expect.

**Its limits:**
- **Wider interference,** in over a third of a time's usable, unprotected channels, may be left to the
  other tests. Beyond about half, it can be taken for the quiet level. If it's uneven too, the clean
  channels can be flagged instead. So can those beside a dip that covers over half the band.
- **Fainter interference,** under the limit, is left to the other tests, and may pass for background.
  That includes a pass's skirts. In the second block from either end of a grid, those have got clean
  times in the end block flagged, at a cost of up to 3% of the clean data.
- **Interference near the limit** may be partly missed. It takes about 4 standard deviations more to
  catch every cell. It takes more again in a band of under about 100 channels, or where the line has
  to be carried across a wide gap or along a bow. A bow of 0.5% adds 0.8% to the limit at the far edge
  of a spoiled third. Where the line gives way to another, the limit can move by up to about
  `bandpass_error` more, as it sometimes does for a satellite that flickers down to nothing.
- **Noise that changes sharply** is followed if the noisier part is at least 32 channels wide. A
  narrower one is judged by its neighbors' noise, here and in the other tests: with ten times theirs, it
  loses over half of its cells. So does a steep edge, less badly. With level noise, a bandpass that
  rolls off to a twentieth in its last 100 channels costs 0.1%, and one that does so over the whole of
  a band of 128 costs 3%. Give `noise` to avoid all of that.
- **A satellite's channels borrow their noise** from a straight line between the clean channels on each
  side. So within 32 channels of a much noisier part, it may have to be over that part's limit to be
  caught. Each channel has one noise for the whole grid, so quieter times get no lower limit. If under
  32 clean channels have a usable one two further on, each time has one noise for its whole band.
- **A time with under 32 usable, unprotected channels** skips this test, as does a cell whose quiet
  level isn't above 0.

## Busy times
Interference that fills much of the band can overload a receiver, so that the rest of that time can't
be trusted. To drop such times, lower `busy_share`, as in `rfi.Settings { busy_share: 0.25 }`.

A time is busy if the share of its cells that are spoiled is more than `busy_share`. Exactly that share
isn't enough. A cell is spoiled if it's `above_bandpass`, `blip`, `time_run`, `frequency_run` or
`joined`. Cells that are protected, `known_bad`, `not_finite` or `uncalibrated` are left out of both
sides of the share, and a time with no other cells isn't busy.

A busy time's clean cells get the reason `busy_time`, which counts in the mask and the loss. A cell
that's already flagged keeps its reason, so lowering `busy_share` only adds flags.

**A protected channel never gets `busy_time`,** since nothing in another channel may get it flagged.
And what it holds changes no other channel's flags, here or in any other test.

## How it works
1. **Background.** Each channel's median over a block of times is smoothed along frequency, and the
   blocks are joined by straight lines. A grid of one block gets its slope from a line that's fitted
   to the times that have no burst (src/survey/drift.stet). Known bad cells are ignored, and so are cells that are far
   above the rest of their block (src/survey/bright.stet).
2. **Noise.** Each channel's noise comes from the median distance to that background, pooled with
   its neighbors'. It ignores the same cells.
3. **Windows.** Single cells are tested first, and then windows of 2, 4, 8 cells and so on, along
   time and along frequency, with a lower threshold for each length. This is a form of SumThreshold.
   A cell that's already flagged is left out of every later sum.
4. **Joining.** Short gaps between the flags that were found are filled.
5. **Busy times.** The rest of each busy time is flagged (src/report/busy.stet). That's done last and once, so
   it changes no background, noise, window or join.

The median of whole numbers can be off by half, so noisy ones are dithered for the first two steps
(src/survey/rounding.stet). The dither is the same on every call, and cells are judged by their own readings.

A protected channel does the first four along time only, from its own readings.

A cell's reason is `clean`, `known_bad`, `not_finite`, `uncalibrated`, `above_bandpass`, `blip`,
`time_run`, `frequency_run`, `joined` or `busy_time`. `flags.mask` and `flags.reasons` are in the
readings' order. `flags.lost[channel]` counts a channel's flagged cells, and `flags.loss(channel)` is
their share.

## Settings
Pass any of them as in `settings: rfi.Settings { threshold: 5.0, channel_reach: 15 }`.

| Setting | Default | Meaning |
|-|-|-|
| `threshold` | 6 | The standard deviations above the background at which one cell is flagged |
| `falloff` | 1.4 | What each doubling of a window divides the threshold by. It's over 1 |
| `longest_window` | 128 | A power of two, up to 131,072 so that sums fit in 32 bits |
| `join_times`, `join_channels` | 3, 2 | The longest gap that's filled in each direction |
| `block_times` | 64 | The most times in one block of the background |
| `channel_reach` | 31 | The channels on each side that the background is smoothed over |
| `noise` | estimated | Each channel's standard deviation, if you know it |
| `bandpass` | none | A number for each channel, in proportion to a clean spectrum |
| `bandpass_error` | 0.01 | The share by which clean data may depart from its quiet level. It's finite and at least 0 |
| `busy_share` | 1 | A time is busy if more than this share of it is spoiled. It's from 0 to 1, and at 1 no time is busy |

The defaults flag under 0.1% of clean data with Gaussian noise and a smooth band. Of a streak that's
as faint as the noise, they catch 97% if it lasts for 128 times, and 88% if it lasts for 75. They
fall short in these cases:
- **Interference that's both long and wide** passes for background, and the clean times around it
  can be flagged instead. Long is over half of a block's usable times. Wide is over half of the usable
  channels within `channel_reach`, so it takes less at the band's edge. Give a bandpass, or raise
  either setting. In a protected channel, or a band of under 4 channels, being long is enough.
- **A long burst that isn't bright** raises the background and the noise of its block, which can hide
  faint streaks at the other times. Over up to a third of a level block, a burst of 8 standard
  deviations hides next to none that would be caught if it were known bad. It takes 15 in a scan of
  15 times, and 20 in one of 6 to 12. A burst of 4 to 6 that long has also cost up to 7% of the clean
  data, in the times beside it.
- **A drift or a burst?** In a grid of one block, a time is left out of the drift if its level is
  over 3.5 times as far from the median level as is usual in the scan. That leaves out a burst
  across the band for up to a third of a level scan, and keeps all of an even drift. But wide
  interference that grows or fades evenly over most of a scan passes for a drift. So does some of a
  burst of under 2 standard deviations that fills the first or last third, if the scan drifts or the
  burst covers only part of the band. At 1.5, that has hidden from 3% to 40% of it.
- **A gain that drifts** by over about a standard deviation in one block is flagged where it isn't
  followed. That's in a block with no usable block beside it, unless it's the grid's only one and has
  at least 10 usable times and 32 channels. Even then, a protected channel follows no drift.
- **A drift across a long known bad stretch** is followed less well, if that splits a block unevenly.
  With only the first 10 and the last 4 of 64 times usable, a drift of 3 costs 4% of them. In a longer
  grid, 3 a block costs about 1%, and 13 has cost 24%. A jump in gain or a long dropout gets clean
  times flagged too, so pass one scan at a time, and mark dropouts as known bad.
- **A lone good time,** with no other usable time within a block's length, has no say in the
  background or the noise of the rest. It's judged by its own spectrum, so a blip there is caught, but
  a wide burst passes for background, as does anything in a protected channel. Two to four good times
  together aren't lone, so a wide burst in half of them can get clean times in the next block flagged.
- **A fast ripple in the band** is flagged. Give a bandpass, or keep `channel_reach` under a sixth of
  its period. A strong curve is also followed less well near the band's edges, wide streaks and wide
  gaps.
- **Coarse rounding.** Whole numbers under a million are kept wherever their level lies, if their noise
  before rounding is at least 0.8, or at least 0.5 where you give `noise`. Give it as it is after
  rounding, which is the square root of (its square before + 1/12). With less noise, clean data can be
  flagged whether you give it or not: 1% at 0.3, and 4% at 0.2.
- **Steps other than 1** aren't recognized, and nor is a channel that has any fraction in it. Those need
  noise of at least 3 steps. With under 1 step, half or more of the clean data can be flagged. So divide
  the readings and any `noise` by the step, and round them to exact whole numbers.
- **Give `noise`** if there's little to estimate it from: a single time, or under 16 times for a
  protected channel.

## Speed
These are times for a night's observing at the default settings, on a shared 2.7 GHz Xeon where they
vary by a quarter from run to run, and were taken on a busy day. A quiet one takes about a third off:

| Grids | Times by channels | Four cores | Four, without AVX-512 | One core |
|-|-|-|-|-|
| 1,000 | 75 by 4,096 | 0.80 s | 1.21 s | 1.87 s |
| 100 | 113 by 32,768 | 0.68 s | 1.10 s | 2.28 s |
| 4 | 3,600 by 32,768 | 0.90 s | 1.54 s | 3.33 s |

The plain version is over 100 times slower than one core. A large grid needs about 2.5 bytes a cell
beside your input, of which 2 are the mask and the reasons.

With a bandpass, a grid needs 4 more bytes a cell for a copy of the readings, and takes about 2 to 3
times as long, or up to 3.4 with a satellite in a third of the band. One that flickers down to nothing
brings that to about 4. Held to one core, a band of 256 channels or fewer takes 3.5 to 5 times as long.

A `busy_share` under 1 usually adds a tenth or less, and needs no more memory. It adds about a quarter
in a narrow band where every time is busy.

The background and the noise are found in stripes of channels (src/survey/survey.stet), and the windows are
run in tiles that stay in the cache (src/search/search.stet). Cheap upper bounds rule out most windows
without adding them up. None of that changes an answer, but some grids and settings cost more a cell:
- Any `channel_reach` but 31, or a `block_times` over 64, uses a slower way to take medians.
- A grid of one block takes up to twice as long, to find its drift.
- A grid of under about 1,000 channels is searched on one core.
- The work goes in patches of 16 times by 32 channels, and part of a patch costs as much as a whole,
  in memory too. A single channel takes about 40 bytes a cell.
- Noisy whole numbers take about a quarter longer, to find and dither them.
- A grid whose blocks mostly have under 5 usable cells in a channel takes two or three times as long.

To time the night: `stet build bench/night.stet -o tmp/night && tmp/night`. To time one grid:
`stet build bench/main.stet -o tmp/bench && tmp/bench 3600 32768`. Add `--bandpass` to pass one,
or `--busy` for a `busy_share` of 0.

## What's proved and what's tested
**No proof says that interference is caught, that clean data or a spectral line is kept, or that the
mask matches the plain version's.** Those are only tested, and never on data from a real telescope.

The compiler enforces that the readings are never altered, since `flag` only borrows them to read.

**Proved of `flag`,** for all readings and all settings:
- It always ends, and never panics. That doesn't cover running out of memory, or how long it takes.
- Input is refused exactly when it's empty, its sizes don't fit together (the bandpass's included), a
  protected channel doesn't exist, or a given noise isn't a finite number above 0.
- Every reading gets an answer, and is in the mask exactly when its reason isn't `clean`.
- An incoming flag is never cleared, and keeps the reason `known_bad`.
- `flags.lost[channel]` is the count of that channel's cells in the mask.
- No cell of a protected channel gets the reason `frequency_run` or `busy_time`. The rest of its
  protection is only tested.
- At a `busy_share` of 1, no cell gets the reason `busy_time`.

**Proved of single steps.** Each of these holds if the step is given the right input. It's only tested
that `flag` gives it that, runs it everywhere that it should, and uses its answer.
- **A busy time loses just its clean, unprotected cells,** and any other time is left as it is. A time
  that's busy at one share is busy at every lower one, and its protected cells have no say in that
  (src/report/busy.stet).
- **A flagged spike can't inflate a window.** A cell that's marked as flagged adds a fixed amount,
  whatever its reading. So does a protected channel, along frequency (src/search/tile.stet,
  src/search/frequency_sums.stet).
- **Overflow never changes whether a window is over its limit** (src/search/time_sums.stet,
  src/search/frequency_sums.stet). For windows of 8, and of 16 along frequency, this assumes that shorter ones
  have flagged any four cells in a row that are exactly at the single-cell threshold.
- **The shortcuts for speed don't rule out a window that's over its limit.** For windows of 16 to 128,
  this assumes that their totals are updated after each new flag (src/sieve/tallies.stet, src/sieve/totals.stet).
  For shorter ones, it covers only a window that holds no part of an earlier run (src/sieve/peaks.stet).
- **The pieces that the band is searched in overlap** by as much as all the windows and a join can
  reach. That cutting it up changes no answer is proved only of a model of the search
  (src/search/margins.stet).

**Only tested:**
- The mask and reasons match those of the plain version, src/plain/plain.stet, exactly. That's tried on
  generated grids, and on the built vector code with up to 3.7 million cells and with 5,000 mixes of
  shape and settings, of which over 1,000 have a bandpass and 1,000 a lower `busy_share`. They draw on
  the whole range of every setting, with up to all channels protected. No proof says what values the
  quiet level, the background or the noise have, how far above them a cell is, or which gaps are joined.
- What a known bad cell holds changes nothing, and no other cell gets the reason `known_bad`.
- A reading that isn't finite is flagged.
- Across a whole grid, just the busy times are dropped, and lowering `busy_share` only adds flags.
- Only the channels that you list are treated as protected.
- A protected channel is flagged as if it were alone, isn't joined along frequency, and changes no
  other channel's flags.
- What a lone cell holds changes no background or noise but that of lone cells. With a bandpass, it
  does have a say in its own time's quiet level, and in the noise for `above_bandpass` unless its whole
  time is lone.
- A bandpass changes no protected channel's flags. An uncalibrated cell is flagged, and acts as a
  known bad one.
- With a true bandpass, bright interference in up to a third of the band is caught, and the band's
  shape costs no clean data (test/shares.sh).
- A short scan's drift is followed, and that hides no burst of up to a third of a level scan
  (test/shares.sh).
- Streaks are caught as well beside a bright burst as if it were known bad. Whole numbers are kept, and
  so is clean data under a smooth error or uneven noise (test/shares.sh). That tries 12,000 smooth
  errors at the limit. In a longer run of 40,000, one lost 2 cells, and with a satellite of about 3.5 times
  `bandpass_error`, 6 missed some or most of it.
- `flags.reason` and `flags.loss` read the right items.
- Blips, streaks and bursts are caught, and clean data is kept. test/shares.sh measures both over
  4,800 made-up observations.

**Checked at run time,** in your own code. It's a panic to make `Settings` with a value outside its
range, or to call `flags.reason` or `flags.loss` for a cell that isn't in the grid, or after resizing
the lists that they read.

## The code
`flag` is in rfi.stet, and calls the steps in order. Each step has a folder, and the file that's named
after the folder is the one to read first. To learn the exact rules, start with src/plain.

| Folder | What it does |
|-|-|
| src/bandpass | Divides the readings by the bandpass, and finds the cells that are above it |
| src/survey | Estimates the background and the noise |
| src/search | Scores each cell, slides the windows and joins the flags |
| src/sieve | Rules out most windows for the search, and changes no answer |
| src/report | Writes the reasons and the mask, drops busy times and counts the losses |
| src/common | Has what the steps share: the grid, its strips and lanes, and medians. Start with strips.stet |
| src/plain | Does the whole job a cell at a time, for the tests to compare with |
