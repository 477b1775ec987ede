# rfi

This Stet package marks human-made interference in a radio telescope's data. You give it power readings
in a grid of times and frequency channels. It finds both bright blips and faint, persistent streaks, and
returns a mask, the reason for each flag and the loss per channel. It never alters your readings.

## Getting started
Make a program, and add the package to it:

```sh
stet new flagger tool empty
cd flagger
stet add PATH/TO/THIS/FOLDER radio/rfi
```

Put this in src/main.stet, and run it with `stet build && tmp/main`. It prints `true`, `blip` and `1`.

```stet
import radio/rfi

fn main() {
  // The readings are a row of channels for each time: here, 100 times by 64 channels.
  var power = List.filled_by(100 * 64, _ => 50.0 + F32(Random.below(100)) / 100.0)
  power[20 * 64 + 7] = 900.0
  known_bad = List.filled_by(power.size, at => at % 64 == 0)

  flags = rfi.flag(power, 64, known_bad: known_bad, protected: [30, 31])

  Console.print("{flags.mask[20 * 64 + 7]}")  // true
  Console.print("{flags.reason(20, 7)}")      // blip
  Console.print("{flags.loss(0)}")            // 1, which is all of channel 0
}
```

`known_bad` has your incoming flags. `protected` lists the channels of known spectral lines, which are
only tested along time, and from their own readings. Both are optional. `flag` fails with an
`rfi.Problem` if its arguments don't fit together.

`flags.mask` and `flags.reasons` are in the readings' order. `flags.lost[channel]` counts a channel's
flagged cells, including those that came in flagged, and `flags.loss(channel)` is their share.

| Reason | What it means |
|-|-|
| `clean` | The cell isn't flagged. |
| `known_bad` | You passed it in as flagged. |
| `not_finite` | Its reading is NaN or infinite. |
| `uncalibrated` | Its channel's number in the bandpass isn't finite and above 0. |
| `above_bandpass` | It's too far above what the bandpass allows. |
| `blip` | It's over the threshold by itself. |
| `time_run`, `frequency_run` | It's in a run of cells, along that axis, that are too high together. |
| `joined` | It's in a short gap between flags. |
| `busy_time` | It looks clean, but too much of its time is spoiled. |

With Gaussian noise and a smooth band, the defaults flag under 0.1% of clean data. Of a streak that's as
faint as the noise, they catch 97% if it lasts for 128 times, and 88% if it lasts for 75. Read
[Limits](#limits) for where they fall short.

To see a picture of what it catches, run this in the package's folder:
`stet build demo/main.stet -o tmp/demo && tmp/demo`.

### What Stet tells you about the package
Your `stet build` prints a note that begins "The guards that stay in simd functions depend on these
values", and names a line in deps/radio.rfi. **It isn't an error, and you don't have to do anything.** A
guard is a check at run time, such as that an index is in range. The package's proofs show that these
ones never fail, but the compiler keeps them anyway. The note's advice is about speed, and is meant for
the package's programmer. The times under [Speed](#speed) include those checks.

Your own `stet prove` checks some of the package's proofs again, and saves them in your proofs/ folder.
Your program can say `must only panic explicitly`. It can't say `must not panic`, which doesn't accept
the guards that only this package's claims prove.

## With a bandpass
A satellite is long and wide, so it passes for background unless you give the band's true shape. The
`bandpass` setting has a number for each channel, in proportion to a clean spectrum, on any scale. For
calibrated data, pass all ones.

```stet
import radio/rfi

fn main() {
  // The channels' gains are uneven, and a satellite doubles channels 0 to 39 at every time.
  bandpass = List.filled_by(128, channel => F32(1 + channel % 3))
  power = List.filled_by(100 * 128, at => {
    level: F32 = if at % 128 < 40 { 100.0 } else { 50.0 }
    bandpass[at % 128] * (level + F32(Random.below(100)) / 100.0)
  })

  flags = rfi.flag(power, 128, settings: rfi.Settings { bandpass })

  Console.print("{flags.reason(20, 7)}")  // above_bandpass
  Console.print("{flags.loss(7)}")        // 1
  Console.print("{flags.loss(90)}")       // 0
}
```

Every test then judges a reading relative to its channel's number. Any `noise` stays in the readings'
own units. A channel whose number isn't finite and above 0 is flagged as `uncalibrated`, and acts as
known bad. A protected channel ignores its number.

Each time gets a *quiet level*, which is a straight line through its clean channels. A reading is
`above_bandpass` if it's over that by more than `bandpass_error` of the level plus `threshold` times
the noise. At the defaults, with a level of 1,000 and noise of 1, that limit is 16. Unless you give
`noise`, it's the clean noise in that part of the band, which needn't be in proportion to the bandpass.
Such a cell has no say in the background, the drift or the noise, and is joined as a blip is. So the
clean channels inside a close comb are flagged too, unless `join_channels` is 0.

The bandpass may have a smooth error, with a period of 200 channels or more, if that stays within **half**
of `bandpass_error` of a straight line. That's 0.5% at the defaults, and holds wherever a satellite or a
gap of up to a third of the band lies. If a time's fitted line strays from part of the band, it gives
way to a line that's within that half of most of the band, that part included.

## Busy times
Interference that fills much of the band can overload a receiver, so that the rest of that time can't
be trusted. To drop such times, lower `busy_share`, as in `rfi.Settings { busy_share: 0.25 }`.

A time is busy if the share of its cells that are spoiled is more than `busy_share`. Exactly that share
isn't enough. A cell is spoiled if it's `above_bandpass`, `blip`, `time_run`, `frequency_run` or
`joined`. Cells that are protected, `known_bad`, `not_finite` or `uncalibrated` are left out of both
sides of the share, and a time with no other cells isn't busy.

A busy time's clean cells get the reason `busy_time`, which counts in the mask and the loss. A cell
that's already flagged keeps its reason, so lowering `busy_share` only adds flags.

**A protected channel never gets `busy_time`,** since nothing in another channel may get it flagged.
And what it holds changes no other channel's flags, here or in any other test.

## Settings
Pass any of them as in `settings: rfi.Settings { threshold: 5.0, channel_reach: 15 }`.

| Setting | Default | Meaning |
|-|-|-|
| `threshold` | 6 | The standard deviations above the background at which one cell is flagged |
| `falloff` | 1.4 | What each doubling of a window divides the threshold by. It's over 1 |
| `longest_window` | 128 | A power of two, up to 131,072 so that sums fit in 32 bits |
| `join_times`, `join_channels` | 3, 2 | The longest gap that's filled in each direction |
| `block_times` | 64 | The most times in one block of the background |
| `channel_reach` | 31 | The channels on each side that the background is smoothed over |
| `noise` | estimated | Each channel's standard deviation, if you know it |
| `bandpass` | none | A number for each channel, in proportion to a clean spectrum |
| `bandpass_error` | 0.01 | The share by which clean data may depart from its quiet level. It's finite and at least 0 |
| `busy_share` | 1 | A time is busy if more than this share of it is spoiled. It's from 0 to 1, and at 1 no time is busy |

## Limits
The ones that you're likeliest to meet come first. The examples have readings of 1,000 with noise of 1,
and the default settings. A *block* is the run of times that the background takes one level from. A scan
is cut into equal blocks of at most `block_times`.

1. **Interference that's both long and wide passes for background,** and the clean times around it can
   be flagged instead. Long is over half of a block's usable times. Wide is over half of the usable
   channels within `channel_reach`, so it takes less near the band's edge or a gap. Without a bandpass, a
   steady 1,000 in channels 16 to 37 is only 18% caught in 75 times, and hides blips of 500 in channels 5
   and 10. In a protected channel, or a band of under 4 channels, being long is enough.

   *Give a bandpass, or raise `channel_reach` or `block_times`.*

2. **A scan that's just over `block_times` has short blocks,** so a burst is long sooner. A bright burst
   across the band in the first 21 times is caught in a scan of 64. It's wholly missed in one of 65 or 75,
   whose two blocks are shorter, and a bandpass doesn't help.

   *Set `block_times` to the scan's length.*

3. **A gain that changes gets clean times flagged.** That's so of a jump, a long dropout, or a drift of
   over about a standard deviation in one block where it isn't followed. A drift isn't followed in a block
   with no usable block beside it, unless that's the grid's only one and has at least 10 usable times and
   32 channels. It's followed less well across a long known bad stretch that splits a block unevenly. With
   only the first 10 and the last 4 of 64 times usable, a drift of 3 costs 4% of them. In a longer grid, 3
   a block costs about 1%, and 13 can cost 24%.

   *Pass one scan at a time, cut it at any long gap, and mark dropouts as known bad.*

4. **Without a bandpass, a fast ripple in the band is flagged.** A strong curve is also followed less well
   near the band's edges, wide streaks and wide gaps.

   *Give a bandpass, or keep `channel_reach` under a sixth of the ripple's period.*

5. **A bandpass that's rough from channel to channel costs clean data,** since a channel whose number is
   too low looks just like a faint streak. `bandpass_error` doesn't relax this. These are the shares that
   are lost:

   | The errors' standard deviation, as a share of the noise | 0.1 | 0.2 | 0.3 | 0.5 | 1 |
   |-|-|-|-|-|-|
   | 38 times | 0% | 0% | 0.1% | 1.3% | 10% |
   | 75 times | 0% | 0.04% | 0.7% | 6% | 21% |
   | 450 times or more | 0.01% | 1% | 6% | 19% | 38% |

   *Keep the errors under a tenth of a reading's noise. If that noise is 0.1% of the level, that's 0.01%.*

6. **With a bandpass, a curved target is flagged,** and so is any smooth error of over half of
   `bandpass_error`, even with no satellite or gap. A spectral index of -0.7 over an octave loses 40%, and
   a curve of 0.9% can lose 5%. Right at that half, it's very rare to lose a few cells, or to miss a
   satellite of about 3.5 times `bandpass_error`.

   *Multiply the target's spectrum into the bandpass, or set `bandpass_error` to twice the smooth error
   that you expect.*

7. **With a bandpass, interference that's under or near the limit may be missed.** What's under it is left
   to the other tests, and may pass for background. That includes a pass's skirts, which can get clean
   times in an end block flagged when they're in the block beside it. That has cost 4% of a scan of 113
   times. It takes about 4 standard deviations over the limit to catch every cell, and more in a band of
   under about 100 channels, or where the line is carried across a wide gap or along a bow. A bow of 0.5%
   adds 0.8% to the limit at the far edge of a spoiled third. Where the line gives way to another, as it
   may for a satellite that flickers down to nothing, the limit can move by about `bandpass_error` more.

   *Lower `bandpass_error` as far as your bandpass allows. For a pass in a short scan, set `block_times` to
   the scan's length.*

8. **A bandpass only helps with interference in up to a third of the band,** counting a time's usable,
   unprotected channels. Anything wider may be left to the other tests, and beyond about half, it can be
   taken for the quiet level. If it's uneven too, the clean channels can be flagged instead. So a long
   overload of over half the band often isn't busy, whatever `busy_share` is.

   *Raise `block_times` to three times the overload's length, or mark its times as known bad.*

9. **With a bandpass, unmarked zeros can hide a satellite.** Zeros in 31% of the band are enough. A dip
   that covers over half the band can get the clean channels beside it flagged.

   *Mark dead channels and dropouts as known bad, or give dead channels a 0 in the bandpass.*

10. **A long burst that isn't bright can hide faint streaks** at the other times, since it raises the
    background and the noise of its block. Over up to a third of a level block, a burst of 8 standard
    deviations hides next to none that would be caught if it were known bad. It takes 15 in a scan of 15
    times, and 20 in one of 6 to 12. A burst of 4 to 6 that long can also cost up to 7% of the clean data,
    in the times beside it.

    *Mark the burst's times as known bad, and flag the scan again.*

11. **In a scan of one block, a protected channel follows no drift.** So a drift there can be flagged, or
    can hide interference. A drift of 10 over 38 times hides a blip of 15 in a protected channel.

    *Set `block_times` to half of the scan's length, so that there are two blocks to take a slope from.*

12. **In a scan of one block, a faint or growing burst can pass for a drift.** A time is left out of the
    drift if its level is over 3.5 times as far from the median level as is usual in the scan. That leaves
    out a burst across the band for up to a third of a level scan, and keeps all of an even drift. But it
    keeps wide interference that grows or fades evenly over most of a scan. It also keeps some of a burst
    of under 2 standard deviations that fills the first or last third, if the scan drifts or the burst
    covers only part of the band. At 1.5, that can hide from 3% to 40% of it.

    *Pass a longer scan, with clean times on both sides of the interference.*

13. **A few times are too little to estimate the noise from.** That means a single time, or under 16 for a
    protected channel.

    *Give `noise`.*

14. **Noise that changes sharply across the band costs clean data,** unless the noisier part is at least 32
    channels wide. A narrower one is judged by its neighbors' noise in every test, and with ten times
    theirs, it loses over half of its cells. A steep edge suffers too, but less. With level noise, a
    bandpass that rolls off to a twentieth in its last 100 channels costs 0.1%, and one that does so over
    the whole of a band of 128 costs 3%.

    A satellite's channels borrow their noise from a straight line between the clean channels on each side.
    So within 32 channels of a much noisier part, it may have to be over that part's limit to be caught.
    If under 32 clean channels have a usable one two further on, each time has one noise for its whole band.

    *Give `noise`. Each channel has one noise for the whole grid, so pass much quieter times separately.*

15. **Coarsely rounded readings can be flagged.** Whole numbers under a million are kept wherever their
    level lies, if their noise before rounding is at least 0.8, or at least 0.5 where you give `noise`. With
    less, clean data can be flagged whether you give it or not: 1% at 0.3, and 4% at 0.2. Steps other than
    1 aren't recognized, and nor is a channel that has any fraction in it. Those need noise of at least 3
    steps, and with under 1 step, half or more of the clean data can be flagged.

    *Divide the readings and any `noise` by the step, and round the readings to exact whole numbers. Give
    `noise` as it is after rounding, which is the square root of (its square before + 1/12).*

16. **A few good times among many known bad ones are judged less well.** A lone one, with no other usable
    time within a block's length, has no say in the background or the noise of the rest. It's judged by
    its own spectrum, so a blip there is caught, but a wide burst passes for background, as does anything
    in a protected channel. Two to four good times together aren't lone, so a wide burst in half of them
    can get clean times in the next block flagged.

    *Mark such times as known bad too.*

17. **Some cells skip the test for `above_bandpass`.** Those are the cells of a time with under 32 usable,
    unprotected channels, and any whose quiet level isn't above 0.

    *Pass a wider band, and don't subtract a baseline from the readings.*

18. **A `channel_reach` in the thousands takes hundreds of times as long** as the default.

    *Keep it small, and give a bandpass to catch wide interference.*

## Speed
These are times for a night's observing at the default settings, on a busy, shared 2.7 GHz Xeon. They
vary by a quarter from run to run, and are about a third less when the machine is quiet.

| Grids | Times by channels | Four cores | Four, without AVX-512 | One core |
|-|-|-|-|-|
| 1,000 | 75 by 4,096 | 0.80 s | 1.21 s | 1.87 s |
| 100 | 113 by 32,768 | 0.68 s | 1.10 s | 2.28 s |
| 4 | 3,600 by 32,768 | 0.90 s | 1.54 s | 3.33 s |

The plain version is over 100 times slower than one core. A large grid needs about 2.5 bytes a cell
beside your input, of which 2 are the mask and the reasons.

With a bandpass, a grid needs 4 more bytes a cell for a copy of the readings, and takes about 2 to 3
times as long, or up to 3.4 with a satellite in a third of the band. One that flickers down to nothing
brings that to about 4. Held to one core, a band of 256 channels or fewer takes 3.5 to 5 times as long.

A `busy_share` under 1 usually adds a tenth or less, and needs no more memory. It adds about a quarter
in a narrow band where every time is busy.

Some grids and settings cost more a cell:
- Any `channel_reach` but 31, or a `block_times` over 64, uses a slower way to take medians.
- A grid of one block takes up to twice as long, to find its drift.
- A grid of under about 1,000 channels is searched on one core.
- The work goes in patches of 16 times by 32 channels, and part of a patch costs as much as a whole,
  in memory too. A single channel takes about 40 bytes a cell.
- Noisy whole numbers take about a quarter longer, to find and dither them.
- A grid whose blocks mostly have under 5 usable cells in a channel takes two or three times as long.

To time the night, run `stet build bench/night.stet -o tmp/night && tmp/night`. To time one grid, run
`stet build bench/main.stet -o tmp/bench && tmp/bench 3600 32768`. Add `--bandpass` to pass one,
or `--busy` for a `busy_share` of 0.

## What's proved and what's tested
**No proof says that interference is caught, that clean data or a spectral line is kept, or that the
mask matches the plain version's.** Those are only tested, and never on data from a real telescope.

The compiler enforces that the readings are never altered, since `flag` only borrows them to read.

**These are proved of `flag`,** for all readings and all settings:
- It always ends, and never panics. That doesn't cover running out of memory, or how long it takes.
- Input is refused exactly when it's empty, its sizes don't fit together (the bandpass's included), a
  protected channel doesn't exist, or a given noise isn't a finite number above 0.
- Every reading gets an answer, and is in the mask exactly when its reason isn't `clean`.
- An incoming flag is never cleared, and keeps the reason `known_bad`.
- `flags.lost[channel]` is the count of that channel's cells in the mask.
- No cell of a protected channel gets the reason `frequency_run` or `busy_time`. The rest of its
  protection is only tested.
- At a `busy_share` of 1, no cell gets the reason `busy_time`.

**These are proved of single steps.** Each holds if the step is given the right input. It's only tested
that `flag` gives it that, runs it everywhere that it should, and uses its answer.
- **A busy time loses just its clean, unprotected cells,** and any other time is left as it is. A time
  that's busy at one share is busy at every lower one, and its protected cells have no say in that
  (src/report/busy.stet).
- **A flagged spike can't inflate a window.** A cell that's marked as flagged adds a fixed amount,
  whatever its reading. So does a protected channel, along frequency (src/search/tile.stet,
  src/search/frequency_sums.stet).
- **Overflow never changes whether a window is over its limit** (src/search/time_sums.stet,
  src/search/frequency_sums.stet). For windows of 8, and of 16 along frequency, this assumes that
  shorter ones have flagged any four cells in a row that are exactly at the single-cell threshold.
- **The shortcuts for speed don't rule out a window that's over its limit.** For windows of 16 to 128,
  this assumes that their totals are updated after each new flag (src/sieve/tallies.stet,
  src/sieve/totals.stet). For shorter ones, it covers only a window that holds no part of an earlier
  run (src/sieve/peaks.stet).
- **The pieces that the band is searched in overlap** by as much as all the windows and a join can
  reach. That cutting it up changes no answer is proved only of a model of the search
  (src/search/margins.stet).

**These are only tested:**
- The mask and reasons match those of the plain version, src/plain, exactly. That's tried on
  generated grids, and on the built vector code with up to 3.7 million cells and with 5,000 mixes of
  shape and settings, of which over 1,000 have a bandpass and 1,000 a lower `busy_share`. They draw on
  the whole range of every setting, with up to all channels protected. No proof says what values the
  quiet level, the background or the noise have, how far above them a cell is, or which gaps are joined.
- What a known bad cell holds changes nothing, and no other cell gets the reason `known_bad`.
- A reading that isn't finite is flagged.
- Across a whole grid, just the busy times are dropped, and lowering `busy_share` only adds flags.
- Only the channels that you list are treated as protected.
- A protected channel is flagged as if it were alone, isn't joined along frequency, and changes no
  other channel's flags.
- What a lone cell holds changes no background or noise but that of lone cells. With a bandpass, it
  does have a say in its own time's quiet level, and in the noise for `above_bandpass` unless its whole
  time is lone.
- A bandpass changes no protected channel's flags. An uncalibrated cell is flagged, and acts as a
  known bad one.
- With a true bandpass, bright interference in up to a third of the band is caught, and the band's
  shape costs no clean data.
- A short scan's drift is followed, and that hides no burst of up to a third of a level scan.
- Streaks are caught as well beside a bright burst as if it were known bad. Whole numbers are kept, and
  so is clean data under a smooth error or uneven noise.
- `flags.reason` and `flags.loss` read the right items.
- Blips, streaks and bursts are caught, and clean data is kept. test/shares.sh measures these shares,
  and those above, over tens of thousands of made-up observations.

**Your own mistakes are checked at run time.** It's a panic to make `Settings` with a value outside its
range, or to call `flags.reason` or `flags.loss` for a cell that isn't in the grid, or after resizing
the lists that they read.

## How it works
1. **The background** is each channel's median over a block of times, smoothed along frequency. The blocks
   are joined by straight lines. A grid of one block gets its slope from a line that's fitted to the times
   that have no burst. Known bad cells are ignored, and so are cells that are far above the rest of their
   block.
2. **The noise** comes from each channel's median distance to that background, pooled with its neighbors'.
   It ignores the same cells.
3. **Windows** of 2, 4, 8 cells and so on are tested after the single cells, along time and along
   frequency, with a lower threshold for each length. This is a form of SumThreshold. A cell that's already
   flagged is left out of every later sum.
4. **Short gaps** between the flags that were found are filled.
5. **Busy times** have the rest of their cells flagged. That's done last and once, so it changes no
   background, noise, window or join.

The median of whole numbers can be off by half, so noisy ones are dithered for the first two steps. The
dither is the same on every call, and cells are judged by their own readings.

A protected channel does the first four steps along time only, from its own readings. So steady
interference in that channel is kept along with the spectral line.

## The code
`flag` is in rfi.stet, and calls the steps in order. Each step has a folder, and the file that's named
after the folder is the one to read first. To learn the exact rules, start with src/plain/plain.stet.
NOTES.md has the rules that must always hold.

| Folder | What it does |
|-|-|
| src/bandpass | It divides the readings by the bandpass, and finds the cells that are above it. |
| src/survey | It estimates the background and the noise, a stripe of channels at a time. |
| src/search | It scores each cell, slides the windows and joins the flags, in tiles that stay in the cache. |
| src/sieve | It rules out most windows by cheap upper bounds, which changes no answer. |
| src/report | It writes the reasons and the mask, drops busy times and counts the losses. |
| src/common | It has what the steps share: the grid, its strips and lanes, and medians. Read strips.stet first. |
| src/plain | It does the whole job a cell at a time, for the tests to compare with. |
| tests/shares | It measures how much is caught and lost, with a module for each subject. |

To check a change, run `stet prove`, `stet test --scripts` and `slow/caller.sh`. The last one shows that a
program that imports the package still passes its own proofs.
