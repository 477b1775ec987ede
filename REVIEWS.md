# Reviews

## 2027-01-08, at bde7c99
I called the built package on over 1,500 kinds of made-up observation with known answers: tiny grids,
drifts, bursts, gaps, dropouts, satellites, curved bands, rounded readings and busy times. I timed
extreme settings and many ties on up to 3,600 by 32,768. The fast and plain versions agreed on 50,000
cases from new seeds. I found two bugs, and neither is in the rule for busy times.

Unless I say otherwise, a grid is 450 times by 1,024 channels, a reading is 1,000 plus Gaussian noise
of 1, the settings are the defaults, and "a bandpass" is all ones. Shares are pooled over several draws.

### Bugs, worst first
**1. A smooth error within `bandpass_error` costs every clean channel beyond a satellite or a gap.**
- **Input:** 8 times, with a bandpass, `noise` given as 1, and no noise in the readings. Channel k holds
  1,000 + 5 × cos(2πk ÷ 1,024). A satellite adds 1,000 to channels 600 to 899.
- **Right answer:** only 600 to 899 are flagged. The satellite covers under a third of the band, and
  clean data is within 0.5% of a level line, where 1% is allowed. README.md says that a smooth error
  with a period of 200 channels or more "only has to stay within `bandpass_error`".
- **What it did:** channels 900 to 1,023 were `above_bandpass` too.
- With real noise and no `noise` given, it loses those channels at 38, 75 and 450 times. That's 17% of
  the clean data, or all of it at a `busy_share` of 0.35. It's also 17% with no satellite, if 600 to 899
  are known bad, though that grid loses nothing without the bandpass. It can happen with no gap at all:
  noise of 0.5 and a curve of 9 × sin(π ÷ 4 + 2πk ÷ 1,024) lose 5% of 75 times.

**2. Clean readings that are whole numbers are flagged, and giving `noise` can make that far worse.**
- **Input:** 256 channels. Each reading is 100.4 plus Gaussian noise of 0.8, rounded to a whole number.
  `noise` is given as 0.85, which is their true standard deviation.
- **Right answer:** next to nothing is flagged, by rule 7 in NOTES.md. There's no interference, and
  README.md's advice for readings that are rounded more coarsely than their noise is to give `noise`.
- **What it did:** it flagged 51%, mostly as `time_run`. Without `noise`, it flagged none.
- With noise of 0.5, it flags 99% given the true `noise`, and 84% without. With noise of 2, which needs
  no `noise` by that advice, the defaults flag 2.3%, against README.md's 0.1%. It depends on where the
  level lies between two whole numbers: at exactly 100, giving `noise` works.

### Gaps, for the owner to decide
README.md or NOTES.md names each of these, at least in part.
- **The worst overloads aren't busy.** With a bandpass and a `busy_share` of 0.25, I added 1,000 to
  the first 450 channels at times 150 to 349, and all of those times were dropped. With 600 channels,
  or all of them, only 44% were, and next to none if it lasted for the whole grid. At times 60 to 99
  it's caught, but 7% of the clean times are dropped too.
- **A protected channel hides an overload.** With those settings, 300 to 599 protected, and 1,000 in
  channels 100 to 439 at times 100 to 299, under half of those times' cells were flagged. Protected
  cells under a steady satellite count as clean in the share. They also stay clean at a busy time,
  which NOTES.md already asks about.
- **An unmarked dropout can hide a satellite.** In 75 times with a bandpass, zeros in channels 0 to 319
  hid 99.9% of a satellite of 1,000 in 500 to 799. With it in 683 to 1,023, 57% was caught, and 47% of
  the clean data lost. Zeros in 256 channels did no harm. The bandpass's limits in README.md warn only
  of a dip over half the band.
- **A curved target spectrum is flagged.** With a bandpass, multiplying the readings by
  (1 + k ÷ 1,024) to the power of -0.7 lost 40%. Without one, it lost under 0.1%.
- **So is a rough bandpass.** Errors of 0.05% from channel to channel lost 20%. With no bandpass, a
  ripple of 1% with a period of 100 channels lost 23%.
- **Uneven gain costs clean times.** A jump of 1% lost 11%, and a wobble of 0.1% from time to time lost
  57%. A drift of 3 over 38 times lost 27% once the scan was padded to 128 with known bad times.
- **Two to four good times with a burst** at time 167, inside known bad times 60 to 339, lost 16%.
- **Wide interference that grows evenly** by 3 a time, from time 4 of 38, was wholly missed, and 3 of
  the 4 clean times were flagged.
- **A wide `channel_reach` takes minutes.** README.md suggests raising it for wide interference. At
  3,600 by 32,768, the default took 0.16 s, 511 took 5 s, 2,047 took 23 s and 8,191 took 133 s.

## 2027-01-08, second review, at 4905931
I looked where the first review didn't: two kinds of interference at once, noise that varies across
the band or with time, streaks near edges and gaps, combs, narrow bands, dead channels, extreme units,
and small blocks and reaches. I found two more bugs, and the plain version has both. The two versions
agreed on 15,000 cases from new seeds without AVX-512, and for callers on eight threads.
slow/caller.sh passes.

Unless I say otherwise, a reading is 1,000 plus Gaussian noise of 1, and the settings are the defaults.
Shares are pooled over several draws.

### Bugs, worst first
**1. A bright burst that's wholly caught hides the faint streaks in the rest of the scan.**
- **Input:** 64 times by 256 channels. Streaks add 2 to channels 40, 128 and 200 at every time. A burst
  adds 1,000 to every channel at times 0 to 19.
- **Right answer:** the burst and nearly all of the streaks are flagged, by rule 7 in NOTES.md. The
  burst is under a third of the scan, so it isn't "long", and README.md names no such shortfall. At
  times 20 to 63, 99% of the streaks is caught with no burst, and 98% if the burst is known bad.
- **What it did:** it flagged the burst as blips, and **none of the streaks** at times 20 to 63, in 50
  draws. A bandpass of all ones doesn't help. Given the true `noise`, it catches 93%, but only 33% of
  streaks of 1.5, against 91% if the burst is known bad.
- Long grids suffer too. In 450 times, with the burst at every fifth time, as from a radar, it catches
  14% of streaks of 1 between the bursts. That's 98% with no bursts, and 93% if they're known bad.

**2. A true bandpass gets clean channels flagged where they're noisier than the rest of the band.**
- **Input:** 75 times by 1,024 channels, with no interference. The bandpass is
  b = 0.05 + 0.95 × sin²(π(k + 0.5) ÷ 1,024) in channel k, and a reading is 1,000 × b plus noise of 5.
- **Right answer:** next to nothing is flagged. Rule 11 says that with a true bandpass, "the band's
  shape costs me no clean data". README.md doesn't ask for noise in proportion to the bandpass, or for
  `noise` here. Without the bandpass, this grid loses under 0.1%.
- **What it did:** it flagged 6.6%, half as `above_bandpass` and half as `joined`, or 92% at a
  `busy_share` of 0.05. It's also 6.6% if the readings are divided by b and the bandpass is all ones,
  as README.md advises for calibrated data. Given the true `noise`, it flags none.
- A level band with noise of 10, but 100 in its last quarter, loses 12% with all ones, and none without.

### Gaps, for the owner to decide
README.md or NOTES.md names each of these, at least in part, but for the last. Grids have 256 channels.
- **"Wide" starts sooner than a user would think, and hides blips nearby.** In 75 times, only 18% of a
  steady 1,000 in channels 16 to 37 was caught, though it's under half of the reach of each channel
  that it's in. It's the same 16 channels from 50 known bad or protected ones. Blips of 500 in channels
  5 and 10 were left clean, even in 450 times, where the interference itself is all caught.
- **A slightly longer scan misses a burst.** A burst of 1,000 across the band at times 0 to 20 is all
  caught in 64 times. In 65, none of it is, and 18% of the clean data is lost. One at times 0 to 15
  of 65, which isn't "long", is caught, but costs 6%.
- **A drift hides blips in a protected channel.** With a drift of 10 over 38 times, a blip of 15 at
  time 19 was never caught there, and always was if the channel wasn't protected. README.md warns
  that such a drift is flagged, and not that it hides anything.
- **A bell-shaped band loses its edges.** With no bandpass, 450 times lost 9% when the readings were
  multiplied by a centered Gaussian whose standard deviation is a third of the band.
- **Noise that grows with time is flagged.** Readings of 100 with noise of 1, multiplied by
  1 + (t ÷ 900)⁴ over 900 times, as when a source sets, lost 2%.
