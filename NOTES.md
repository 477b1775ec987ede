# Notes

## Rules that must always hold
1. My readings are never altered, and a flag that I passed in is never cleared.
2. What's in a cell that I marked as bad, or in an uncalibrated one, changes nothing else. An already
   flagged spike can't inflate a longer window's sum.
3. A protected channel gets only time-based tests, so my spectral line is kept. Neither another
   channel nor a bandpass changes its answers, and what it holds never changes another channel's.
4. The mask and the reasons match the plain version's exactly.
5. Every flag has a reason, and a channel's loss is exactly its flagged cells.
6. No readings or settings make `flag` panic or run forever, so it never stops my pipeline.
7. Bright blips and faint, persistent streaks are caught. A bright burst that's caught doesn't hide
   those streaks, if it fills up to a third of a level block.
8. Clean data is left nearly whole, though the channels that are joined inside a comb don't count as
   lost. What a lone good time holds doesn't cost me clean data at other times.
9. An even drift in gain doesn't cost me a short scan's clean data, and following it doesn't hide a
   burst of up to a third of a level scan.
10. Clean whole numbers are kept at any level, if their noise before rounding is at least 0.8, or at
    least 0.5 where I give `noise`.
11. With a true bandpass, bright interference over up to a third of the band is caught however long it
    lasts or flickers, and the band's shape costs me no clean data. Without `noise`, the limit for
    `above_bandpass` goes by the clean noise in that part of the band.
12. A smooth error of up to half of `bandpass_error` gets no clean channel flagged as `above_bandpass`,
    wherever a satellite or a gap of up to a third of the band lies.
13. Lowering `busy_share` from its default, at which no time is busy, only adds flags. It never clears
    one or changes its reason.

## Other rules

### Reasons, windows and joins
- `known_bad`, `not_finite`, `uncalibrated` and `above_bandpass` outrank the other reasons, in that
  order. Otherwise a cell has the reason of the first test that flagged it, and at each length, time
  goes before frequency.
- A dip in power isn't flagged. A cell counts as at most one single-cell threshold below its
  background, so that one dropout can't hide a streak.
- A reading whose background overflows an F32 to NaN is flagged as a blip.
- A window has to fit inside the grid, so a length that's longer than an axis is skipped there.
- A window's limit is its length times its threshold. A cell that a shorter window flagged in the
  same direction takes a whole threshold off that, and any other flagged cell takes off half.
- To a frequency window, a protected channel is a flagged cell. Windows and joins may reach across one.
- Only blips, runs and cells above the bandpass are joined, so incoming flags aren't, and one join
  never leads to another.
- A time's share of spoiled cells is rounded to the nearest F64 before it's compared with `busy_share`,
  so 29 of 100 is exactly 0.29, and 1 of 3 is exactly `1.0 / 3.0`.

### The background and the noise
- A cell is too bright to have a say in its channel's level or noise from about 3.5 to 5.5 standard
  deviations over its block's median, or up to 11 in a short block. Such cells stay in if there's only
  a cell or two that's barely bright, or if the block has under 5 usable cells.
- A block with under 5 usable cells in a channel (or under half, if it's short) takes its level from
  the nearest usable times, if there are enough within a block's length. It has no say in that
  channel's noise, unless all of the channel's blocks are like it.
- A cell is lone if its channel has no other usable one within its block's length, which may be less
  than `block_times`. Lone cells count toward a background or a noise only where the other cells
  within `channel_reach` give none.
- A short scan's drift is judged in sections of up to 512 channels. A section counts as level if it
  has under 10 usable times, or if its channels' slopes agree no more than chance would have them. The
  drift is smoothed over `channel_reach`, or over 31 channels on each side if that's more.
- The estimated noise is at least about a hundred-thousandth of the background, so that rounding
  isn't flagged.

### Whole numbers
- A channel has noisy whole numbers if it has no fraction, and over 1 in 32 of its changes from time to
  time are up by 1, and as many are down by 1. Unprotected channels pool their counts in groups of 32.
  Lone cells don't count, except in a single spectrum, where the changes are from channel to channel.
- Their dither is up to a half for each cell. It's used for a drift and a quiet level, as well as for a
  background and a noise.

### The bandpass
- A finite reading that overflows when it's divided by its number counts as the largest F32 of its sign.
- Each time's quiet level is fitted to that time alone. If it overflows an F32, that time skips the test
  for `above_bandpass`.
- A part of the band that begins with a jump up is a satellite, so the fitted line doesn't give way to it.
- Without `noise`, the noise for `above_bandpass` comes from up to 32 evenly spread times, and a lone
  time only counts if all are lone. It's measured between channels that are two apart, where their mean
  is quiet, so a bow doesn't count toward it, but a bandpass's errors from channel to channel do. It's
  pooled over 31 channels on each side, whatever `channel_reach` is, and is never less than the quiet
  level's own error at that time.
