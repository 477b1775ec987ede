# Notes

## Rules that must always hold
1. My readings are never altered.
2. A flag that I passed in is never cleared.
3. What's in a cell that I marked as bad changes nothing else, and an already flagged spike can't
   inflate a longer window's sum.
4. A protected channel gets only time-based tests, so my spectral line is kept, and nothing in
   another channel can get it flagged. What it holds never changes another channel's flags.
5. The mask and the reasons match the plain version's exactly.
6. Every flag has a reason, and a channel's loss is exactly its flagged cells.
7. Bright blips and faint, persistent streaks are caught, and clean data is left nearly whole.
8. No readings or settings make `flag` panic or run forever, so it never stops my pipeline.
9. What a lone good time holds doesn't cost me clean data at other times.
10. An even drift in gain doesn't cost me a short scan's clean data, and following it doesn't hide a
    burst of up to a third of a level scan.
11. With a true bandpass, bright interference over up to a third of the band is caught however long
    it lasts, and the band's shape costs me no clean data.
12. A bandpass never changes a protected channel's answers, and what an uncalibrated cell holds
    changes nothing else.
13. At the default `busy_share`, no time is busy. Lowering it only adds flags, and never clears one or
    changes its reason.
14. A bright burst that's caught doesn't hide my faint streaks, if it fills up to a third of a level
    block.
15. A smooth error of up to half of `bandpass_error` gets no clean channel flagged as `above_bandpass`,
    wherever a satellite or a gap of up to a third of the band lies.
16. Clean whole numbers are kept at any level, if their noise before rounding is at least 0.8, or at
    least 0.5 where I give `noise`.
17. Without `noise`, the limit for `above_bandpass` goes by the clean noise in that part of the band,
    and a satellite's own flicker doesn't hide it.

## Other rules
- A protected channel's background and noise come from its own readings alone, so steady interference
  in that channel is kept too.
- A dip in power isn't flagged.
- Incoming flags aren't joined.
- The background takes one round, even where a fast drift crosses a known bad stretch.
- A channel's bright cells in a block have no say in its level or its noise. Bright is from about 3.5
  to 5.5 standard deviations over the block's median, and up to 11 in a short block. They stay in if
  there's only a cell or two that's barely bright, or if the block has under 5 usable cells.
- A short scan's drift is judged in sections of up to 512 channels. A section counts as level if it
  has under 10 usable times, or if its channels' slopes agree no more than chance would have them.
- That drift is smoothed over `channel_reach`, or over 31 channels on each side if that's more.
- A cell has the reason of the first test that flagged it. At each length, time goes before frequency.
- A window has to fit inside the grid, so a length that's longer than an axis is skipped there.
- A window's limit is its length times its threshold. A cell that a shorter window flagged in the
  same direction takes a whole threshold off that, and any other flagged cell takes off half.
- To a frequency window, a protected channel is a flagged cell. Windows and joins may reach across
  one, but never mark it or use what's in it.
- Only blips, runs and cells above the bandpass are joined, and one join never leads to another.
- The clean channels inside a comb are joined, and that doesn't count as losing clean data.
- A cell counts as at most one single-cell threshold below its background, so that one dropout can't
  hide a streak.
- A block with under 5 usable cells in a channel (or under half, if it's short) takes its level from
  the nearest usable times, if there are enough within a block's length. It has no say in that
  channel's noise, unless all of the channel's blocks are like it.
- A cell is lone if its channel has no other usable one within its block's length, which may be less
  than `block_times`. Lone cells count toward a background or a noise only where the other cells
  within `channel_reach` give none. Two to four good times together aren't lone.
- Noisy whole numbers are dithered wherever a background, a drift, a noise or a quiet level is estimated,
  by a fixed amount of up to a half for each cell. Each cell is still judged by its own reading.
- A channel has noisy whole numbers if it has no fraction, and over 1 in 32 of its changes from time to
  time are up by 1, and as many are down by 1. Unprotected channels pool their counts in groups of 32.
  Lone cells don't count, except in a single spectrum, where the changes are from channel to channel.
- The estimated noise is at least about a hundred-thousandth of the background, so that rounding
  isn't flagged.
- A reading whose background overflows an F32 to NaN is flagged as a blip.
- A channel's loss includes the flags that came in.
- `known_bad`, `not_finite`, `uncalibrated` and `above_bandpass` outrank the other reasons, in that
  order.
- Each time's quiet level is fitted to that time alone. It gives way to another line if part of the band
  strays from it, and that line is within half of `bandpass_error` of that part and of over half of the
  band. A part that begins with a jump up is a satellite, and is no reason to change the line.
- Without `noise`, the noise for `above_bandpass` is one figure for each channel, from up to 32 evenly
  spread times. It's measured between channels that are two apart, where their mean is quiet, so a bow
  doesn't count toward it, but a bandpass's errors from channel to channel do. It's pooled over 31
  channels on each side, whatever `channel_reach` is. A channel that's mostly not quiet takes its noise
  from a straight line between the nearest ones that are. A lone time only counts if all are lone.
- That noise is never less than the quiet level's own error at that time. If under 32 channels can be
  measured, each time uses one noise for its whole band.
- A finite reading that overflows when it's divided by its number counts as the largest F32 of its sign.
- A time whose quiet level overflows an F32 skips the test for `above_bandpass`.
- A time's share of spoiled cells is rounded to the nearest F64 before it's compared with `busy_share`,
  so 29 of 100 is exactly 0.29, and 1 of 3 is exactly `1.0 / 3.0`.
