# Notes

## Open questions
- **What does "only time-based tests" mean for a protected channel's background?** A line is a
  persistent streak, so against a background smoothed across frequency, the time windows would flag
  it. A protected channel therefore gets its background and noise from its own readings alone. The
  price is that steady interference in that channel is kept too.
- **Should a dip in power be flagged?** Interference adds power, so only an excess is.
- **Should incoming flags be joined?** They aren't, since dropping every other dump would then cost
  the whole observation.
- **Should a short scan's background follow a drift in gain?** A grid of one block (64 times, by
  default) has a level background, so a drift of 3 standard deviations across it costs 28% of its
  clean cells. Always making two blocks would cure that, but a wide burst that lasted a quarter of the
  scan could then pass for background. Missed interference seemed worse, so it's left to `block_times`.
- **Is a fast drift across a known bad stretch worth a second round?** A block's median is off if such
  a stretch splits it unevenly. At 3 standard deviations a block that costs about 1% of clean cells,
  and at 13 it has cost 24%. Taking the medians again without the drift should cure it, at a price in
  speed.
- **Should a flagged cell lower a window's limit at all?** Its reading never counts, but it takes off
  half a threshold or a whole one (see below), so bright cells beside it are flagged a little sooner.
  Taking off nothing would hide streaks in data that has many flags.

## Rules that must always hold
1. My readings are never altered.
2. A flag that I passed in is never cleared.
3. What's in a cell that I marked as bad changes nothing else, and an already flagged spike can't
   inflate a longer window's sum.
4. A protected channel gets only time-based tests, so my spectral line is kept, and nothing in
   another channel can get it flagged.
5. The mask and the reasons match the plain version's exactly.
6. Every flag has a reason, and a channel's loss is exactly its flagged cells.
7. Bright blips and faint, persistent streaks are caught, and clean data is left nearly whole.
8. No readings or settings make `flag` panic or run forever, so it never stops my pipeline.
9. What a lone good time holds doesn't cost me clean data at other times.

## Other rules
- A cell has the reason of the first test that flagged it. At each length, time goes before frequency.
- A window has to fit inside the grid, so a length that's longer than an axis is skipped there.
- A window's limit is its length times its threshold. A cell that a shorter window flagged in the
  same direction takes a whole threshold off that, and any other flagged cell takes off half.
- To a frequency window, a protected channel is a flagged cell. Windows and joins may reach across
  one, but never mark it or use what's in it.
- Only blips and runs are joined, and one join never leads to another.
- A cell counts as at most one single-cell threshold below its background, so that one dropout can't
  hide a streak.
- A block with under 5 usable cells in a channel (or under half, if it's short) takes its level from
  the nearest usable times, if there are enough within a block's length. It has no say in that
  channel's noise, unless all of the channel's blocks are like it.
- A cell is lone if its channel has no other usable one within its block's length, which may be less
  than `block_times`. Lone cells count toward a background or a noise only where the other cells
  within `channel_reach` give none.
- The estimated noise is at least about a hundred-thousandth of the background, so that rounding
  isn't flagged.
- A reading whose background overflows an F32 to NaN is flagged as a blip.
- A channel's loss includes the flags that came in.
