# Notes

## Open questions
- **What does "only time-based tests" mean for a protected channel's background?** A line is a
  persistent streak, so against a background smoothed across frequency, the time windows would flag
  it. A protected channel therefore gets its background and noise from its own readings alone. The
  price is that steady interference in that channel is kept too.
- **Should a dip in power be flagged?** Interference adds power, so only an excess is.
- **Should incoming flags be joined?** They aren't, since dropping every other dump would then cost
  the whole observation.

## Rules that must always hold
1. My readings are never altered.
2. A flag that I passed in is never cleared.
3. What's in a cell that I marked as bad changes nothing else, and an already flagged spike can't
   inflate a longer window's sum.
4. A protected channel gets only time-based tests, so my spectral line is kept, and nothing in
   another channel can get it flagged.
5. The mask and the reasons match the plain version's exactly.
6. Every flag has a reason, and a channel's loss is exactly its flagged cells.
7. Bright blips and faint, persistent streaks are caught, and clean data is left nearly whole.
