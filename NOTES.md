# Notes

## Open questions about the spec
- **Does a halt in one market stop both?** The spec doesn't say whose halts they are. Here every halt applies to both feeds, so that their variances and their covariance cover the same time.
- **Is a lead that equals the clock uncertainty resolved?** The spec says "smaller than", so it is. A lead of zero never is.
- **What does cleaning remove?** The spec doesn't say. README.md lists the rules that were chosen.

## Rules that must always hold
1. My timestamps stay exact whole nanoseconds. None is rounded, and one that can't be kept exactly is refused.
2. Each overlapping pair of intervals counts once, at every shift, and no other pair counts.
3. No price change spans a halt or a session boundary.
4. A lead smaller than my clock uncertainty is reported as unresolved.
5. The market that's named as the leader is the one that moved first, whichever file I give first.
6. Quote jitter doesn't inflate the two-scale volatility.
7. No quote vanishes: each is either used, or counted under the reason that it was dropped.
