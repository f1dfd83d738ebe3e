# Notes

## Open questions about the spec
None.

## Rules that must always hold
1. My timestamps stay exact whole nanoseconds. None is rounded, and one that can't be kept exactly is refused.
2. Each overlapping pair of intervals counts once, at every shift, and no other pair counts.
3. No interval, and so no price change, spans a halt or a session boundary.
4. A lead smaller than my clock uncertainty is reported as unresolved. A market is named as the leader only if every shift that fits best puts it ahead by at least my clock uncertainty plus a step. In a session, that's its own value, or else the option's. Overall, it's the largest of the option's and those of the sessions that aren't skipped, and the reason and cautions go by that too. README.md gives the limit that noise sets.
5. The market that's named as the leader is the one that moved first, whichever file I give first. Swapping my files names the same market with the same lead, or leaves it unresolved both ways. README.md gives the limits for a feed with few repeats, and for a correlation that changes sign.
6. Quote jitter doesn't inflate the two-scale volatility. README.md gives the limit for jitter that lingers.
7. No quote vanishes: each is counted as used, as unchanged, or under the reason that it was dropped.
8. A price change's interval starts at the last quote that passed cleaning, even one that repeated the mid.
9. With `--max-gap`, no interval is longer than TIME, and no price change, on either scale, spans any part of an outage in either feed. No shift pairs changes from opposite sides of one.
10. A quote is counted as in an outage exactly when it passed cleaning and lies strictly inside one.
11. Swapping my files finds the same outages.
12. A session's own clock uncertainty stays with it, in whatever order my file lists them, and has no effect on any other session's result.
13. The `clock_uncertainty` column changes no correlation, volatility, best shift or count of quotes.
14. Without that column, or with all its cells empty, neither report shows any sign of it.
15. No overall leader is named when the sessions' signs disagree, as README.md defines that, whichever file I give first.
16. No figure is reported from a quotes file that's refused as newest first, and any other order of rows is accepted.

## Other rules that a user would notice
- A row that can't be read stops the run, with its file and line. So does a row of over 1 MiB.
- Every row counts towards whether a file is newest first, even one that cleaning would drop. A row that can't be read is reported first, wherever it is.
- A time before 1970 or after 2262-04-11 is refused, as is one in a leap second or finer than a nanosecond.
- An option that's given twice is refused.
- `--step` and `--max-gap` drop any fraction of a nanosecond. Each number in a clock uncertainty, the option's or a session's, is rounded up to a whole one, so that rule 4 holds.
- Sessions may touch, but overlapping ones are refused. Halts may overlap, and may lie outside sessions.
- Column names are matched without regard to case, and spaces around a cell are ignored. Outside a quoted cell's quotes they're refused, as in standard CSV.
- Log prices are rounded to 1e-11, and a mid within one such unit of the last used one is a repeat.
- A spread is wide only if it passes the limit by over a millionth of it, so that rounding never drops one that equals it.
- Whether a stretch is quiet goes by the quotes that cleaning rules 1 to 5 leave, before any spike is dropped. Its limit is the very one that the wide spreads were judged by.
- Two intervals that only touch don't overlap.
- Of the reasons for an unresolved lead, the first that applies is given: `no_covariance`, `mixed_signs` (overall only), `no_shift`, `within_uncertainty`, `tied`, `within_a_step`.
- Of shifts that fit equally well, the one nearest zero is reported, and of two that are equally near, the negative one.
- A session stays out of the range and median of best shifts if its best shift ties with its opposite, or its covariance is zero throughout. It still counts as unresolved. Any other unresolved session stays in them.
- A session in which either feed's price never changes is skipped, and stays out of the overall figures and the consistency counts. Its quotes are still in the cleaning counts.
- The overall two-scale variance is estimated from all sessions' changes together, so it can differ from the sum of the sessions' own.
- Without `--slow-scale`, a short stretch of one change is taken to have the long ones' jitter. The jitter and the slow scale that are reported are the long ones'.
- The cautions `few_repeats` and `slow_scale_too_short` come before all others, in that order, and at most once each. The second compares the volatilities before they're rounded for the report.
- The caution on a chosen slow scale comes once, after all others but the one on outages, which is last. `--slow-scale 2` never gets it, since no default scale is smaller.
- A lead "could be chance" unless its gain over no shift is significant at 5%, allowing for the number of shifts tried. Coverage is uneven if the feeds share under 90% of the time that the longer one covers.
- A quote at an outage's start or end stays even if nothing else is left around it, as where two outages touch. It's then a piece by itself, and counts as used.
- A skipped session's outages are listed, and count towards the time that outages took.
- Of outages that are equally long, the table shows the earliest first, and then A's before B's. JSON lists them all by their starts, and then A's before B's.
- "Out of order" counts the rows whose time is earlier than the row above.
