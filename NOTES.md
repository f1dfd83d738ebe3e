# Notes

## Open questions about the spec
None.

## Rules that must always hold
1. My timestamps stay exact whole nanoseconds. None is rounded, and one that can't be kept exactly is refused.
2. Each overlapping pair of intervals counts once, at every shift, and no other pair counts. Two that only touch don't overlap.
3. A price change's interval starts at the last quote that passed cleaning, even one that repeated the mid. No interval, and no price change on either scale, spans a halt, a session boundary or any part of an outage in either feed, and no shift pairs changes from opposite sides of one. With `--max-gap`, no interval is longer than TIME.
4. A lead smaller than my clock uncertainty is reported as unresolved. A market is named as the leader only if every shift that fits best puts it ahead by at least my clock uncertainty plus a step. In a session, that's its own value, or else the option's. Overall, it's the largest of the option's and those of the sessions that aren't skipped, and the reason and cautions go by that too.
5. The market that's named as the leader is the one that moved first, and none is named overall when the sessions' signs disagree. Swapping my files finds the same outages, and names the same market with the same lead, or leaves it unresolved both ways.
6. Quote jitter doesn't inflate the two-scale volatility.
7. No quote vanishes: each is counted as used, as unchanged, or under the reason that it was dropped. It's counted as in an outage exactly when it passed cleaning and lies strictly inside one.
8. A session's own clock uncertainty stays with it, in whatever order my file lists them. It has no effect on any other session's result, or on any correlation, volatility, best shift or count of quotes.
9. No figure is reported from a quotes file that's refused as newest first, and any other order of rows is accepted.

README.md gives the limits of rules 4 to 6.

## Other rules that a user would notice
### Options and files
- An option that's given twice is refused.
- `--step` and `--max-gap` drop any fraction of a nanosecond. Each number in a clock uncertainty, the option's or a session's, is rounded up to a whole one, so that rule 4 holds.
- A row that can't be read, or is over 1 MiB, stops the run with its file and line. That's reported ahead of the file's being newest first, wherever the row is.
- Every row counts towards whether a file is newest first, even one that cleaning would drop. "Out of order" counts the rows whose time is earlier than the row above.
- A time before 1970 or after 2262-04-11 is refused.
- Sessions may touch, but overlapping ones are refused. Halts may overlap, and may lie outside sessions.
- Column names are matched without regard to case, and spaces around a cell are ignored. Outside a quoted cell's quotes they're refused, as in standard CSV.

### Cleaning and outages
- Log prices are rounded to 1e-11, and a mid within one such unit of the last used one is a repeat.
- A spread is wide only if it passes the limit by over a millionth of it, so that rounding never drops one that equals it.
- Whether a stretch is quiet goes by the quotes that cleaning rules 1 to 5 leave, before any spike is dropped. Its limit is the very one that the wide spreads were judged by.
- A quote at an outage's start or end stays even if nothing else is left around it, as where two outages touch. It's then a piece by itself, and counts as used.
- Of outages that are equally long, the table shows the earliest first, and then A's before B's. JSON lists them all by their starts, and then A's before B's.

### Leads and figures
- Of the reasons for an unresolved lead, the first that applies is given: `no_covariance`, `mixed_signs` (overall only), `no_shift`, `within_uncertainty`, `tied`, `within_a_step`.
- Of two shifts that fit equally well and are equally near zero, the negative one is reported.
- A session stays out of the range and median of best shifts if its best shift ties with its opposite, or its covariance is zero throughout. It still counts as unresolved. Any other unresolved session stays in them.
- A skipped session stays out of the overall figures and the consistency counts. Its quotes are still in the cleaning counts, and its outages are still listed and count towards the time that outages took.
- The overall two-scale variance is estimated from all sessions' changes together, so it can differ from the sum of the sessions' own.
- Without `--slow-scale`, a short stretch of one change is taken to have the long ones' jitter. The jitter and the slow scale that are reported are the long ones'.

### Cautions
- Each comes at most once, in this order: `few_repeats`, `slow_scale_too_short`, `could_be_chance`, `peak_at_edge`, `flat_peak`, `uneven_coverage`, `step_too_coarse`, `correlation_beyond_one`, `sessions_skipped`, `slow_scale_too_long`, `much_outage`.
- `slow_scale_too_short` compares the volatilities before they're rounded for the report. `--slow-scale 2` never gets `slow_scale_too_long`, since no default scale is smaller.
- A lead "could be chance" unless its gain over no shift is significant at 5%, allowing for the number of shifts tried.
- Coverage is uneven if the feeds share under 90% of the time that the longer one covers.
