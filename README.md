# leadlag

Estimates the volatility and correlation of two markets, and which of them moves first, from quotes
that arrive at different, irregular instants. It uses the Hayashi-Yoshida estimator over a range of
time shifts, so neither feed is forced onto a common clock.

## Try it

    stet build -o tmp/leadlag
    python3 examples/simulate.py tmp/demo
    cd tmp/demo
    ../leadlag future.csv fund.csv --sessions sessions.csv --halts halts.csv --clock-uncertainty 500us

In these simulated markets the future is 4 ms ahead, the correlation is 0.8 and the volatility is
0.2% a session. The report begins like this, and goes on to each session and to the quote counts.

    A is future.csv, and B is fund.csv.

    Likely lead: A leads B by 4ms.
    Consistency: of 5 sessions, A leads in 5, B in 0, and the lead is unresolved in 0.
    Their best shifts run from 4ms to 5ms, with a median of 4ms.

    Shifts of up to 100ms each way were tried, in steps of 1ms. A positive one has A first.
    The clock uncertainty is 500µs.

    Correlation        shift  plain  without jitter
    with no shift         0s  0.251           0.749
    at the best shift    4ms  0.267           0.797

    Volatility per session  realized  two-scale    jitter  changes  slow scale
    A                         0.370%     0.199%  0.00101%  240,260    36 ticks
    B                         0.322%     0.200%  0.00100%  160,107    31 ticks

| Option | What it sets |
|-|-|
| `--sessions FILE` | The trading sessions. Required |
| `--clock-uncertainty TIME` | How far apart the two clocks may be, such as `250ns` or `1.5ms`, unless a session has its own. Required |
| `--halts FILE` | The halts of both markets, in one file. Each applies to both feeds |
| `--step TIME`, `--shifts N` | The shifts to try: zero, and N steps to each side, for an N from 0 to 100000. 1ms and 100 by default |
| `--slow-scale N` | How many ticks the slow scale spans. By default, the cube root of the most changes in any stretch, and at least 2 |
| `--outlier-factor N`, `--keep-outliers` | The factor in cleaning rules 4 and 6, which is 50 by default, or neither rule |
| `--max-gap TIME` | Leaves out any longer silence in either feed, as an outage. By default, none is looked for |
| `--json` | Prints JSON, which also has the correlation at every shift |

It exits with 1 if there's no session in which both prices change, with 2 for a mistake in an option
or a file, and with 3 if output was lost, or quietly with 141 if that was to a closed pipe. Both feeds
are held in memory: 19 million quotes took 13 seconds on four cores, and 0.8 GB, with the default
shifts. So is each session's curve: with five sessions, `--shifts 100000` takes 40 MB, or 0.3 GB with
`--json`, and more sessions take more. That many shifts took 86 seconds on 400,000 quotes.

## Input

Files are CSV with a header. Quotes need the columns `time`, `bid` and `ask`, and sessions and halts
need `start` and `end`. Sessions may also have `clock_uncertainty`, which is described below. Other
columns are ignored. A time is whole nanoseconds since 1970, or RFC 3339 with its offset, as in
`2027-01-04T09:30:00.123456789-05:00`. A session or a halt includes its start and not its end.

Rows may be in any order, but **quotes that share an instant have to be in the order they were sent,**
since the last is kept. So a quotes file is refused as *newest first* if more of its rows go back in
time than forward, and some row has the same time as the one above. The message gives the first such
row's line. That's all that can be told from the times. A file that's shuffled, or only partly reversed,
can still pass with the wrong quote last, and one that's refused may have had its ties the right way round.

Halts cut each session into *stretches*, and nothing below reaches from one stretch into another.
Cleaning drops these quotes in turn, and the report counts each kind:

1. Those **outside sessions** or **in a halt**.
2. **Bad price:** a side is empty, NaN, infinite, zero or negative.
3. **Crossed:** the bid is above the ask.
4. **Wide spread:** over 50 times the stretch's median nonzero spread.
5. **Superseded:** a later row has the same time.
6. **Spike:** the mid is further from the median of the 11 nearest than 50 times the stretch's median
   nonzero change. So a jump is kept if six quotes come before it in its stretch, and it lasts for six.
   A stretch with fewer than 11 has no spikes. In a *quiet* one, with fewer than 11 nonzero changes, a
   wild quote can set that median itself. So there a mid is also a spike if it's further in price from
   the median of the 11 nearest than rule 4's limit, by over a millionth of it.

The quotes can't show whether a brief move was real, so in a quiet stretch one that's beyond that limit
is dropped either way. A wild quote can still survive in a stretch that has fewer than 11 quotes, that
has no nonzero spread to set the limit, or whose 11 or more changes are mostly wild ones.

A quote that passes those rules and repeats the mid is counted as **unchanged**, and the rest as
**used**. A repeat shows that the price hadn't moved yet. In the covariance it ends one interval, with
a change of exactly zero, and starts the next. So mids of 100, 100 and 101 at 0ms, 4ms and 5ms put the
rise between 4ms and 5ms. The time that a feed covers includes its repeats. Volatility, jitter, the
number of changes and the slow scale go by the used quotes alone.

**Give it every quote, repeats included.** Without repeats each change seems to start at the one before,
so the market whose price changes less often looks early. That can give a false lead if a feed was cut
down to its price changes, or seldom repeats a quote in the first place. A caution, which is
`few_repeats` in JSON, says when the overall leader has under nine tenths as many changes as the other
market, and fewer than three repeats for each. Skipped sessions are left out of those counts.

The quotes can't show whether such a lead is real, so a true leader gets the caution too. And it only
counts repeats, wherever they fall. Repeating each quote three times straight away removed the caution,
and left a false lead of 9ms as it was.

## A session's own clock uncertainty

If your clocks aren't equally good every day, give the sessions file a column for that:

    start,end,clock_uncertainty
    2027-01-04T14:30:00Z,2027-01-04T21:00:00Z,
    2027-01-05T14:30:00Z,2027-01-05T21:00:00Z,3ms

A session with a value goes by it in place of `--clock-uncertainty`, whether it's larger or smaller,
and the consistency counts follow. An empty cell means the option's value. A value is written and
rounded as the option is, and may be zero. One that's negative or can't be read stops the run, as does
a header with the column twice. In the halts file, the column is ignored. It changes no correlation,
volatility, best shift or count of quotes.

**The overall lead goes by the worst of the clocks,** since its curve mixes them all. That's the largest
of the option's value and those of the sessions that aren't skipped, and its reason and cautions go by
the same. So one day with bad clocks can leave the overall lead unresolved while the other days name a
leader. To judge the rest without it, take that day out of the sessions file.

If any session has a value, the table of sessions gains a last column, with the value that each went
by. In JSON, each session that has one gains `clock_uncertainty_ns`, even if it's skipped.

## Outages

When a feed drops out, its silence becomes one long price change, which can distort the figures with
no caution. `--max-gap TIME` finds such silences and leaves them out.

The six rules are applied first, once, to each whole stretch. A feed is then silent from each quote
that passed, repeats included, to the next, and between either end of the stretch and the nearest one,
or throughout if none passed. A silence longer than TIME is an **outage**, and exactly TIME isn't.

An outage in either feed cuts the stretch for both. Quotes that passed, and lie strictly inside one,
are counted as **in an outage**, and one exactly at its start or end stays unless it's inside another.
Each *piece* that's left then counts as a stretch for every figure, verdict and caution, and for
skipping sessions. A feed's first quote in a piece is used, even if it repeats the mid.

The report counts each feed's outages, and lists the ten longest by when they began. It gives the time
that they took, with any that both feeds lost taken once, out of the open time, which is all sessions
less halts. A caution says if that's over a tenth. JSON lists every one in `outages`, and has
`max_gap_ns`, `open_ns`, `outage_ns`, each session's `outage_ns` and each tally's `in_outage`.

**Choose a TIME** well above the longest lull that the slower feed has when it's healthy, and below the
dropouts that you want to catch. A few times its heartbeat will do, if it has one. Otherwise start at
about 20 times its usual gap between quotes at the quietest time of day, and look at what's listed. A
few long outages are likely to be real. If there are many that are barely over TIME, raise it.

- **A quiet market looks like an outage.** Cutting at ordinary lulls leaves short pieces, whose ends
  lose pairs. That understates the correlation, and can pull the lead towards zero. On a simulated day
  whose slower feed was quoted every 12ms on average, a TIME of 1s gave the true 0.80 at 4ms, 38ms gave
  0.76, and 10ms gave 0.31 at 3ms.
- **A frozen feed that keeps repeating its last quote doesn't.** It's never silent, so its catching up
  is still one price change. List such times as halts.
- **Volatility isn't scaled up for lost time.** It covers only the pieces, so losing a third of each
  session showed a true 0.200% as 0.164%.

A hundred thousand outages among 4.7 million quotes took 5 seconds, as that day did without the option.

## Reading the report

All changes are in the logarithm of the mid price.

- **The likely lead** is the shift at which the covariance, summed over sessions, is furthest from
  zero. It's unresolved if that shift is zero, is smaller than the clock uncertainty, or ties with
  one in the other direction. The best shift is a whole number of steps, so it can round a clock
  difference up. A leader is therefore named only if it's at least the uncertainty plus one step. If
  that alone leaves the overall lead unresolved, a caution says to lower `--step`. The best shift is
  still an estimate, which noise can put more than a step from the true lead.
- **If the correlation changes sign between sessions,** they cancel in that sum, and what's left can
  peak anywhere. So each session in the range of best shifts gives its covariance at its own best shift,
  and the positive ones are totaled, as are the sizes of the negative ones. If the smaller total is over
  a fifth of the larger, the overall lead is unresolved, which JSON calls `mixed_signs`. The figures and
  the sessions' verdicts stay. Unrelated markets often get this reason too, since their signs are chance.
  It misses a change of sign within a session, and a fifth or less can still mislead if those sessions
  are far busier: three days at 0.5, and one at -0.25 with 20 times the quotes, turned A's lead of 4ms
  into B's of 16ms. So compare the lead with the sessions' own.
- **Consistency** counts the verdict of each session by itself, even one that could be chance. So thin
  sessions of markets with no lead often name a leader.
- **Realized** volatility comes from tick-to-tick changes, so quote jitter inflates it. **Two-scale**
  volatility compares those with changes over the slow scale to remove the **jitter**, which is the
  size of one quote's error. Neither is annualized. A `-` means that there were too few quotes, or
  that the estimated variance wasn't positive.
- A stretch is **short** for a slow scale of N if it has at least one change, fewer than 20 times N,
  and its own default scale is under N. One that's short for the default scale is measured on its own.
  A `--slow-scale` applies to every stretch, so a short one's movement can be removed as jitter. A
  caution says when either feed has one, in a session that isn't skipped.
- **Jitter that lingers** from one quote to the next inflates the two-scale volatility: 0.271% for a
  true 0.200% in one simulation. So without `--slow-scale`, each feed with at least 10,000 changes overall
  is measured again as `--slow-scale` would at four times its reported scale, with a `-` counting as zero.
  If either feed's two figures differ by over a tenth of the reported one, a caution says to try a longer
  scale. In JSON it's `slow_scale_too_short`. It misses smaller feeds, inflation of up to about a sixth,
  and jitter that outlasts both scales. It doesn't say which figure is right, either. Noise can set them
  apart, and so can stretches that are short for the longer scale.
- **The default slow scale** has two more limits, with no caution of their own. If a price only crosses
  a few dozen ticks in a session, it understates the volatility: 0.194% for a true 0.277% in one
  simulation, where `--slow-scale 100` gave 0.269%. And if a feed has under 27 changes in every
  stretch, none counts as short, so the movement of one with a single change is removed as jitter.
- The **plain** correlation divides the covariance by the realized volatilities, and the one
  **without jitter** by the two-scale ones. Either can exceed 1 in a small sample.
- **Cautions** say when the overall figures are doubtful, such as when the lead could be chance. Some
  shift always fits best, even for unrelated markets.

JSON has variances where the text has volatilities, and the overall ones are totals for all sessions.
A figure that couldn't be estimated is left out.

## What's proved

The proofs show that the program follows the rules below, from the quotes that it has read to its
covariances, verdicts and counts. They're about runs that finish, and don't rule out a crash.

**They don't show that an estimate is true of the markets.** That the best shift is the true lead, and
that the two-scale volatility is free of jitter, are only tested. Each can still fail with no caution,
within the limits that are given above for few repeats, a change of sign and jitter that lingers.

- **Times.** A time is read exactly or refused. It's refused only if it's malformed, out of range, in
  a leap second or finer than a nanosecond. What a date and an offset mean is taken from Stet's library.
- **Sessions and halts.** The stretches are exactly what the halts leave of each session, and no price
  change spans a halt or a session boundary. Sorting the sessions loses none, keeps each one's clock
  uncertainty with it, and refuses them only if two overlap.
- **Cleaning.** Sorting loses no quote, and keeps those at one instant in their order. The quotes that
  pass are those that the six rules leave, and each gives its own mid at its exact time. That the rules
  go by the right medians, and pick out the right quotes as spikes, quiet stretches included, is only tested.
- **Price changes.** After the first quote in a piece, each one that passes and moves the mid by more
  than rounding makes one change. Its interval starts at the last quote that passed, even if that was
  a repeat. There are no other changes. Without `--max-gap`, each stretch is one piece.
- **Outages.** Each feed's outages are exactly its silences of over TIME, and the pieces are exactly
  what both feeds' outages leave. No price change takes longer than TIME or spans any part of an outage,
  and no shift pairs changes from opposite sides of one.
- **Covariances.** At each shift, a session's covariance counts each overlapping pair of changes in the
  same piece once, and no other pair. The overall covariance is the sum of the sessions'. A session is
  skipped exactly when a feed has no change in it.
- **Verdicts,** overall and in each session. The best shift has the covariance that's furthest from
  zero, and is the nearest to zero of any that tie. A market is named as the leader exactly when that
  covariance isn't zero, every shift that fits as well puts it ahead by at least the clock uncertainty
  plus a step, and, for the overall lead, the sessions' signs aren't mixed. So a difference between the
  clocks that's under the uncertainty is never named as a lead, provided that the best shift lands within
  a step of that difference. The consistency counts are those of the sessions' verdicts.
- **Which uncertainty.** A session goes by its own, or by the option's if it has none. The overall lead
  goes by the largest of the option's and those of the sessions that aren't skipped.
- **Reasons.** The reason for an unresolved lead is true, and is "within a step" only if no other applies.
  Overall, it's the change of sign exactly when the signs are mixed and some covariance isn't zero.
- **Swapping the files** finds the same outages, gives each covariance at the opposite shift, and names
  the same market with the same lead, or leaves the lead unresolved both ways. It gives the change of
  sign as the reason both ways or neither.
- **Counts.** Each feed's counts add up to the quotes that were read. "Outside sessions", "in a halt"
  and "in an outage" each count exactly the quotes that they should. The others are proved for one
  stretch or piece, and their totals for a whole feed are only tested.

These are only tested too:

- Reading options and CSV rows, including each clock uncertainty and its rounding, refusing a file
  that's newest first, and writing either report.
- That a mid's logarithm is accurate, and that rounding doesn't decide whether a spread is wide.
- Volatility, jitter and correlations, and that a change on the slow scale stays within one piece.
- Cautions, the range and median of the sessions' best shifts, and the count of rows out of order.
- The open time, the time that outages took, and the order in which they're listed.
- That the `clock_uncertainty` column leaves the other figures and sessions exactly as they were.
- That swapping the files swaps the volatilities, mirrors the range and median, and keeps the cautions.

The tests use examples, generated inputs, simulated markets whose truth is known, and a slow reference
in test/reference.py. That the cleaned quotes' times strictly rise, and that no integer overflows, is
checked on every run.
