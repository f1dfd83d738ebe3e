# leadlag

leadlag is a command for analysts who have quotes from two markets, such as a future and a fund that
tracks it. It estimates which market moves first and by how long, how closely the two move together,
and how volatile each one is.

Quotes arrive at different, irregular instants, and forcing two fast feeds onto a common clock makes
their correlation seem to vanish. So leadlag cleans the quotes, and then multiplies the price changes
whose time intervals overlap, which is the Hayashi-Yoshida estimator. It repeats that with one feed
shifted in time, and the shift that fits best is the likely lead.

## Try it

You need Stet and Python 3. From the top of this project, these commands build the program, make up
five short sessions of quotes, and compare the two markets:

    stet build -o tmp/leadlag
    python3 examples/simulate.py tmp/demo
    cd tmp/demo
    ../leadlag future.csv fund.csv --sessions sessions.csv --halts halts.csv --clock-uncertainty 500us

In this demo the future is 4ms ahead, the correlation is 0.8 and the volatility is 0.2% a session. The
report begins like this, and goes on to each session and to the counts of quotes.

    A is future.csv, and B is fund.csv.

    Likely lead: A leads B by 4ms.
    Consistency: of 5 sessions, A leads in 5, B in 0, and the lead is unresolved in 0.
    Their best shifts run from 4ms to 5ms, with a median of 4ms.

    Shifts of up to 100ms each way were tried, in steps of 1ms. A positive one has A first.
    The clock uncertainty is 500µs.

    Correlation        shift  plain  without jitter
    with no shift         0s  0.251           0.749
    at the best shift    4ms  0.267           0.797

    Volatility per session  realized  two-scale    jitter  changes  slow scale
    A                         0.370%     0.199%  0.00101%  240,260    36 ticks
    B                         0.322%     0.200%  0.00100%  160,107    31 ticks

It has found the lead of 4ms, in all five sessions. Each quote has a small error, called *jitter*, which
lowers the plain correlation and raises the realized volatility. So the figures to read are the
correlation *without jitter* at the best shift, 0.797, and the *two-scale* volatilities, 0.199% and 0.200%.

## Run it on your own quotes

    leadlag A.csv B.csv --sessions FILE --clock-uncertainty TIME

Give it a CSV file of quotes for each market, with the columns `time`, `bid` and `ask`, and a CSV file
of trading sessions, with the columns `start` and `end`. Each file begins with a header. A time is whole
nanoseconds since 1970, or RFC 3339 with its offset, as in `2027-01-04T09:30:00.123456789-05:00`.

You also have to say how far apart the two feeds' clocks may be. A lead that's smaller than that could
be the clocks' doing, so it's reported as *unresolved*. Before you rely on an answer, read
[When an answer can mislead](#when-an-answer-can-mislead).

| Option | What it sets |
|-|-|
| `--sessions FILE` | The trading sessions. Required |
| `--clock-uncertainty TIME` | How far apart the two clocks may be, such as `250ns` or `1.5ms`, unless a session has its own. Required |
| `--halts FILE` | The halts of both markets, in one file. Each applies to both feeds |
| `--step TIME`, `--shifts N` | The shifts to try: zero, and N steps to each side, for an N from 0 to 100000. 1ms and 100 by default |
| `--slow-scale N` | How many ticks the slow scale spans. By default, the cube root of the most changes in any stretch, and at least 2 |
| `--outlier-factor N`, `--keep-outliers` | The factor in cleaning rules 4 and 6, which is 50 by default, or neither rule |
| `--max-gap TIME` | Leaves out any longer silence in either feed, as an outage. By default, none is looked for |
| `--json` | Prints JSON, which also has the correlation at every shift |

The program exits with 1 if there's no session in which both prices change, with 2 for a mistake in an
option or a file, and with 3 if output was lost, or quietly with 141 if that was to a closed pipe.

## What's proved, and what's only tested

The proofs show that the program follows the rules below, from the quotes that it has read to its
covariances, verdicts and counts. They're about runs that finish, and don't rule out a crash.

**They don't show that an estimate is true of the markets.** That the best shift is the true lead, and
that the two-scale volatility is free of jitter, are only tested. Each can still fail with no caution,
as the next section says.

In this list, a *stretch* is a part of a session that no halt breaks, and a *piece* is a part of a
stretch that no outage breaks. [The fine points](#the-fine-points) give the six rules of cleaning, and
say when the sessions' signs are mixed.

- **Times.** A time is read exactly or refused. It's refused only if it's malformed, out of range, in
  a leap second or finer than a nanosecond. What a date and an offset mean is taken from Stet's library.
- **Sessions and halts.** The stretches are exactly what the halts leave of each session, and no price
  change spans a halt or a session boundary. Sorting the sessions loses none, keeps each one's clock
  uncertainty with it, and refuses them only if two overlap.
- **Cleaning.** Sorting loses no quote, and keeps those at one instant in their order. The quotes that
  pass are those that the six rules leave, and each gives its own mid at its exact time. That the rules
  go by the right medians, and pick out the right quotes as spikes, quiet stretches included, is only tested.
- **Price changes.** After the first quote in a piece, each one that passes and moves the mid by more
  than rounding makes one change. Its interval starts at the last quote that passed, even if that was
  a repeat. There are no other changes. Without `--max-gap`, each stretch is one piece.
- **Outages.** Each feed's outages are exactly its silences of over TIME, and the pieces are exactly
  what both feeds' outages leave. No price change takes longer than TIME or spans any part of an outage,
  and no shift pairs changes from opposite sides of one.
- **Covariances.** At each shift, a session's covariance counts each overlapping pair of changes in the
  same piece once, and no other pair. The overall covariance is the sum of the sessions'. A session is
  skipped exactly when a feed has no change in it.
- **Verdicts,** overall and in each session. The best shift has the covariance that's furthest from
  zero, and is the nearest to zero of any that tie. A market is named as the leader exactly when that
  covariance isn't zero, every shift that fits as well puts it ahead by at least the clock uncertainty
  plus a step, and, for the overall lead, the sessions' signs aren't mixed. So a difference between the
  clocks that's under the uncertainty is never named as a lead, provided that the best shift lands within
  a step of that difference. The consistency counts are those of the sessions' verdicts.
- **Which uncertainty.** A session goes by its own, or by the option's if it has none. The overall lead
  goes by the largest of the option's and those of the sessions that aren't skipped.
- **Reasons.** The reason for an unresolved lead is true, and is "within a step" only if no other applies.
  Overall, it's the change of sign exactly when the signs are mixed and some covariance isn't zero.
- **Swapping the files** finds the same outages, gives each covariance at the opposite shift, and names
  the same market with the same lead, or leaves the lead unresolved both ways. It gives the change of
  sign as the reason both ways or neither.
- **Counts.** Each feed's counts add up to the quotes that were read. "Outside sessions", "in a halt"
  and "in an outage" each count exactly the quotes that they should. The others are proved for one
  stretch or piece, and their totals for a whole feed are only tested.

The rest is only tested:

- Options and CSV rows are read correctly, including each clock uncertainty and its rounding. A file
  that's newest first is refused, and both reports show what was found.
- A mid's logarithm is accurate, and rounding doesn't decide whether a spread is wide.
- Volatility, jitter and correlations are right, and a change on the slow scale stays within one piece.
- The cautions, the range and median of the best shifts, and the count of rows out of order are right.
- The open time and the time that outages took are right, and outages are listed in the right order.
- The `clock_uncertainty` column leaves the other figures and sessions exactly as they were.
- Swapping the files swaps the volatilities, mirrors the range and median, and keeps the cautions.

The tests use examples, generated inputs, simulated markets whose truth is known, and a slow reference
in test/reference.py. That the cleaned quotes' times strictly rise, and that no integer overflows, is
checked on every run.

To check all of this, run `stet prove --thorough` and then `stet test --thorough --scripts`.

## When an answer can mislead

The report prints a caution when it can tell that the overall figures are doubtful. It often can't, so
a report with no caution can still be wrong in the ways below.

### The files may not be read as you meant

- **A misspelled `clock_uncertainty` header is ignored without a word,** so every session goes by the
  option. Check that the report's table of sessions ends with a column of clock uncertainties.
- **A halt in the wrong unit is ignored without a word,** since it lies outside every session. Giving the
  demo's halt in milliseconds turns its volatility of 0.2% into 0.674%. Check that halts are written in
  nanoseconds or as dates.
- **A stray `"` can swallow rows.** Everything up to the next one can become a single cell, as standard
  CSV has it, and those quotes are in no count. Compare the number of quotes read with your file's.
- **Dropping much of a feed gets no caution of its own.** That can happen if a file mixes two contracts.
  Look at the counts at the end of the report, and mend the file if many quotes were dropped.
- **Quotes that share an instant may be the wrong way round.** The last is kept, and the times can't show
  which was sent last. A file that's shuffled, or only partly reversed, can pass with the wrong quote
  last, and one that's refused as newest first may have had its ties right. Give the quotes in the order
  in which they were sent.
- **A wild quote can survive cleaning,** in a stretch that has fewer than 11 quotes, that has no nonzero
  spread to set a limit, or whose 11 or more changes are mostly wild ones. Remove such a quote yourself,
  or list its time as a halt.
- **A real move can be dropped.** The quotes can't show whether a brief move was real, so in a quiet
  stretch one that's beyond the limit on spreads is dropped either way. To keep it, raise
  `--outlier-factor` or give `--keep-outliers`.

### The lead may be false

- **Coarse timestamps pass for a lead.** The demo's fund, with its times rounded down to 100ms, gives
  "B leads A by 90ms". Make the clock uncertainty cover the timestamps' precision as well as the clocks.
- **A market with few repeats looks early.** A repeat is a quote whose mid hasn't changed. Without them
  each change seems to start at the one before, so the market whose price changes less often seems to
  lead. That can happen if a feed was cut down to its price changes, or seldom repeats a quote in the
  first place. Give it every quote, repeats included, and doubt a lead that has the caution on repeats.
  A true leader gets that caution too, and it only counts repeats, wherever they fall. Repeating each
  quote three times straight away removed the caution, and left a false lead of 9ms as it was.
- **A correlation that changes sign can put the lead anywhere.** The overall lead is unresolved if over
  a fifth as much covariance has the other sign, and unrelated markets often get that reason too, since
  their signs are chance. The rule misses a change of sign within a session, and a fifth or less can
  still mislead if those sessions are far busier. Three days at 0.5, and one at -0.25 with 20 times the
  quotes, turned A's lead of 4ms into B's of 16ms. Compare the overall lead with the sessions' own.
- **Some shift always fits best,** even for unrelated markets. A caution says when the overall lead
  could be chance, but the sessions get none, so thin sessions of markets with no lead often name a
  leader. Don't go by the consistency counts alone.
- **Noise can put the best shift more than a step from the true lead,** and so past the clock
  uncertainty. With `--step 100us`, two of the demo's sessions name a leader under an uncertainty of
  4.5ms, though the true lead is 4ms. Doubt a lead that only just clears the uncertainty.
- **One day with bad clocks can hide a true lead.** It leaves the overall lead unresolved, while the other
  days name a leader. To judge the rest without it, take that day out of the sessions file.

### The correlation or the volatility may be off

- **A step that's coarse for the quote rate understates the correlation.** At 5,000 quotes a second, the
  default step gave 0.23 for a true 0.8. Lower `--step` until the correlation stops rising.
- **Coverage goes by time alone.** A caution says when one feed covers much less time than the other,
  but a feed that misses a short, busy open can understate the correlation with no caution. Start each
  session once both feeds are running, or give `--max-gap`.
- **Jitter that lingers from one quote to the next inflates the two-scale volatility.** One simulation
  gave 0.271% for a true 0.200%. The caution on this misses feeds of under 10,000 changes, inflation of up
  to about a sixth, and jitter that outlasts both of the scales that it compares. It doesn't say which
  figure is right, either, since noise or short stretches can set them apart. Try longer values of
  `--slow-scale`, and see whether the volatility settles.
- **The default slow scale understates the volatility of a price that only crosses a few dozen ticks in
  a session,** with no caution of its own. One simulation gave 0.194% for a true 0.277%. Try a longer
  scale, as `--slow-scale 100` gave 0.269% there.
- **A short stretch's movement can be removed as jitter.** That happens with a `--slow-scale` that's long
  for the stretch, and then a caution says to lower it. It also happens, with no caution, to a stretch
  with a single change, if the feed has under 27 changes in every stretch. With so few, go by the
  realized volatility.
- **Either correlation can exceed 1 in a small sample.** A caution says so. Give it more quotes.

### A feed may have dropped out

- **A dropout becomes one long price change,** which can distort the figures with no caution. Give
  `--max-gap TIME` to leave such silences out. Choose a TIME well above the longest lull that the slower
  feed has when it's healthy, and below the dropouts that you want to catch. A few times its heartbeat
  will do, if it has one. Otherwise start at about 20 times its usual gap between quotes at the quietest
  time of day.
- **A quiet market looks like an outage.** Cutting at ordinary lulls leaves short pieces, whose ends
  lose pairs. That understates the correlation, and can pull the lead towards zero. On a simulated day
  whose slower feed was quoted every 12ms on average, a TIME of 1s gave the true 0.80 at 4ms, 38ms gave
  0.76, and 10ms gave 0.31 at 3ms. Look at the outages that are listed. A few long ones are likely to be
  real, but if there are many that are barely over TIME, raise it.
- **A frozen feed that keeps repeating its last quote doesn't look like one.** It's never silent, so its
  catching up is still one price change. List such times as halts.
- **Many brief outages shorten the default slow scale,** since it goes by the longest piece. With
  `--max-gap 1s` and a dropout each minute, one run gave a correlation of 0.963 for a true 0.9, with no
  caution. Compare the slow scale with that of a run without `--max-gap`, and try a `--slow-scale` near
  the longer one.
- **Volatility isn't scaled up for lost time.** It covers only the pieces, so losing a third of each
  session showed a true 0.200% as 0.164%. Allow for the time that the report says outages took.

## The fine points

### Files

The halts file has the columns `start` and `end`, as the sessions file does. A session or a halt includes
its start and not its end. Sessions may also have `clock_uncertainty`, which is described below, and any
other column is ignored.

Rows may be in any order, but quotes that share an instant have to be in the order they were sent, since
the last is kept. So a quotes file is refused as *newest first* if more of its rows go back in time than
forward, and some row has the same time as the one above. The message gives the first such row's line.

### Cleaning

Halts cut each session into *stretches*, and nothing below reaches from one stretch into another. A
quote's *mid* is halfway between its bid and its ask. Cleaning drops these quotes in turn, and the report
counts each kind:

1. Those **outside sessions** or **in a halt**.
2. **Bad price:** a side is empty, NaN, infinite, zero or negative.
3. **Crossed:** the bid is above the ask.
4. **Wide spread:** over 50 times the stretch's median nonzero spread.
5. **Superseded:** a later row has the same time.
6. **Spike:** the mid is further from the median of the 11 nearest than 50 times the stretch's median
   nonzero change. So a jump is kept if six quotes come before it in its stretch, and it lasts for six.
   A stretch with fewer than 11 has no spikes. In a *quiet* one, with fewer than 11 nonzero changes, a
   wild quote can set that median itself. So there a mid is also a spike if it's further in price from
   the median of the 11 nearest than rule 4's limit, by over a millionth of it.

A quote that passes those rules and repeats the mid is counted as **unchanged**, and the rest as
**used**. A repeat shows that the price hadn't moved yet. In the covariance it ends one interval, with
a change of exactly zero, and starts the next. So mids of 100, 100 and 101 at 0ms, 4ms and 5ms put the
rise between 4ms and 5ms. The time that a feed covers includes its repeats. Volatility, jitter, the
number of changes and the slow scale go by the used quotes alone.

A session in which either feed's price never changes is **skipped**.

### A session's own clock uncertainty

If your clocks aren't equally good every day, give the sessions file a column for that:

    start,end,clock_uncertainty
    2027-01-04T14:30:00Z,2027-01-04T21:00:00Z,
    2027-01-05T14:30:00Z,2027-01-05T21:00:00Z,3ms

A session with a value goes by it in place of `--clock-uncertainty`, whether it's larger or smaller,
and the consistency counts follow. An empty cell means the option's value. A value is written and
rounded as the option is, and may be zero. One that's negative or can't be read stops the run, as does
a header with the column twice. In the halts file, the column is ignored. It changes no correlation,
volatility, best shift or count of quotes.

The overall lead goes by the worst of the clocks, since its curve mixes them all. That's the largest of
the option's value and those of the sessions that aren't skipped, and its reason and cautions go by the
same.

If any session has a value, the table of sessions gains a last column, with the value that each went
by. In JSON, each session that has one gains `clock_uncertainty_ns`, even if it's skipped.

### Outages

`--max-gap TIME` finds the times when a feed dropped out, and leaves them out of the figures.

The six rules are applied first, once, to each whole stretch. A feed is then silent from each quote
that passed, repeats included, to the next, and between either end of the stretch and the nearest one,
or throughout if none passed. A silence longer than TIME is an **outage**, and exactly TIME isn't.

An outage in either feed cuts the stretch for both. Quotes that passed, and lie strictly inside one,
are counted as **in an outage**, and one exactly at its start or end stays unless it's inside another.
Each *piece* that's left then counts as a stretch for every figure, verdict and caution, and for
skipping sessions. A feed's first quote in a piece is used, even if it repeats the mid.

The report counts each feed's outages, and lists the ten longest by when they began. It gives the time
that they took, with any that both feeds lost taken once, out of the open time, which is all sessions
less halts. A caution says if that's over a tenth. JSON lists every one in `outages`, and has
`max_gap_ns`, `open_ns`, `outage_ns`, each session's `outage_ns` and each tally's `in_outage`.

### Reading the report

All changes are in the logarithm of the mid price.

- **The likely lead** is the shift at which the covariance, summed over sessions, is furthest from
  zero. It's unresolved if that shift is zero, is smaller than the clock uncertainty, or ties with
  one in the other direction. The best shift is a whole number of steps, so it can round a clock
  difference up. A leader is therefore named only if it's at least the uncertainty plus one step. If
  that alone leaves the overall lead unresolved, a caution says to lower `--step`.
- **The signs are mixed** if the correlation changes sign between sessions, so that they cancel in that
  sum. Each session in the range of best shifts gives its covariance at its own best shift, and the
  positive ones are totaled, as are the sizes of the negative ones. If the smaller total is over a fifth
  of the larger, the overall lead is unresolved, which JSON calls `mixed_signs`. The figures and the
  sessions' verdicts stay.
- **Consistency** counts the verdict of each session by itself, even one that could be chance.
- **Realized** volatility comes from tick-to-tick changes, so quote jitter inflates it. **Two-scale**
  volatility compares those with changes over the **slow scale**, which spans several ticks, to remove
  the **jitter**, which is the size of one quote's error. Neither is annualized. A `-` means that there
  were too few quotes, or that the estimated variance wasn't positive.
- The **plain** correlation divides the covariance by the realized volatilities, and the one
  **without jitter** by the two-scale ones.
- A stretch is **short** for a slow scale of N if it has at least one change, fewer than 20 times N,
  and its own default scale is under N. One that's short for the default scale is measured on its own.
  A `--slow-scale` applies to every stretch, so a caution says when either feed has a short one, in a
  session that isn't skipped.
- **The caution on lingering jitter** is `slow_scale_too_short` in JSON. Without `--slow-scale`, each feed
  with at least 10,000 changes overall is measured again as `--slow-scale` would at four times its
  reported scale, with a `-` counting as zero. If either feed's two figures differ by over a tenth of
  the reported one, the caution says to try a longer scale.
- **The caution on repeats** is `few_repeats` in JSON. It's given when the overall leader has under nine
  tenths as many changes as the other market, and fewer than three repeats for each. Skipped sessions
  are left out of those counts.

JSON has variances where the text has volatilities, and the overall ones are totals for all sessions.
A figure that couldn't be estimated is left out.

### Time and memory

Both feeds are held in memory. With the default shifts, 19 million quotes took 13 seconds on four cores,
and 0.8 GB. A hundred thousand outages among 4.7 million quotes took 5 seconds, as that day did without
`--max-gap`. Time also grows with the number of sessions times the number of halts, which shows once
there are thousands of each.

Each session's curve is held in memory too. With five sessions, `--shifts 100000` takes 40 MB, or 0.3 GB
with `--json`, and more sessions take more. That many shifts took 86 seconds on 400,000 quotes.
