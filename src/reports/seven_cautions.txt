A is a.csv, and B is b.csv.

Likely lead: unresolved, because the best shift is within a step of the clock uncertainty.
Consistency: of 1 session, A leads in 0, B in 0, and the lead is unresolved in 1.
Their best shifts run from 3ms to 3ms, with a median of 3ms.

Caution: Several shifts fit exactly as well. The one nearest zero is shown.
Caution: One feed covers much less time than the other, so the correlations are understated.
Caution: The lead is within a step of the clock uncertainty, so it may be smaller. Lower --step.
Caution: A correlation is beyond 1 in size. There may be too few quotes to estimate it.
Caution: Some sessions were skipped, because a feed's price never changed in them.
Caution: A stretch is short for the slow scale, so the figures without jitter may be far off. Lower --slow-scale.
Caution: Outages took over a tenth of the open time. The figures cover only the rest.

Shifts of up to 6ms each way were tried, in steps of 1ms. A positive one has A first.
The clock uncertainty is 2.5ms.

Correlation        shift  plain  without jitter
with no shift         0s  0.000               -
at the best shift    3ms  1.387               -

Volatility per session  realized  two-scale  jitter  changes  slow scale
A                         0.360%          -       -        2           -
B                         0.499%          -       -        1           -

Session                       leader  best shift  correlation  without jitter  two-scale A  two-scale B
2027-01-04T14:30:00.005Z  unresolved         3ms        1.387               -            -            -
2027-01-04T14:30:00.1Z       skipped

Outages of over 8ms: 1 in A and 1 in B, taking 10ms of 26ms of open time.

Longest outages         feed  length
2027-01-04T14:30:00.1Z     A    10ms
2027-01-04T14:30:00.1Z     B    10ms

Quotes              A  B
read                5  3
  outside sessions  0  0
  in a halt         0  0
  bad price         0  0
  crossed           0  0
  wide spread       0  0
  superseded        0  0
  spike             0  0
  in an outage      0  0
  unchanged         2  1
  used              3  2
out of order        0  0
