A is a.csv, and B is b.csv.

Likely lead: unresolved, because the best shift is smaller than the clock uncertainty.
Consistency: of 2 sessions, A leads in 0, B in 0, and the lead is unresolved in 2.
Their best shifts run from 3ms to 3ms, with a median of 3ms.

Shifts of up to 5ms each way were tried, in steps of 1ms. A positive one has A first.
The clock uncertainty is 2.5ms, unless a session has its own.

Correlation        shift  plain  without jitter
with no shift         0s  0.000               -
at the best shift    3ms  1.000               -

Volatility per session  realized  two-scale  jitter  changes  slow scale
A                         0.499%          -       -        2           -
B                         0.499%          -       -        2           -

Session                     leader  best shift  correlation  without jitter  two-scale A  two-scale B  clock uncertainty
2027-01-04T14:30:00Z    unresolved         3ms        1.000               -            -            -               10ms
2027-01-04T14:30:00.1Z  unresolved         3ms        1.000               -            -            -               10ms

Quotes              A  B
read                8  8
  outside sessions  0  0
  in a halt         0  0
  bad price         0  0
  crossed           0  0
  wide spread       0  0
  superseded        0  0
  spike             0  0
  unchanged         4  4
  used              4  4
out of order        0  0
