A is a.csv, and B is b.csv.

Likely lead: A leads B by 3ms.
Consistency: of 1 session, A leads in 1, B in 0, and the lead is unresolved in 0.
Their best shifts run from 3ms to 3ms, with a median of 3ms.

Caution: The best shift fits no better than chance would explain, compared with no shift.

Shifts of up to 5ms each way were tried, in steps of 1ms. A positive one has A first.
The clock uncertainty is 500µs.

Correlation        shift   plain  without jitter
with no shift         0s   0.000               -
at the best shift    3ms  -1.000               -

Volatility per session  realized  two-scale  jitter  changes  slow scale
A                         0.499%          -       -        1           -
B                         0.499%          -       -        1           -

Session               leader  best shift  correlation  without jitter  two-scale A  two-scale B
2027-01-04T14:30:00Z       A         3ms       -1.000               -            -            -

Quotes              A  B
read                6  4
  outside sessions  2  0
  in a halt         0  0
  bad price         0  0
  crossed           0  0
  wide spread       0  0
  superseded        0  0
  spike             0  0
  unchanged         2  2
  used              2  2
out of order        1  0
