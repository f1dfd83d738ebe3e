A is a.csv, and B is b.csv.

Likely lead: unresolved, because the covariance is zero at every shift.
Consistency: of 1 session, A leads in 0, B in 0, and the lead is unresolved in 1.

Shifts of up to 5ms each way were tried, in steps of 1ms. A positive one has A first.
The clock uncertainty is 500µs.

Correlation        shift  plain  without jitter
with no shift         0s  0.000               -
at the best shift     0s  0.000               -

Volatility per session  realized  two-scale  jitter  changes  slow scale
A                         0.499%          -       -        1           -
B                         0.499%          -       -        1           -

Session                   leader  best shift  correlation  without jitter  two-scale A  two-scale B
2027-01-04T14:30:00Z  unresolved          0s        0.000               -            -            -

Quotes              A  B
read                3  3
  outside sessions  0  0
  in a halt         0  0
  bad price         0  0
  crossed           0  0
  wide spread       0  0
  superseded        0  0
  spike             0  0
  unchanged         1  1
  used              2  2
out of order        0  0
