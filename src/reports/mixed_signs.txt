A is a.csv, and B is b.csv.

Likely lead: unresolved, because the correlation changes sign between sessions.
Consistency: of 5 sessions, A leads in 5, B in 0, and the lead is unresolved in 0.
Their best shifts run from 3ms to 3ms, with a median of 3ms.

Shifts of up to 5ms each way were tried, in steps of 1ms. A positive one has A first.
The clock uncertainty is 500µs.

Correlation        shift  plain  without jitter
with no shift         0s  0.000               -
at the best shift    3ms  0.600               -

Volatility per session  realized  two-scale  jitter  changes  slow scale
A                         0.499%          -       -        5           -
B                         0.499%          -       -        5           -

Session                 leader  best shift  correlation  without jitter  two-scale A  two-scale B
2027-01-04T14:30:00Z         A         3ms        1.000               -            -            -
2027-01-04T14:30:00.1Z       A         3ms        1.000               -            -            -
2027-01-04T14:30:00.2Z       A         3ms       -1.000               -            -            -
2027-01-04T14:30:00.3Z       A         3ms        1.000               -            -            -
2027-01-04T14:30:00.4Z       A         3ms        1.000               -            -            -

Quotes               A   B
read                20  20
  outside sessions   0   0
  in a halt          0   0
  bad price          0   0
  crossed            0   0
  wide spread        0   0
  superseded         0   0
  spike              0   0
  unchanged         10  10
  used              10  10
out of order         0   0
