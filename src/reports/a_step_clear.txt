A is a.csv, and B is b.csv.

Likely lead: B leads A by 2ms.
Consistency: of 1 session, A leads in 0, B in 1, and the lead is unresolved in 0.
Their best shifts run from -2ms to -2ms, with a median of -2ms.

Caution: The best shift fits no better than chance would explain, compared with no shift.

Shifts of up to 5ms each way were tried, in steps of 1ms. A positive one has A first.
The clock uncertainty is 1ms.

Correlation        shift  plain  without jitter
with no shift         0s  0.389           0.335
at the best shift   -2ms  1.000           0.863

Volatility per session  realized  two-scale  jitter  changes  slow scale
A                         0.120%     0.129%       -       30     3 ticks
B                         0.120%     0.129%       -       30     3 ticks

Session               leader  best shift  correlation  without jitter  two-scale A  two-scale B
2027-01-04T14:30:00Z       B        -2ms        1.000           0.863       0.129%       0.129%

Quotes               A   B
read                31  31
  outside sessions   0   0
  in a halt          0   0
  bad price          0   0
  crossed            0   0
  wide spread        0   0
  superseded         0   0
  spike              0   0
  unchanged          0   0
  used              31  31
out of order         0   0
