A is a.csv, and B is b.csv.

Likely lead: A leads B by 3ms.
Consistency: of 3 sessions, A leads in 2, B in 0, and the lead is unresolved in 1.
Their best shifts run from -1ms to 3ms, with a median of 3ms.

Caution: The best shift fits no better than chance would explain, compared with no shift.

Shifts of up to 5ms each way were tried, in steps of 1ms. A positive one has A first.
The clock uncertainty is 500µs.

Correlation        shift  plain  without jitter
with no shift         0s  0.347           0.377
at the best shift    3ms  0.825           0.898

Volatility per session  realized  two-scale    jitter  changes  slow scale
A                         0.104%     0.100%  0.00570%       76     3 ticks
B                         0.104%     0.100%  0.00570%       76     3 ticks

Session                     leader  best shift  correlation  without jitter  two-scale A  two-scale B
2027-01-04T14:30:00Z             A         3ms        1.000           0.863       0.129%       0.129%
2027-01-04T14:30:00.1Z  unresolved        -1ms        1.000           0.813       0.082%       0.082%
2027-01-04T14:30:00.2Z           A         3ms        1.000           1.951       0.081%       0.081%

Quotes               A   B
read                79  79
  outside sessions   0   0
  in a halt          0   0
  bad price          0   0
  crossed            0   0
  wide spread        0   0
  superseded         0   0
  spike              0   0
  unchanged          0   0
  used              79  79
out of order         0   0
