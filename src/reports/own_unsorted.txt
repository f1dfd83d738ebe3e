A is a.csv, and B is b.csv.

Likely lead: A leads B by 5ms.
Consistency: of 3 sessions, A leads in 2, B in 0, and the lead is unresolved in 1.
Their best shifts run from 2ms to 5ms, with a median of 2ms.

Caution: The best shift fits no better than chance would explain, compared with no shift.
Caution: One feed covers much less time than the other, so the correlations are understated.

Shifts of up to 6ms each way were tried, in steps of 1ms. A positive one has A first.
The clock uncertainty is 500µs, unless a session has its own.

Correlation        shift  plain  without jitter
with no shift         0s  0.358           0.346
at the best shift    5ms  0.907           0.876

Volatility per session  realized  two-scale  jitter  changes  slow scale
A                         0.630%     0.642%       -       69     2 ticks
B                         0.630%     0.642%       -       69     2 ticks

Session                     leader  best shift  correlation  without jitter  two-scale A  two-scale B  clock uncertainty
2027-01-04T14:30:00Z             A         2ms        1.000           1.325       0.200%       0.200%                1ms
2027-01-04T14:30:00.1Z  unresolved         2ms        1.000           1.266       0.205%       0.205%         1.000001ms
2027-01-04T14:30:00.2Z           A         5ms        1.000           0.942       1.074%       1.074%              500µs

Quotes               A   B
read                72  72
  outside sessions   0   0
  in a halt          0   0
  bad price          0   0
  crossed            0   0
  wide spread        0   0
  superseded         0   0
  spike              0   0
  unchanged          0   0
  used              72  72
out of order         0   0
