A is a.csv, and B is b.csv.

Likely lead: A leads B by 2ms.
Consistency: of 1 session, A leads in 1, B in 0, and the lead is unresolved in 0.
Their best shifts run from 2ms to 2ms, with a median of 2ms.

Caution: The best shift fits no better than chance would explain, compared with no shift.
Caution: A correlation is beyond 1 in size. There may be too few quotes to estimate it.

Shifts of up to 5ms each way were tried, in steps of 1ms. A positive one has A first.
The clock uncertainty is 500µs.

Correlation        shift   plain  without jitter
with no shift         0s  -0.112          -0.201
at the best shift    2ms   0.903           1.623

Volatility per session  realized  two-scale    jitter  changes  slow scale
A                         0.592%     0.437%  0.05537%       26     2 ticks
B                         0.536%     0.404%  0.05871%       18     2 ticks

Session               leader  best shift  correlation  without jitter  two-scale A  two-scale B
2027-01-04T14:30:00Z       A         2ms        0.903           1.623       0.437%       0.404%

Outages of over 20ms: 0 in A and 0 in B, taking 0s of 60ms of open time.

Quotes               A   B
read                30  21
  outside sessions   0   0
  in a halt          0   0
  bad price          0   0
  crossed            0   0
  wide spread        0   0
  superseded         0   0
  spike              0   0
  in an outage       0   0
  unchanged          3   2
  used              27  19
out of order         0   0
