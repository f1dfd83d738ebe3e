A is a.csv, and B is b.csv.

Likely lead: A leads B by 2ms.
Consistency: of 1 session, A leads in 1, B in 0, and the lead is unresolved in 0.
Their best shifts run from 2ms to 2ms, with a median of 2ms.

Caution: The best shift fits no better than chance would explain, compared with no shift.
Caution: A correlation is beyond 1 in size. There may be too few quotes to estimate it.

Shifts of up to 5ms each way were tried, in steps of 1ms. A positive one has A first.
The clock uncertainty is 500µs.

Correlation        shift  plain  without jitter
with no shift         0s  0.082           0.087
at the best shift    2ms  1.079           1.149

Volatility per session  realized  two-scale    jitter  changes  slow scale
A                         0.131%     0.126%  0.00541%       21     2 ticks
B                         0.121%     0.118%  0.00404%       23     2 ticks

Session               leader  best shift  correlation  without jitter  two-scale A  two-scale B
2027-01-04T14:30:00Z       A         2ms        1.079           1.149       0.126%       0.118%

Quotes               A   B
read                24  24
  outside sessions   0   0
  in a halt          0   0
  bad price          0   0
  crossed            0   0
  wide spread        1   0
  superseded         0   0
  spike              1   0
  unchanged          0   0
  used              22  24
out of order         0   0
