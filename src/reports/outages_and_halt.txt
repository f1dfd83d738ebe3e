A is a.csv, and B is b.csv.

Likely lead: A leads B by 2ms.
Consistency: of 1 session, A leads in 1, B in 0, and the lead is unresolved in 0.
Their best shifts run from 2ms to 2ms, with a median of 2ms.

Caution: The best shift fits no better than chance would explain, compared with no shift.
Caution: A correlation is beyond 1 in size. There may be too few quotes to estimate it.

Shifts of up to 5ms each way were tried, in steps of 1ms. A positive one has A first.
The clock uncertainty is 500µs.

Correlation        shift   plain  without jitter
with no shift         0s  -0.243          -0.478
at the best shift    2ms   0.928           1.827

Volatility per session  realized  two-scale    jitter  changes  slow scale
A                         0.768%     0.566%  0.05464%       45     2 ticks
B                         0.732%     0.504%  0.05662%       44     2 ticks

Session               leader  best shift  correlation  without jitter  two-scale A  two-scale B
2027-01-04T14:30:00Z       A         2ms        0.928           1.827       0.566%       0.504%

Outages of over 5ms: 1 in A and 1 in B, taking 12ms of 120ms of open time.

Longest outages           feed  length
2027-01-04T14:30:00Z         B     6ms
2027-01-04T14:30:00.134Z     A     6ms

Quotes               A   B
read                56  54
  outside sessions   0   0
  in a halt          1   0
  bad price          0   0
  crossed            0   0
  wide spread        0   0
  superseded         0   0
  spike              0   0
  in an outage       2   2
  unchanged          5   6
  used              48  46
out of order         0   0
