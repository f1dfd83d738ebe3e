A is a.csv, and B is b.csv.

Likely lead: A leads B by 2ms.
Consistency: of 1 session, A leads in 1, B in 0, and the lead is unresolved in 0.
Their best shifts run from 2ms to 2ms, with a median of 2ms.

Caution: The best shift fits no better than chance would explain, compared with no shift.
Caution: A correlation is beyond 1 in size. There may be too few quotes to estimate it.
Caution: Outages took over a tenth of the open time. The figures cover only the rest.

Shifts of up to 5ms each way were tried, in steps of 1ms. A positive one has A first.
The clock uncertainty is 500µs.

Correlation        shift   plain  without jitter
with no shift         0s  -0.269          -0.425
at the best shift    2ms   0.984           1.557

Volatility per session  realized  two-scale    jitter  changes  slow scale
A                         0.503%     0.401%  0.05385%       16     2 ticks
B                         0.504%     0.400%  0.05258%       17     2 ticks

Session               leader  best shift  correlation  without jitter  two-scale A  two-scale B
2027-01-04T14:30:00Z       A         2ms        0.984           1.557       0.401%       0.400%

Outages of over 10ms: 0 in A and 1 in B, taking 20ms of 60ms of open time.

Longest outages          feed  length
2027-01-04T14:30:00.02Z     B    20ms

Quotes               A   B
read                30  21
  outside sessions   0   0
  in a halt          0   0
  bad price          0   0
  crossed            0   0
  wide spread        0   0
  superseded         0   0
  spike              0   0
  in an outage       9   0
  unchanged          3   2
  used              18  19
out of order         0   0
