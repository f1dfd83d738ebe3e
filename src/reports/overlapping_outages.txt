A is a.csv, and B is b.csv.

Likely lead: A leads B by 2ms.
Consistency: of 1 session, A leads in 1, B in 0, and the lead is unresolved in 0.
Their best shifts run from 2ms to 2ms, with a median of 2ms.

Caution: The best shift fits no better than chance would explain, compared with no shift.
Caution: A correlation is beyond 1 in size. There may be too few quotes to estimate it.
Caution: Outages took over a tenth of the open time. The figures cover only the rest.

Shifts of up to 5ms each way were tried, in steps of 1ms. A positive one has A first.
The clock uncertainty is 500µs.

Correlation        shift   plain  without jitter
with no shift         0s  -0.045          -0.062
at the best shift    2ms   0.936           1.295

Volatility per session  realized  two-scale    jitter  changes  slow scale
A                         0.583%     0.516%  0.03767%       26     2 ticks
B                         0.548%     0.447%  0.04466%       25     2 ticks

Session               leader  best shift  correlation  without jitter  two-scale A  two-scale B
2027-01-04T14:30:00Z       A         2ms        0.936           1.295       0.516%       0.447%

Outages of over 10ms: 1 in A and 2 in B, taking 38ms of 100ms of open time.

Longest outages           feed  length
2027-01-04T14:30:00.022Z     B    18ms
2027-01-04T14:30:00.016Z     A    16ms
2027-01-04T14:30:00.04Z      B    14ms

Quotes               A   B
read                43  36
  outside sessions   0   0
  in a halt          0   0
  bad price          0   0
  crossed            0   0
  wide spread        0   0
  superseded         0   0
  spike              0   0
  in an outage      10   3
  unchanged          4   5
  used              29  28
out of order         0   0
