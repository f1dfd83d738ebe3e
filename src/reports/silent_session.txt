A is a.csv, and B is b.csv.

Likely lead: A leads B by 2ms.
Consistency: of 1 session, A leads in 1, B in 0, and the lead is unresolved in 0.
Their best shifts run from 2ms to 2ms, with a median of 2ms.

Caution: The best shift fits no better than chance would explain, compared with no shift.
Caution: A correlation is beyond 1 in size. There may be too few quotes to estimate it.
Caution: Some sessions were skipped, because a feed's price never changed in them.
Caution: Outages took over a tenth of the open time. The figures cover only the rest.

Shifts of up to 5ms each way were tried, in steps of 1ms. A positive one has A first.
The clock uncertainty is 500µs.

Correlation        shift   plain  without jitter
with no shift         0s  -0.186          -0.219
at the best shift    2ms   0.995           1.172

Volatility per session  realized  two-scale    jitter  changes  slow scale
A                         0.447%     0.415%  0.03259%       13     2 ticks
B                         0.447%     0.409%  0.03541%       13     2 ticks

Session                  leader  best shift  correlation  without jitter  two-scale A  two-scale B
2027-01-04T14:30:00Z          A         2ms        0.995           1.172       0.415%       0.409%
2027-01-04T14:30:00.1Z  skipped

Outages of over 10ms: 0 in A and 1 in B, taking 30ms of 60ms of open time.

Longest outages         feed  length
2027-01-04T14:30:00.1Z     B    30ms

Quotes               A   B
read                30  15
  outside sessions   0   0
  in a halt          0   0
  bad price          0   0
  crossed            0   0
  wide spread        0   0
  superseded         0   0
  spike              0   0
  in an outage      14   0
  unchanged          1   1
  used              15  14
out of order         0   0
