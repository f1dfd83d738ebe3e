A is a.csv, and B is b.csv.

Likely lead: A leads B by 2ms.
Consistency: of 1 session, A leads in 1, B in 0, and the lead is unresolved in 0.
Their best shifts run from 2ms to 2ms, with a median of 2ms.

Caution: The best shift fits no better than chance would explain, compared with no shift.
Caution: Outages took over a tenth of the open time. The figures cover only the rest.

Shifts of up to 5ms each way were tried, in steps of 1ms. A positive one has A first.
The clock uncertainty is 500µs.

Correlation        shift   plain  without jitter
with no shift         0s  -0.207          -0.240
at the best shift    2ms   0.789           0.917

Volatility per session  realized  two-scale    jitter  changes  slow scale
A                         0.538%     0.469%  0.04182%       20     2 ticks
B                         0.670%     0.662%  0.01951%       15     2 ticks

Session               leader  best shift  correlation  without jitter  two-scale A  two-scale B
2027-01-04T14:30:00Z       A         2ms        0.789           0.917       0.469%       0.662%

Outages of over 10ms: 0 in A and 1 in B, taking 12ms of 60ms of open time.

Longest outages           feed  length
2027-01-04T14:30:00.034Z     B    12ms

Quotes               A   B
read                30  22
  outside sessions   0   0
  in a halt          0   0
  bad price          0   1
  crossed            0   1
  wide spread        0   0
  superseded         0   0
  spike              0   0
  in an outage       5   0
  unchanged          3   3
  used              22  17
out of order         0   0
