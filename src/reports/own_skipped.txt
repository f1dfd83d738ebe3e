A is a.csv, and B is b.csv.

Likely lead: A leads B by 4ms.
Consistency: of 2 sessions, A leads in 1, B in 1, and the lead is unresolved in 0.
Their best shifts run from -2ms to 4ms, with a median of 1ms.

Caution: The best shift fits no better than chance would explain, compared with no shift.
Caution: One feed covers much less time than the other, so the correlations are understated.
Caution: Some sessions were skipped, because a feed's price never changed in them.

Shifts of up to 6ms each way were tried, in steps of 1ms. A positive one has A first.
The clock uncertainty is 500µs, unless a session has its own.

Correlation        shift   plain  without jitter
with no shift         0s  -0.183          -0.188
at the best shift    4ms   0.905           0.930

Volatility per session  realized  two-scale    jitter  changes  slow scale
A                         0.583%     0.575%  0.01421%       46     2 ticks
B                         0.583%     0.575%  0.01421%       46     2 ticks

Session                  leader  best shift  correlation  without jitter  two-scale A  two-scale B  clock uncertainty
2027-01-04T14:30:00Z          A         4ms        1.000           1.047       0.771%       0.771%              500µs
2027-01-04T14:30:00.1Z  skipped
2027-01-04T14:30:00.2Z        B        -2ms        1.000           0.865       0.260%       0.260%              500µs

Quotes               A   B
read                48  48
  outside sessions   0   0
  in a halt          0   0
  bad price          0   0
  crossed            0   0
  wide spread        0   0
  superseded         0   0
  spike              0   0
  unchanged          0   0
  used              48  48
out of order         0   0
