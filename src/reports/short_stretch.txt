A is a.csv, and B is b.csv.

Likely lead: A leads B by 3ms.
Consistency: of 1 session, A leads in 1, B in 0, and the lead is unresolved in 0.
Their best shifts run from 3ms to 3ms, with a median of 3ms.

Caution: The best shift fits no better than chance would explain, compared with no shift.
Caution: One feed covers much less time than the other, so the correlations are understated.
Caution: A correlation is beyond 1 in size. There may be too few quotes to estimate it.
Caution: A stretch is short for the slow scale, so the figures without jitter may be far off. Lower --slow-scale.

Shifts of up to 5ms each way were tried, in steps of 1ms. A positive one has A first.
The clock uncertainty is 500µs.

Correlation        shift   plain  without jitter
with no shift         0s  -0.181         -32.847
at the best shift    3ms   1.000         181.736

Volatility per session  realized  two-scale    jitter  changes  slow scale
A                         0.487%     0.036%  0.03370%      104     5 ticks
B                         0.487%     0.036%  0.03370%      104     5 ticks

Session               leader  best shift  correlation  without jitter  two-scale A  two-scale B
2027-01-04T14:30:00Z       A         3ms        1.000         181.736       0.036%       0.036%

Quotes                A    B
read                106  106
  outside sessions    0    0
  in a halt           0    0
  bad price           0    0
  crossed             0    0
  wide spread         0    0
  superseded          0    0
  spike               0    0
  unchanged           0    0
  used              106  106
out of order          0    0
