A is a.csv, and B is b.csv.

Likely lead: unresolved, because the best shift is within a step of the clock uncertainty.
Consistency: of 1 session, A leads in 0, B in 0, and the lead is unresolved in 1.
Their best shifts run from -1ms to -1ms, with a median of -1ms.

Caution: The lead is within a step of the clock uncertainty, so it may be smaller. Lower --step.
Caution: A correlation is beyond 1 in size. There may be too few quotes to estimate it.

Shifts of up to 5ms each way were tried, in steps of 1ms. A positive one has A first.
The clock uncertainty is 500µs.

Correlation        shift   plain  without jitter
with no shift         0s  -0.058          -0.338
at the best shift   -1ms   0.350           2.036

Volatility per session  realized  two-scale    jitter  changes  slow scale
A                         5.000%     0.883%  0.72556%       23     2 ticks
B                         0.121%     0.118%  0.00404%       23     2 ticks

Session                   leader  best shift  correlation  without jitter  two-scale A  two-scale B
2027-01-04T14:30:00Z  unresolved        -1ms        0.350           2.036       0.883%       0.118%

Quotes               A   B
read                24  24
  outside sessions   0   0
  in a halt          0   0
  bad price          0   0
  crossed            0   0
  wide spread        0   0
  superseded         0   0
  spike              0   0
  unchanged          0   0
  used              24  24
out of order         0   0
