A is a.csv, and B is b.csv.

Likely lead: B leads A by 4ms.
Consistency: of 2 sessions, A leads in 0, B in 2, and the lead is unresolved in 0.
Their best shifts run from -4ms to -1ms, with a median of -2.5ms.

Caution: The best shift fits no better than chance would explain, compared with no shift.
Caution: One feed covers much less time than the other, so the correlations are understated.

Shifts of up to 6ms each way were tried, in steps of 1ms. A positive one has A first.
The clock uncertainty is 2ms, unless a session has its own.

Correlation        shift  plain  without jitter
with no shift         0s  0.267           0.244
at the best shift   -4ms  0.907           0.827

Volatility per session  realized  two-scale  jitter  changes  slow scale
A                         0.513%     0.537%       -       46     2 ticks
B                         0.513%     0.537%       -       46     2 ticks

Session                 leader  best shift  correlation  without jitter  two-scale A  two-scale B  clock uncertainty
2027-01-04T14:30:00Z         B        -4ms        1.000           0.918       0.722%       0.722%                2ms
2027-01-04T14:30:00.1Z       B        -1ms        1.000           0.855       0.236%       0.236%                 0s

Quotes               A   B
read                48  48
  outside sessions   0   0
  in a halt          0   0
  bad price          0   0
  crossed            0   0
  wide spread        0   0
  superseded         0   0
  spike              0   0
  unchanged          0   0
  used              48  48
out of order         0   0
