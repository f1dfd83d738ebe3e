A is a.csv, and B is b.csv.

Likely lead: unresolved, because the feeds fit best with no shift.
Consistency: of 1 session, A leads in 0, B in 0, and the lead is unresolved in 1.
Their best shifts run from 0s to 0s, with a median of 0s.

Shifts of up to 5ms each way were tried, in steps of 1ms. A positive one has A first.
The clock uncertainty is 500µs.

Correlation        shift  plain  without jitter
with no shift         0s  0.617               -
at the best shift     0s  0.617               -

Volatility per session  realized  two-scale    jitter  changes  slow scale
A                         0.500%          -  0.25000%        4     2 ticks
B                         0.324%     0.380%         -       15     2 ticks

Session                   leader  best shift  correlation  without jitter  two-scale A  two-scale B
2027-01-04T14:30:00Z  unresolved          0s        0.617               -            -       0.380%

Quotes               A   B
read                24  24
  outside sessions   0   0
  in a halt          0   0
  bad price          0   0
  crossed            0   0
  wide spread        0   0
  superseded         0   0
  spike              0   0
  unchanged         19   8
  used               5  16
out of order         0   0
