A is a.csv, and B is b.csv.

Likely lead: unresolved, because shifts in both directions fit equally well.
Consistency: of 1 session, A leads in 0, B in 0, and the lead is unresolved in 1.

Caution: The best shift is the widest that was tried. Raise --shifts or --step.
Caution: Several shifts fit exactly as well. The one nearest zero is shown.

Shifts of up to 3ms each way were tried, in steps of 1ms. A positive one has A first.
The clock uncertainty is 500µs.

Correlation        shift  plain  without jitter
with no shift         0s  0.000               -
at the best shift   -3ms  0.707               -

Volatility per session  realized  two-scale    jitter  changes  slow scale
A                         0.499%          -         -        1           -
B                         0.705%          -  0.49865%        2     2 ticks

Session                   leader  best shift  correlation  without jitter  two-scale A  two-scale B
2027-01-04T14:30:00Z  unresolved        -3ms        0.707               -            -            -

Quotes              A  B
read                4  6
  outside sessions  0  0
  in a halt         0  0
  bad price         0  0
  crossed           0  0
  wide spread       0  0
  superseded        0  0
  spike             0  0
  unchanged         2  3
  used              2  3
out of order        0  0
