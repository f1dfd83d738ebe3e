#!/bin/sh
# Runs the built program on a whole trading day of busy quotes: about 4.7 million.
set -eu

python3 "$(dirname "$0")/../examples/simulate.py" . 1 23400
"$PROGRAM" future.csv fund.csv --sessions sessions.csv --halts halts.csv --clock-uncertainty 500us > out
cat out
grep -q '^Likely lead: A leads B by 4ms\.$' out

# The true correlation is 0.8, and the true volatility is 0.01% times the root of 23,400, or 1.53%.
awk '
  /^at the best shift/ && $7 > 0.78 && $7 < 0.82 { right += 1 }
  /^[AB]  / && $3 + 0 > 1.50 && $3 + 0 < 1.56 { right += 1 }
  END { exit right != 3 }
' out
