#!/bin/sh
# Runs the built program, $PROGRAM, on the simulated markets in README.md, whose truth is known.
set -eu

expect_line() {
  grep -q -- "$2" "$1" || { echo "expected '$2' in $1, but got: $(cat "$1")"; exit 1; }
}

compare() {
  "$PROGRAM" --sessions sessions.csv --halts halts.csv "$@"
}

python3 "$(dirname "$0")/../examples/simulate.py" .

compare future.csv fund.csv --clock-uncertainty 500us > out
expect_line out '^Likely lead: A leads B by 4ms\.$'
expect_line out '^Consistency: of 5 sessions, A leads in 5,'
expect_line out '^at the best shift .* 0\.797$'
expect_line out '^Their best shifts run from 4ms to 5ms, with a median of 4ms\.$'
expect_line out '^A  *0\.370%  *0\.199% '
expect_line out '^B  *0\.322%  *0\.200% '

compare fund.csv future.csv --clock-uncertainty 500us > swapped
expect_line swapped '^Likely lead: B leads A by 4ms\.$'

compare future.csv fund.csv --clock-uncertainty 4000001ns > unsure
expect_line unsure '^Likely lead: unresolved'

# The fund drops out for a third of each session. What's left has the true correlation, and two
# thirds of the variance.
awk 'NR % 32000 < 18000 || NR % 32000 > 28500' fund.csv > patchy.csv
compare future.csv patchy.csv --clock-uncertainty 500us --max-gap 1s > mended
expect_line mended '^Likely lead: A leads B by 4ms\.$'
expect_line mended '^Outages of over 1s: 0 in A and 5 in B, '
expect_line mended '^Caution: Outages took over a tenth'
awk '
  /^at the best shift/ && $7 > 0.78 && $7 < 0.82 { right += 1 }
  /^[AB]  / && $3 + 0 > 0.160 && $3 + 0 < 0.168 { right += 1 }
  END { exit right != 3 }
' mended

# The most shifts that are allowed, on one quote in a hundred.
awk 'NR % 100 == 1' future.csv > thin.csv
compare thin.csv thin.csv --clock-uncertainty 500us --shifts 100000 --json > widest
grep -q '"shift_ns":100000000000,' widest || { echo "the widest shift wasn't tried"; exit 1; }

# A feed can come through a pipe, as it would from a compressed file.
cat fund.csv | compare future.csv /dev/stdin --clock-uncertainty 500us > piped
sed '1s|fund\.csv|/dev/stdin|' out | diff - piped

# A report that couldn't be written isn't a success.
status=0
compare future.csv fund.csv --clock-uncertainty 500us > /dev/full 2> lost || status=$?
[ "$status" = 3 ] || { echo "expected exit code 3 for lost output, but got $status"; exit 1; }
expect_line lost '^leadlag: the output is incomplete'

# A row of over 1 MiB is refused without reading the rest of it, so its writer is cut off.
status=0
{ head -c 50000000 /dev/zero || touch cut_off; } |
  compare /dev/stdin fund.csv --clock-uncertainty 500us 2> refused || status=$?
[ "$status" = 2 ] || { echo "expected exit code 2 for a long row, but got $status"; exit 1; }
expect_line refused '^leadlag: /dev/stdin: line 1: a row is too long$'
[ -e cut_off ] || { echo "all of a row that's too long was read"; exit 1; }
