#!/bin/sh
# Runs the built program on a million disputed tickets. At each of 500,000 steps, A and B claim 12
# and 10 of 20 pieces, and A's ticket is upheld.
set -eu
. "$(dirname "$0")/month.inc"

make_month 12500 20
echo "$short_header,settle" > month/tickets.csv
awk '{
  print ++ticket ",A," $1 "," $2 ",12,,,uphold"
  print ++ticket ",B," $1 "," $2 ",10,,,"
}' steps >> month/tickets.csv

"$PROGRAM" month > report
grep -Eq '^A +6,000,000 +0 +3,000,000.00 +0 ' report
grep -Eq '^B +4,000,000 +0 +2,000,000.00 +1,000,000 ' report
test "$(grep -c ' is upheld.$' report)" = 500000
test "$("$PROGRAM" month --csv tickets | grep -c ',12,,12,uphold,6.00,A$')" = 500000

# Every ticket is upheld at the same step, so the rulings contradict each other.
awk -v header="$short_header,settle" 'BEGIN {
  print header
  for (ticket = 1; ticket <= 200000; ticket++) print ticket "," ticket ",10000,10,20,,,uphold"
}' > month/tickets.csv
"$PROGRAM" month > report
grep -Eq '^Total +0 +0 +0.00 +4,000,000 ' report
test "$(grep -c ' is upheld.$' report)" = 200000
