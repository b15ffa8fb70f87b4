#!/bin/sh
# Runs every output of the built program on a large factory's month, which has a million tickets.
set -eu
. "$(dirname "$0")/month.inc"

make_busy_month

"$PROGRAM" month > report
grep -Eq '^Total +19,960,000 +0 +9,980,000.00 +40,000 +0.00\+$' report
test "$(grep -c '^  Suggestion: ' report)" = 2000
test "$(grep -c 'the final count$' report)" = 2000

"$PROGRAM" month --csv pay | grep -qx '1,10000,0,5000.00,0'
"$PROGRAM" month --operator 1 | grep -q 'Tk 5,000.00$'

mkdir next
cp month/*.csv next/
"$PROGRAM" month --csv tickets > next/tickets.csv
"$PROGRAM" next > report
grep -Eq '^Total +0 +0 +0.00 +40,000 ' report
test "$(tail -n 1 report)" = None.

# Every ticket claims the same step.
awk -v header="$short_header" 'BEGIN {
  print header
  for (ticket = 1; ticket <= 20000; ticket++) print ticket "," ticket ",10000,10,20,,"
}' > next/tickets.csv
"$PROGRAM" next > report
grep -Eq '^Total +0 +0 +0.00 +400,000 ' report
