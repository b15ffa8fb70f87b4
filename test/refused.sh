#!/bin/sh
# Runs the built program on a million tickets that all have to be listed before the run stops.
set -eu
. "$(dirname "$0")/month.inc"

make_month 25000 ''
echo "$short_header,paid_tk,paid_to,note" > month/tickets.csv
awk '{ print NR ",A," $1 "," $2 ",20,,10,5.00,C," }' steps >> month/tickets.csv

# Checks that the run stops, and that this many messages end with these words.
expect_stop() {
  code=0
  "$PROGRAM" month > report 2> errors || code=$?
  test "$code" = 2
  test ! -s report
  test "$(grep -c "$2\$" errors)" = "$1"
}

expect_stop 1000000 'it was paid to C, so settle has to be yes first'

# Every note is a ditto mark, so the rows are joined in pairs.
sed 's/,$/,"/' month/tickets.csv > dittoed
mv dittoed month/tickets.csv
expect_stop 500000 "a row's commas"
