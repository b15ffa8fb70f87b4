#!/bin/sh
# Runs the built program on a million tickets that all have to be listed before the run stops.
set -eu

mkdir month
awk 'BEGIN {
  print "style,step,rate" > "month/rates.csv"
  for (step = 10; step < 50; step++) {
    print "POLO," step ",0.5" > "month/rates.csv"
    steps = steps " " step
  }

  print "bundle,after,pieces" > "month/rejects.csv"
  print "repair,operator,bundle,step,pieces,rate" > "month/repairs.csv"
  print "bundle,style,pieces,steps,final" > "month/bundles.csv"
  print "ticket,operator,bundle,step,pieces,repair,paid,paid_tk,paid_to,note" > "month/tickets.csv"
  for (bundle = 10000; bundle < 35000; bundle++) {
    print bundle ",POLO,20," steps "," > "month/bundles.csv"
    for (step = 10; step < 50; step++) {
      print ++ticket ",A," bundle "," step ",20,,10,5.00,C," > "month/tickets.csv"
    }
  }
}'

# Checks that the run stops, and that this many messages end with these words.
expect_stop() {
  code=0
  "$PROGRAM" month > report 2> errors || code=$?
  test "$code" = 2
  test ! -s report
  test "$(grep -c "$2\$" errors)" = "$1"
}

expect_stop 1000000 'it was paid to C, so settle has to be yes first'

# Every note is a ditto mark, so the rows are joined in pairs.
sed 's/,$/,"/' month/tickets.csv > dittoed
mv dittoed month/tickets.csv
expect_stop 500000 "a row's commas"
