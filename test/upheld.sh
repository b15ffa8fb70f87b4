#!/bin/sh
# Runs the built program on a million disputed tickets. At each of 500,000 steps, A and B claim 12
# and 10 of 20 pieces, and A's ticket is upheld.
set -eu

mkdir month
awk 'BEGIN {
  print "style,step,rate" > "month/rates.csv"
  for (step = 10; step < 50; step++) {
    print "POLO," step ",0.5" > "month/rates.csv"
    steps = steps " " step
  }

  print "bundle,after,pieces" > "month/rejects.csv"
  print "repair,operator,bundle,step,pieces,rate" > "month/repairs.csv"
  print "bundle,style,pieces,steps,final" > "month/bundles.csv"
  print "ticket,operator,bundle,step,pieces,repair,paid,settle" > "month/tickets.csv"
  for (bundle = 10000; bundle < 22500; bundle++) {
    print bundle ",POLO,20," steps ",20" > "month/bundles.csv"
    for (step = 10; step < 50; step++) {
      print ++ticket ",A," bundle "," step ",12,,,uphold" > "month/tickets.csv"
      print ++ticket ",B," bundle "," step ",10,,," > "month/tickets.csv"
    }
  }
}'

"$PROGRAM" month > report
grep -Eq '^A +6,000,000 +0 +3,000,000.00 +0 ' report
grep -Eq '^B +4,000,000 +0 +2,000,000.00 +1,000,000 ' report
test "$(grep -c ' is upheld.$' report)" = 500000
test "$("$PROGRAM" month --csv tickets | grep -c ',12,,12,uphold,6.00,A$')" = 500000

# Every ticket is upheld at the same step, so the rulings contradict each other.
awk 'BEGIN {
  print "ticket,operator,bundle,step,pieces,repair,paid,settle"
  for (ticket = 1; ticket <= 200000; ticket++) print ticket "," ticket ",10000,10,20,,,uphold"
}' > month/tickets.csv
"$PROGRAM" month > report
grep -Eq '^Total +0 +0 +0.00 +4,000,000 ' report
test "$(grep -c ' is upheld.$' report)" = 200000
