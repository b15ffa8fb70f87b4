#!/bin/sh
# Runs every output of the built program on a large factory's month: a million tickets, with 2,000
# operators and 25,000 bundles of 40 steps. One ticket in 500 has a mistyped bundle number.
set -eu
. "$(dirname "$0")/month.inc"

make_month 25000 19
awk '$2 == 49 { print $1 ",49,1" }' steps >> month/rejects.csv
echo "$short_header" > month/tickets.csv
awk '{
  typed = NR % 500 == 0 ? $1 "7" : $1
  print NR "," NR % 2000 "," typed "," $2 ",20,,"
}' steps >> month/tickets.csv

"$PROGRAM" month > report
grep -Eq '^Total +19,960,000 +0 +9,980,000.00 +40,000 +0.00\+$' report
test "$(grep -c '^  Suggestion: ' report)" = 2000
test "$(grep -c 'the final count$' report)" = 2000

"$PROGRAM" month --csv pay | grep -qx '1,10000,0,5000.00,0'
"$PROGRAM" month --operator 1 | grep -q 'Tk 5,000.00$'

mkdir next
cp month/*.csv next/
"$PROGRAM" month --csv tickets > next/tickets.csv
"$PROGRAM" next > report
grep -Eq '^Total +0 +0 +0.00 +40,000 ' report
test "$(tail -n 1 report)" = None.

# A new rate lists every ticket that was paid at the old one.
sed 's/,0.5$/,0.6/' month/rates.csv > next/rates.csv
"$PROGRAM" next > report
test "$(grep -c 'Tk 10.00 was paid, but its paid pieces are now worth Tk 12.00.$' report)" = 998000

# Marking them all pays the arrears once. Each of operator 1's tickets is cancelled instead.
mkdir after
awk -F, '{ print $0 "," (NR == 1 ? "settle" : $2 == 1 ? "cancel" : "yes") }' next/tickets.csv > marked
mv marked next/tickets.csv
"$PROGRAM" next > report
grep -Eq '^Total +0 +0 +1,995,000.00 +40,000 ' report
test "$(grep -c '^  Ticket .*: Tk +2.00$' report)" = 997500
test "$(grep -c "it can't be settled yet.$" report)" = 2000

cp next/*.csv after/
"$PROGRAM" next --csv tickets > after/tickets.csv
"$PROGRAM" next --csv debts > after/debts.csv
test "$(tail -n +2 after/debts.csv)" = 1,5000.00
"$PROGRAM" after > report
grep -Eq '^Total +0 +0 +0.00 +40,000 ' report

# Every ticket claims the same step.
awk -v header="$short_header" 'BEGIN {
  print header
  for (ticket = 1; ticket <= 20000; ticket++) print ticket "," ticket ",10000,10,20,,"
}' > next/tickets.csv
"$PROGRAM" next > report
grep -Eq '^Total +0 +0 +0.00 +400,000 ' report

# Every ticket was paid for the same step, so every correction waits.
awk -v header="$short_header,paid_tk,settle" 'BEGIN {
  print header
  for (ticket = 1; ticket <= 200000; ticket++) print ticket "," ticket ",10000,10,20,,20,12,yes"
}' > next/tickets.csv
"$PROGRAM" next > report
test "$(grep -c "it can't be settled yet.$" report)" = 200000
