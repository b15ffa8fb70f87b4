#!/bin/sh
# Runs the built program on a million tickets that are paid at one rate and settled at another.
set -eu
. "$(dirname "$0")/month.inc"

make_busy_month
mkdir next
cp month/*.csv next/
"$PROGRAM" month --csv tickets > next/tickets.csv

# A new rate lists every ticket that was paid at the old one.
sed 's/,0.5$/,0.6/' month/rates.csv > next/rates.csv
"$PROGRAM" next > report
test "$(grep -c 'Tk 10.00 was paid, but its paid pieces are now worth Tk 12.00.$' report)" = 998000

# Marking them all pays the arrears once. Each of operator 1's tickets is cancelled instead.
mkdir after
awk -F, '{ print $0 "," (NR == 1 ? "settle" : $2 == 1 ? "cancel" : "yes") }' next/tickets.csv > marked
mv marked next/tickets.csv
"$PROGRAM" next > report
grep -Eq '^Total +0 +0 +1,995,000.00 +40,000 ' report
test "$(grep -c '^  Ticket .*: Tk +2.00$' report)" = 997500
test "$(grep -c "it can't be settled yet.$" report)" = 2000

cp next/*.csv after/
"$PROGRAM" next --csv tickets > after/tickets.csv
"$PROGRAM" next --csv debts > after/debts.csv
test "$(tail -n +2 after/debts.csv)" = 1,5000.00
"$PROGRAM" after > report
grep -Eq '^Total +0 +0 +0.00 +40,000 ' report

# Every ticket was paid for the same step, so every correction waits.
awk -v header="$short_header,paid_tk,settle" 'BEGIN {
  print header
  for (ticket = 1; ticket <= 200000; ticket++) print ticket "," ticket ",10000,10,20,,20,12,yes"
}' > next/tickets.csv
"$PROGRAM" next > report
test "$(grep -c "it can't be settled yet.$" report)" = 200000
