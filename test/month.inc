# The records that the large scripts share. It has no #! line, so it isn't run as a test.

# `make_month BUNDLES FINAL` writes every file in month/ but tickets.csv. Each bundle has 20 pieces,
# 40 steps at Tk 0.50 and that final count, and there are no rejects or repairs. It also writes
# `steps`, which has a line with the bundle and the step for each ticket that's due.
make_month() {
  mkdir month
  awk -v bundles="$1" -v final="$2" 'BEGIN {
    print "style,step,rate" > "month/rates.csv"
    for (step = 10; step < 50; step++) {
      print "POLO," step ",0.5" > "month/rates.csv"
      steps = steps " " step
    }

    print "bundle,after,pieces" > "month/rejects.csv"
    print "repair,operator,bundle,step,pieces,rate" > "month/repairs.csv"
    print "bundle,style,pieces,steps,final" > "month/bundles.csv"
    for (bundle = 10000; bundle < 10000 + bundles; bundle++) {
      print bundle ",POLO,20," steps "," final > "month/bundles.csv"
      for (step = 10; step < 50; step++) print bundle, step > "steps"
    }
  }'
}

short_header=ticket,operator,bundle,step,pieces,repair,paid

# A whole month: a million tickets, with 2,000 operators and 25,000 bundles. One ticket in 500 has a
# mistyped bundle number.
make_busy_month() {
  make_month 25000 19
  awk '$2 == 49 { print $1 ",49,1" }' steps >> month/rejects.csv
  echo "$short_header" > month/tickets.csv
  awk '{
    typed = NR % 500 == 0 ? $1 "7" : $1
    print NR "," NR % 2000 "," typed "," $2 ",20,,"
  }' steps >> month/tickets.csv
}
