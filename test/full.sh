#!/bin/sh
# A tickets file that's cut short would lose what was paid, so a full disk has to be reported.
set -eu

if [ ! -w /dev/full ]; then
  echo "there's no /dev/full" > "$SKIP_FILE"
  exit 0
fi

mkdir day
echo style,step,rate > day/rates.csv
echo bundle,style,pieces,steps,final > day/bundles.csv
echo bundle,after,pieces > day/rejects.csv
echo repair,operator,bundle,step,pieces,rate > day/repairs.csv
echo ticket,operator,bundle,step,pieces,repair,paid > day/tickets.csv

code=0
"$PROGRAM" day --csv tickets > /dev/full 2> errors || code=$?
test "$code" = 3
grep -q '^piecework: the output is incomplete: ' errors
