#!/bin/sh
# Counts the same heartbeats in two orders and on different numbers of real threads, and compares
# every figure of every second. slow/billion.sh runs it at full size.
set -e
heartbeats=${HEARTBEATS:-20000003}

"$PROGRAM" generate log -n "$heartbeats" --order 1
first_order=$(head -c 1000000 log | cksum)
"$PROGRAM" count log --threads 1 --csv expected.csv > expected.txt
rm log

"$PROGRAM" generate log -n "$heartbeats" --order 2
test "$(head -c 1000000 log | cksum)" != "$first_order"
for threads in 2 3 64; do
  "$PROGRAM" count log --threads "$threads" --csv actual.csv > actual.txt
  cmp expected.csv actual.csv
  cmp expected.txt actual.txt
done
rm log

# The report agrees with the CSV, in which the regions add up to the whole.
figure() { sed -n "s/^$1  *//p" expected.txt | tr -d ,; }
test "$(figure Heartbeats | cut -d ' ' -f 1)" = "$heartbeats"
from_csv=$(awk -F, '
  NR > 1 {
    regions = 0
    for (i = 3; i <= NF; i++) regions += $i
    if (regions != $2) print "the regions differ from the whole in second " $1
    if ($2 > peak) { peak = $2; at = $1 }
    watched += $2
  }
  END {
    printf "%d at %d:%02d:%02d, ", peak, at / 3600, at / 60 % 60, at % 60
    printf "%d min %02d s", watched / 60, watched % 60
  }' expected.csv)
test "$from_csv" = "$(figure 'Peak audience'), $(figure Watched)" || { echo "$from_csv"; exit 1; }
