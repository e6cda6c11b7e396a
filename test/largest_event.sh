#!/bin/sh
# Counts the longest event with the most regions. Each region has one viewer, who watches from the
# second of the same number until the end.
set -e

awk 'BEGIN {
  print "viewer,device,region,second"
  for (i = 0; i < 256; i++) printf "%d,63,r%03d,%d\n%d,63,r%03d,262143\n", i, i, i, i, i
}' > in.csv
"$PROGRAM" convert in.csv log
"$PROGRAM" count log --gap 262143 --threads 2 > out

grep -qx 'Peak audience  256 at 0:04:15' out
grep -qx 'Watched        1,117,937 min 04 s' out  # 256 * 262,144 - (0 + 1 + ... + 255) seconds
grep -qx 'r255  *1  0:04:15  *4,364 min 49 s' out
grep -qx 'No drop-offs over 60 s' out

# The largest schedule comes through a pipe, and each of its periods is most of the event.
awk 'BEGIN {
  print "period,from,to"
  for (i = 0; i < 10000; i++) printf "p%d,%d,72:49:04\n", i, i
}' > schedule.csv
mkfifo pipe
cat schedule.csv > pipe &
"$PROGRAM" ratings log pipe --gap 262143 --least 262045 --threads 2 --csv rated.csv > out
wait

test "$(wc -l < rated.csv)" -eq 2570001
test "$(wc -l < out)" -eq 2600001
grep -qx 'p0,everywhere,262144,100,1,255.88,256,255,67076224' rated.csv
grep -qx 'p1,r255,262143,0,0,1.00,1,255,261889' rated.csv
grep -qx 'p9999,everywhere,252145,256,256,256.00,256,9999,64549120' rated.csv
