#!/bin/sh
# Counts the longest event with the most regions. Each region has one viewer, who watches from the
# second of the same number until the end.
set -e

awk 'BEGIN {
  print "viewer,device,region,second"
  for (i = 0; i < 256; i++) printf "%d,63,r%03d,%d\n%d,63,r%03d,262143\n", i, i, i, i, i
}' > in.csv
"$PROGRAM" convert in.csv log
"$PROGRAM" count log --gap 262143 --threads 2 > out

grep -qx 'Peak audience  256 at 0:04:15' out
grep -qx 'Watched        1,117,937 min 04 s' out  # 256 * 262,144 - (0 + 1 + ... + 255) seconds
grep -qx 'r255  *1  0:04:15  *4,364 min 49 s' out
grep -qx 'No drop-offs over 60 s' out
