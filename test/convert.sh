#!/bin/sh
# Converts one CSV of many chunks in each way that the built program can, and compares the logs. Its
# last row brings a new region, which sorts first, so the heartbeats that were written have to move.
set -e

awk 'BEGIN {
  print "viewer,device,region,second"
  for (i = 0; i < 1000000; i++) printf "%d,%d,r%d,%d\n", i % 5003, i % 3, i % 7, i % 9973
  print "1,0,a late one,9973"
}' > in.csv

"$PROGRAM" convert in.csv log
"$PROGRAM" count log > out
grep -q '^Heartbeats  *1,000,001 ' out
grep -q '^a late one  *1  2:46:13  *0 min 01 s$' out

"$PROGRAM" convert in.csv one_thread --threads 1
cmp log one_thread

mkfifo pipe
cat in.csv > pipe &
"$PROGRAM" convert pipe from_pipe
wait
cmp log from_pipe

# A link is followed, with no draft, and a file that's replaced keeps its mode.
echo old > target
ln -s target link
"$PROGRAM" convert in.csv link
test -L link
cmp log target
chmod 640 target
"$PROGRAM" convert in.csv target
test "$(ls -l target | cut -c 1-10)" = -rw-r-----

"$PROGRAM" convert in.csv /dev/null
test -c /dev/null

# A cut in the last row is reported by its line, from a file or a pipe, and leaves nothing behind.
mkdir empty
head -c $(($(wc -c < in.csv) - 3)) in.csv > cut.csv
cat cut.csv > pipe &
for input in pipe cut.csv; do
  code=0
  "$PROGRAM" convert "$input" empty/log 2> err || code=$?
  test "$code" = 1
  grep -q 'line 1000002: .*cut short' err
done
wait

# So is a bad row at the end.
echo 1,64,r0,0 >> in.csv
if "$PROGRAM" convert in.csv empty/log 2> err; then exit 1; fi
grep -q 'line 1000003: the device' err
rmdir empty
