#!/bin/sh
# Checks logs of many blocks on real threads. A whole one is never called damaged, and one whose
# second half is zeros, or a copy of its first, always is.
set -e

"$PROGRAM" generate whole -n 1000000 --threads 3
"$PROGRAM" generate one_thread -n 1000000 --threads 1
cmp whole one_thread

head -c $(($(wc -c < whole) - 4000000)) whole > start
head -c 4000000 /dev/zero | cat start - > zeroed
tail -c 4000000 start | cat start - > repeated

echo old > seconds.csv
for threads in 1 2 3 64; do
  "$PROGRAM" count whole --threads "$threads" > out 2> err
  grep -q '^Peak audience  1,457 ' out
  test ! -s err

  for log in zeroed repeated; do
    for command in "count $log --csv seconds.csv" "sessions $log 1"; do
      code=0
      "$PROGRAM" $command --threads "$threads" > out 2> err || code=$?
      test "$code" = 1
      test ! -s out
      grep -q damaged err
    done
  done
done

test "$(cat seconds.csv)" = old
