#!/bin/sh
# Checks that no schedule makes `ratings` take many times as long as `count`. It compares processor
# time on one thread, so that a slow or busy machine makes little difference.
set -e

most_times_count=15

# Runs the program, and sets `took` to its processor time in milliseconds.
measure() {
  ("$PROGRAM" "$@" --threads 1 > out; times > used)
  took=$(awk -F '[ms ]+' 'NR == 2 { printf "%d", 60000 * $1 + 1000 * $2 }' used)
}

# Takes the options, and an awk program that calls `row(period, from, to)` for each row.
expect_quick() {
  awk "function row(period, from, to) { print period \",\" from \",\" to }
    function below(n) { return int(rand() * n) }
    BEGIN { srand(1); print \"period,from,to\"; $2 }" > schedule.csv
  measure ratings log schedule.csv $1
  echo "$took ms, where count took $count_took ms, with $1 and: $2"
  test "$took" -le $((most_times_count * count_took))
}

"$PROGRAM" generate log --heartbeats 20000000
measure count log --gap 0
count_took=$took

expect_quick '--gap 10' \
  'for (c = 0; c < 500; c++) for (s = c % 18 * 30; s < 10800; s += 540) row(c, s, s + 30)'
expect_quick '--gap 0' 'for (s = 0; s < 10000; s++) row(s, s, s + 60)'

# The most rows that there can be, at random times, short or long, in few periods or many.
for options in '--gap 0 --least 20' '--gap 10' '--gap 30 --least 300'; do
  for periods in 10 500 5000 10000; do
    for longest in 60 10000; do
      expect_quick "$options" "for (i = 0; i < 10000; i++) {
        size = 1 + below($longest); s = below(10800 - size); row(i % $periods, s, s + size) }"
    done
  done
done
