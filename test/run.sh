#!/bin/sh
# Tests the output and exit codes of the built program, $PROGRAM. It runs in an empty folder.
set -e
set -u

# Runs a command, saves what it prints in the files out and err, and checks its exit code.
expect_exit() {
  expected_code=$1
  shift
  code=0
  "$@" > out 2> err || code=$?
  if [ "$code" != "$expected_code" ]; then
    echo "$*: expected exit code $expected_code, but got $code: $(cat err)"
    exit 1
  fi
}

expect_text() {
  grep -qF -- "$2" "$1" || { echo "expected '$2' in $1, but got: $(cat "$1")"; exit 1; }
}

echo 'not a log at all' > junk
expect_exit 1 "$PROGRAM" count junk
expect_text err "isn't a heartbeat log"

expect_exit 2 "$PROGRAM" count missing
expect_text err 'no such file or folder'

expect_exit 0 "$PROGRAM" --help
expect_text out usage

# Looking for a log where --csv goes doesn't disturb a pipe, a device or standard output.
"$PROGRAM" generate log -n 1000
expect_exit 0 "$PROGRAM" count log --csv seconds.csv
mkfifo pipe
cat pipe > piped.csv &
expect_exit 0 "$PROGRAM" count log --csv pipe
wait
cmp seconds.csv piped.csv
expect_exit 0 "$PROGRAM" count log --csv /dev/null
expect_exit 0 "$PROGRAM" count log --csv /dev/stdout
expect_text out second,everywhere
expect_exit 0 "$PROGRAM" count log --csv /dev/stderr
cmp seconds.csv err
expect_exit 0 "$PROGRAM" count log --csv /dev/fd/3 3> third.csv
cmp seconds.csv third.csv

# A log that arrives there during the count is kept. The schedule's pipe is opened part way through.
{ cp log late; printf 'period,from,to\nA,0,1\n'; } > pipe &
expect_exit 2 "$PROGRAM" ratings log pipe --csv late
wait
expect_text err overwrite
test ! -s out
cmp log late
