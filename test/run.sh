#!/bin/sh
# Tests the output and exit codes of the built program, $PROGRAM. It runs in an empty folder.
set -eu

# Runs a command, saves what it prints in the files out and err, and checks its exit code.
expect_exit() {
  expected_code=$1
  shift
  code=0
  "$@" > out 2> err || code=$?
  if [ "$code" != "$expected_code" ]; then
    echo "$*: expected exit code $expected_code, but got $code: $(cat err)"
    exit 1
  fi
}

expect_text() {
  grep -qF -- "$2" "$1" || { echo "expected '$2' in $1, but got: $(cat "$1")"; exit 1; }
}

echo 'tick 1m sensor tremor rule quiet = tremor < 1' > rules
printf 'time,tremor\n2027-01-07T00:00:00Z,0\n2027-01-07T00:02:00Z,5\n' > series

expect_exit 0 "$PROGRAM" run rules series
expect_text out '2027-01-07T00:01:00Z,unknown'

expect_exit 0 "$PROGRAM" check rules series
expect_text out Passed.

# A warning comes before any other output, and it changes nothing if it can't be printed.
echo 'tick 1m sensor tremor from 0 to 4 step 1 rule quiet = tremor < 1' > narrow
for command in run 'run --every 1h' check; do
  expect_exit 0 sh -c "\"\$PROGRAM\" $command narrow series 2>&1"
  head -n 1 out > first
  expect_text first 'tremor: warning: 1 reading of tremor is above its range'
  tail -n +2 out > rest
  if [ -w /dev/full ]; then
    expect_exit 0 sh -c "\"\$PROGRAM\" $command narrow series 2> /dev/full"
    cmp out rest
  fi
done

expect_exit 2 "$PROGRAM" run rules missing
expect_text err 'no such file or folder'

if [ -w /dev/full ]; then
  expect_exit 2 sh -c '"$PROGRAM" run rules series > /dev/full'
  expect_text err 'the disk is full'
fi

expect_exit 0 "$PROGRAM" --help
expect_text out usage
