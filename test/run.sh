#!/bin/sh
# Tests the output and exit codes of the built program, $PROGRAM. It runs in an empty folder.
set -eu

# Runs a command, saves what it prints in the files out and err, and checks its exit code.
expect_exit() {
  expected_code=$1
  shift
  code=0
  "$@" > out 2> err || code=$?
  if [ "$code" != "$expected_code" ]; then
    echo "$*: expected exit code $expected_code, but got $code: $(cat err)"
    exit 1
  fi
}

expect_text() {
  grep -qF -- "$2" "$1" || { echo "expected '$2' in $1, but got: $(cat "$1")"; exit 1; }
}

printf 'kind,time_ms,marker,word\nblock,,,\ntrial,1000,11,red\ntrial,2000,11,red\n' > plan.csv
expect_exit 0 "$PROGRAM" schedule plan.csv
expect_text out 2000,11,marker
mv out schedule.csv

expect_exit 0 "$PROGRAM" simulate schedule.csv --rate 1000
mv out recording.txt
expect_exit 0 "$PROGRAM" decode recording.txt
expect_text out 2000,2002,11,1,2,ok,red

if [ -w /dev/full ]; then
  expect_exit 3 sh -c '"$PROGRAM" simulate schedule.csv --rate 1000 > /dev/full'
  expect_exit 3 sh -c '"$PROGRAM" decode recording.txt > /dev/full'
  expect_text err 'the output is incomplete'
fi

expect_exit 1 "$PROGRAM" schedule plan.csv --hold 100ms
expect_text err 'no room'

expect_exit 2 "$PROGRAM" schedule missing
expect_text err 'no such file or folder'

expect_exit 0 "$PROGRAM" --help
expect_text out usage
