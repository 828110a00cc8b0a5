#!/bin/sh
# Tests the output and exit codes of the built program, $PROGRAM. It runs in an empty folder.
set -e
set -u

# Runs a command, saves what it prints in the files out and err, and checks its exit code.
expect_exit() {
  expected_code=$1
  shift
  code=0
  "$@" > out 2> err || code=$?
  if [ "$code" != "$expected_code" ]; then
    echo "$*: expected exit code $expected_code, but got $code: $(cat err)"
    exit 1
  fi
}

expect_text() {
  grep -qF -- "$2" "$1" || { echo "expected '$2' in $1, but got: $(cat "$1")"; exit 1; }
}

printf 'R B\n G R\nR B\n' > chart
expect_exit 0 "$PROGRAM" chart
expect_text out '6 beads in 4 columns and 3 rows'

expect_exit 2 "$PROGRAM" missing
expect_text err 'no such file or folder'

expect_exit 0 "$PROGRAM" --help
expect_text out usage
expect_text out ROW,COLUMN
expect_text out --compare
expect_text out '--thread N'

expect_exit 2 "$PROGRAM" chart --start top
expect_text err --start

# Not every system has a device that's always full.
if [ -c /dev/full ]; then
  expect_exit 3 sh -c '"$PROGRAM" chart > /dev/full'
  expect_text err 'the sheet is incomplete'
  expect_exit 3 sh -c '"$PROGRAM" chart --compare > /dev/full'
  expect_text err 'the table is incomplete'
fi
