#!/bin/sh
# Tests the output and exit codes of the built program, $PROGRAM. It runs in an empty folder.
set -eu

# Runs a command, saves what it prints in the files out and err, and checks its exit code.
expect_exit() {
  expected_code=$1
  shift
  code=0
  "$@" > out 2> err || code=$?
  if [ "$code" != "$expected_code" ]; then
    echo "$*: expected exit code $expected_code, but got $code: $(cat err)"
    exit 1
  fi
}

expect_text() {
  grep -qF -- "$2" "$1" || { echo "expected '$2' in $1, but got: $(cat "$1")"; exit 1; }
}

echo 'traveler t { wait 5m }; flight F at 06:00 { 3 t }' > day.hall
expect_exit 0 "$PROGRAM" run day.hall
expect_text out '3 arrived = 3 left + 0 still in the hall'

expect_exit 0 "$PROGRAM" diary F-2 day.hall
expect_text out '06:05:00  leaves the hall'

echo 'traveler u { wait 5 }' > typo.hall
expect_exit 1 "$PROGRAM" run typo.hall
expect_text err 'typo.hall:1:19: expected a duration'

expect_exit 2 "$PROGRAM" run missing
expect_text err 'no such file or folder'

expect_exit 0 "$PROGRAM" --help
expect_text out usage
