#!/bin/sh
# However long or deep a script is, it's run or refused. It never overflows the stack.
set -eu

times=1000000

# Prints its argument that many times, on one line.
many() { yes -- "$1" | head -n "$times" | tr -d '\n'; }

# Runs a traveler with the steps on standard input, and checks the exit code and the first line.
expect_steps() {
  { printf 'flight F at 06:00 { 1 t }; traveler t { '; cat; echo ' }'; } > deep.hall
  code=0
  "$PROGRAM" run deep.hall > out 2>&1 || code=$?
  if [ "$code" != "$1" ] || ! head -n 1 out | grep -qF -- "$2"; then
    echo "$(head -c 80 deep.hall)...: expected $1 and '$2', but got $code: $(head -c 200 out)"
    exit 1
  fi
}

{ printf 'wait 1s'; many ' + 1s'; } | expect_steps 1 'this expression is nested too deeply'
