#!/bin/sh
# However long or deep a script is, it's run or refused. It never overflows the stack.
set -eu
. "$(dirname "$0")/helpers.sh"

times=1000000

# Prints its argument that many times, on one line.
many() { yes -- "$1" | head -n "$times" | tr -d '\n'; }

# Runs a traveler with the steps on standard input, and checks the exit code and the first line.
expect_steps() {
  { printf 'flight F at 06:00 { 1 t }; traveler t { '; cat; echo ' }'; } > deep.hall
  case_name="$(head -c 80 deep.hall)..."
  expect_exit "$1" run deep.hall
  cat err out | head -n 1 > first_line
  expect_text first_line "$2"
}

too_deep='nested too deeply'
ran='From 06:00'

# Each way to make an expression deeper.
for link in ' + 1s' ' - 0s' ' * 1' ' / 1' ' + 1s / 3'; do
  { printf 'wait 1s'; many "$link"; } | expect_steps 1 "this expression is $too_deep"
done

for link in ' and true' ' or false' ' == true' ' != false'; do
  { printf 'wait until true'; many "$link"; } | expect_steps 1 "this expression is $too_deep"
done

for opening in '(' '-' 'not ' 'pick(' 'min(1, '; do
  { printf 'note '; many "$opening"; } | expect_steps 1 "this expression is $too_deep"
done

# No one chain is long here, but each is the first operand of the next.
chain=$(times=900; many ' + 1s')
(times=150; printf 'wait '; many '('; printf '1s'; many "$chain)") | expect_steps 1 "$too_deep"

for opening in 'repeat 1 {' 'if true {' 'if false { } else {' 'collect bags by 06:00 else {'; do
  { many "$opening"; many '}'; } | expect_steps 1 "these steps are $too_deep"
done

# What is only long is run.
times=100000
{ printf 'wait 1s'; (times=1000; many ' + 1s'); } | expect_steps 0 "$ran"
{ printf 'wait pick(1s'; many ', 1s'; printf ')'; } | expect_steps 0 "$ran"
{ printf 'note 1'; many ', 1'; } | expect_steps 0 "$ran"
{ many 'if false { } else '; printf '{ }'; } | expect_steps 0 "$ran"
many 'wait 0s; ' | expect_steps 0 "$ran"
