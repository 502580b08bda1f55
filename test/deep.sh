#!/bin/sh
# However long or deep a script is, it's run or refused. It never overflows the stack.
set -eu

times=1000000

# Prints its argument that many times, on one line.
many() { yes -- "$1" | head -n "$times" | tr -d '\n'; }

# Runs a traveler with the steps on standard input, and checks the exit code and the first line.
expect_steps() {
  { printf 'flight F at 06:00 { 1 t }; traveler t { '; cat; echo ' }'; } > deep.hall
  code=0
  "$PROGRAM" run deep.hall > out 2>&1 || code=$?
  if [ "$code" != "$1" ] || ! head -n 1 out | grep -qF -- "$2"; then
    echo "$(head -c 80 deep.hall)...: expected $1 and '$2', but got $code: $(head -c 200 out)"
    exit 1
  fi
}

too_deep='nested too deeply'
ran='From 06:00'

# Each way to make an expression deeper.
for link in ' + 1s' ' - 0s' ' * 1' ' / 1' ' + 1s / 3'; do
  { printf 'wait 1s'; many "$link"; } | expect_steps 1 "this expression is $too_deep"
done

for link in ' and true' ' or false' ' == true' ' != false'; do
  { printf 'wait until true'; many "$link"; } | expect_steps 1 "this expression is $too_deep"
done

for opening in '(' '-' 'not ' 'pick(' 'min(1, '; do
  { printf 'note '; many "$opening"; } | expect_steps 1 "this expression is $too_deep"
done

# No one chain is long here, but each is the first operand of the next.
chain=$(times=900; many ' + 1s')
(times=150; printf 'wait '; many '('; printf '1s'; many "$chain)") | expect_steps 1 "$too_deep"

for opening in 'repeat 1 {' 'if true {' 'if false { } else {' 'collect bags by 06:00 else {'; do
  { many "$opening"; many '}'; } | expect_steps 1 "these steps are $too_deep"
done

# What is only long is run.
times=100000
{ printf 'wait 1s'; (times=1000; many ' + 1s'); } | expect_steps 0 "$ran"
{ printf 'wait pick(1s'; many ', 1s'; printf ')'; } | expect_steps 0 "$ran"
{ printf 'note 1'; many ', 1'; } | expect_steps 0 "$ran"
{ many 'if false { } else '; printf '{ }'; } | expect_steps 0 "$ran"
many 'wait 0s; ' | expect_steps 0 "$ran"
