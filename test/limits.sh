#!/bin/sh
# A day at the limits is run, and a larger one is refused, however large it is.
set -eu

# Runs the declarations that follow the limit, one to a line. The last has to be refused.
expect_refusal() {
  limit=$1
  shift
  printf '%s\n' 'line q; traveler t { wait 1m }' "$@" > day.hall
  code=0
  "$PROGRAM" run day.hall > out 2> err || code=$?
  if [ "$code" != 1 ] || [ -s out ] || ! grep -qE "^day.hall:$(($# + 1)):.* $limit " err; then
    echo "$*: expected exit code 1 and the limit of $limit, but got $code: $(cat err)"
    exit 1
  fi
}

expect_refusal 100000 'desk a count 60000 serves q automatic' 'desk b count 40001 serves q automatic'
expect_refusal 2000000 'flight A at 06:00 { 10 t }' 'flight B at 07:00 { 999996 t of 2 }'

for count in 1000000000 1000000000000000000000000; do
  expect_refusal 2000000 "flight F at 06:00 { $count t }"
  expect_refusal 2000000 "flight F at 06:00 { 1 t of $count }"
  expect_refusal 100000 "desk d count $count serves q"
  expect_refusal 100000 "officer o count $count at 06:00 { }"
done

cat > day.hall <<'END'
line q; traveler t { wait 1m }
desk a count 60000 serves q automatic; desk b count 40000 serves q
officer team count 99999 at 06:00 { }; officer Ana at 06:00 { }
flight A at 06:00 { 10 t }; flight B at 07:00 { 999995 t of 2 }
END
"$PROGRAM" run day.hall > out
grep -q '^2000000 arrived = 2000000 left' out
