#!/bin/sh
# A day at the limits is run, and a larger one is refused, however large it is.
set -eu
. "$(dirname "$0")/helpers.sh"

# Runs the declarations that follow the limit, one to a line. The last has to be refused.
expect_refusal() {
  limit=$1
  shift
  printf '%s\n' 'line q; traveler t { wait 1m }' "$@" > day.hall
  case_name=$*
  expect_exit 1 run day.hall
  [ ! -s out ] || give_up "expected no output"
  expect_match err "^day.hall:$(($# + 1)):.* $limit "
}

expect_refusal 100000 'desk a count 60000 serves q automatic' 'desk b count 40001 serves q automatic'
expect_refusal 2000000 'flight A at 06:00 { 10 t }' 'flight B at 07:00 { 999996 t of 2 }'

for count in 1000000000 1000000000000000000000000; do
  expect_refusal 2000000 "flight F at 06:00 { $count t }"
  expect_refusal 2000000 "flight F at 06:00 { 1 t of $count }"
  expect_refusal 100000 "desk d count $count serves q"
  expect_refusal 100000 "officer o count $count at 06:00 { }"
done

cat > day.hall <<'END'
line q; traveler t { wait 1m }
desk a count 60000 serves q automatic; desk b count 40000 serves q
officer team count 99999 at 06:00 { }; officer Ana at 06:00 { }
flight A at 06:00 { 10 t }; flight B at 07:00 { 999995 t of 2 }
END
case_name='a day at the limits'
expect_exit 0 run day.hall
expect_match out '^2000000 arrived = 2000000 left'
