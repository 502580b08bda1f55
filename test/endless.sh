#!/bin/sh
# A loop that never lets time pass is reported within seconds, however many people are in it.
set -eu
. "$(dirname "$0")/helpers.sh"
time_limit=30

# Runs a day with these steps and travelers, and checks the exit code and the output.
expect_day() {
  cat > day.hall <<END
line q; desk gate count 100 serves q automatic
traveler t { $1 }
flight F at 06:00 over 10m { $2 }
END
  case_name="$1, for $2"
  expect_exit "$3" run day.hall
  cat err out > printed
  expect_match printed "$4"
}

endless='^day.hall:2:.* goes around and around without any time passing \(F-[0-9]+, at 06:30:00\)$'

expect_day 'claim q by 06:30 { wait 1m } else { retry }' '40000 t' 1 "$endless"
expect_day 'let n = 0; claim q by 06:30 { wait 1m } else { n = n + 1; if n <= 20 { retry } }' \
  '40000 t' 0 '^  line q +3000 +777000 '

# Each step that can put a traveler aside and go on in the same instant, in a loop.
for step in \
  'claim q by 06:30 { wait 1m }' \
  'claim q within 1h unless stalled 0s { wait 1m }' \
  'claim q { }' \
  'collect bags' \
  'wait until true' \
  'wait until false by 06:30' \
  'split { } regroup'
do
  expect_day "wait until 06:30; repeat { $step }" '20000 t of 2' 1 "$endless"
done

# Neither a few large parties nor a loop that keeps changing its variables is any slower.
expect_day 'repeat { claim q by 06:30 { wait 1h } }' '400 t of 100' 1 "$endless"
expect_day 'let n = 0; while n >= 0 { n = n + 1; claim q by 06:30 { wait 1m } }' '40000 t' 1 "$endless"

# Loops that end are run, even if a great many people go around them in one instant.
expect_day 'wait until 06:30; repeat 500 { }' '40000 t' 0 '^40000 arrived = 40000 left'
expect_day 'repeat 20 { claim q by 06:30 { wait 1h } }' '100000 t' 0 '^100000 arrived = 100000 left'
