#!/bin/sh
# A loop that never lets time pass is reported within seconds, however many people are in it.
set -eu

# Runs a day with these steps and travelers, and checks the exit code and the output.
expect_day() {
  cat > day.hall <<END
line q; desk gate count 100 serves q automatic
traveler t { $1 }
flight F at 06:00 over 10m { $2 }
END
  code=0
  timeout 30 "$PROGRAM" run day.hall > out 2>&1 || code=$?
  if [ "$code" != "$3" ] || ! grep -qE -- "$4" out; then
    echo "$1, for $2: expected $3 and '$4', but got $code: $(head -n 2 out)"
    failed=1
  fi
}

endless='^day.hall:2:.* goes around and around without any time passing \(F-[0-9]+, at 06:30:00\)$'
failed=0

expect_day 'claim q by 06:30 { wait 1m } else { retry }' '40000 t' 1 "$endless"
expect_day 'let n = 0; claim q by 06:30 { wait 1m } else { n = n + 1; if n <= 20 { retry } }' \
  '40000 t' 0 '^  line q +3000 +777000 '

exit $failed
