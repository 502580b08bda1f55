#!/bin/sh
# Runs days that are far larger than a real hall's through the built program.
set -eu
. "$(dirname "$0")/helpers.sh"
time_limit=60

# Queueing theory gives the answer for random arrivals, one a minute, at two desks that take an
# exponential 90s each: they're 75% busy, and the mean wait is 115.7s. This allows 5% for chance.
cat > theory.hall <<'END'
line all
desk gate count 2 serves all automatic
traveler t { claim all { wait exponential(90s) } }
flight F at 00:00 over 1000000m { 1000000 t }
END
expect_exit 0 run theory.hall
expect_match out '^1000000 arrived = 1000000 left \+ 0 still'
expect_match out '^  line all +1000000 +0 +0 +(1m5[0-9]s|2m|2m01s) '
[ "$(awk '/^  gate-/ { busy += $4 } END { print (149 <= busy && busy <= 151) }' out)" = 1 ]

expect_exit 0 diary F-1000000 theory.hall
expect_match out 'leaves the hall$'

# Tens of thousands wait at once for room to go in, and then in lines that they keep switching.
cat > crush.hall <<'END'
area room; line a; line b
desk left count 20 serves a automatic
desk right count 20 serves b automatic
traveler t {
  wait until crowd(room) + size <= 5000
  enter room
  let mine = shortest(a, b)
  claim mine within 20m unless stalled 1m { wait about(1m, 20s) } else {
    mine = shortest(a, b except mine)
    retry
  }
}
flight F at 06:00 over 1h { 30000 t of pick(1, 2, 3) }
END
expect_exit 0 run crush.hall
expect_match out ' left \+ 0 still in the hall$'
expect_match out '^  room +[0-9.]+ +5000 '

# The gate is out for the first half of every minute, and those outages are declared last to first.
cat > outages.hall <<'END'
line q; desk gate serves q automatic
traveler t { claim q { wait 30s } }
flight F at 00:00 { 200000 t }
END
awk 'BEGIN { for (m = 199999; m >= 0; m--) print "outage gate from 00:00 + " m "m to 00:00:30 + " m "m" }' \
  >> outages.hall
echo 'stop at 4000:00' >> outages.hall
expect_exit 0 run outages.hall
expect_match out '^  line q +200000 +0 +0 .* 3333h19m30s$'
expect_match out '^  gate +200000 +2333h20m '

# A search with as many choices as there can be. Nobody waits once there's a desk for everyone.
cat > search.hall <<'END'
line q; desk booth count 100 serves q; stop at 08:00
setting early = 0; setting late = 0
traveler t { claim q { wait about(2m, 1m) } }
flight F at 06:40 { 50 t }
officer a count early at 06:00 { open booth { wait until 07:30 } }
officer b count late at 06:30 { open booth { wait until 07:30 } }
target nobody_waits = 100% within 0s
END
expect_exit 0 search search.hall --vary early=1..40 --vary late=0..24
[ "$(grep -c '^  early=' out)" = 1000 ]
expect_match out '^Cheapest with 20 or more days met: early=26 late=24$'
