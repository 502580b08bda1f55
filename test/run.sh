#!/bin/sh
# Tests the output and exit codes of the built program.
set -eu
. "$(dirname "$0")/helpers.sh"

echo 'traveler t { wait 5m }; flight F at 06:00 { 3 t }' > day.hall
expect_exit 0 run day.hall
expect_text out '3 arrived = 3 left + 0 still in the hall'

expect_exit 0 diary F-2 day.hall
expect_text out '06:05:00  leaves the hall'

echo 'traveler u { wait 5 }' > typo.hall
expect_exit 1 run typo.hall
expect_text err 'typo.hall:1:19: expected a duration'

expect_exit 2 run missing
expect_text err 'no such file or folder'

expect_exit 0 --help
expect_text out usage
