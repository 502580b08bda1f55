#!/bin/sh
# A script that comes from a pipe gives the same answers as a file with that text.
set -eu
. "$(dirname "$0")/helpers.sh"
time_limit=20

cat > hall.hall <<'END'
line q
desk booth count 2 serves q
traveler t { claim q { wait 2m } }
target quick = 100% within 1m
stop at 07:00
END
echo 'flight F at 06:10 { 4 t }' > flights.hall
echo 'officer Ana at 06:00 { open booth { wait until 07:00 } }' > one.hall
echo 'officer team count 2 at 06:00 { open booth { wait until 07:00 } }' > two.hall

cat > expected <<'END'
Mean of 2 days               one.hall     two.hall
  mean time in lines               3m           1m
  90% of people within             6m           2m
    on the worst day      6m (seed 1)  2m (seed 1)
  mean time in the hall            5m           3m
  peak crowd                      4.0          4.0
  gave up on a line               0.0          0.0
  still in the hall               0.0          0.0
  officer hours at desks          1.0          2.0
  officer hours on duty           1.0          2.0
  days that met quick               0            0
END
cat flights.hall | expect_exit 0 compare hall.hall /dev/stdin -p one.hall -p two.hall --days 2
diff expected out

# Prints all that a command says, and its exit code.
outcome() {
  run_program "$@"
  cat out err
  echo "exit code $code"
}

# Runs the command with `piped` as a copy of a script, then as a link to standard input, and then as
# a named pipe with one writer. `alias` is another name for it.
expect_same() {
  script=$1
  shift
  rm -f piped; cp "$script" piped
  outcome "$@" > from_file

  rm piped; ln -s /dev/stdin piped
  cat "$script" | outcome "$@" > from_stdin

  rm piped; mkfifo piped
  timeout 20 sh -c 'cat "$0" > piped' "$script" &
  outcome "$@" > from_named_pipe
  wait

  for way in from_stdin from_named_pipe; do
    diff from_file "$way" || { echo "$*: $script differs $way"; failed=1; }
  done
}

ln -s piped alias
echo 'setting load = 1; flight F at 06:10 { load * 4 t }' > varied.hall
echo 'set load = 2' > busy.hall
echo 'flight F at 06:10 { 4 nobody }' > typo.hall
failed=0

for script in varied.hall typo.hall; do
  expect_same $script run hall.hall piped one.hall
  expect_same $script diary F-4 hall.hall piped one.hall
  expect_same $script search hall.hall piped one.hall --vary load=1..2
  expect_same $script compare hall.hall piped -p one.hall -p two.hall -p one.hall --set load=2
done

# One pipe may be named twice, even by different names.
for again in piped alias; do
  expect_same varied.hall run hall.hall piped $again
  expect_same varied.hall diary F-1 hall.hall piped $again
  expect_same varied.hall search hall.hall piped $again --vary load=1..2
  expect_same one.hall compare hall.hall varied.hall -p piped -p two.hall -p $again
  expect_same one.hall compare hall.hall varied.hall piped -p busy.hall -p $again
done

exit $failed
