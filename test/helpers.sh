# What the scripts in this folder share. Each runs in an empty folder, with the built program's path
# in $PROGRAM.

# How many seconds a run may take. 0 is no limit.
time_limit=0

# Runs the program with these arguments. What it prints goes in the files out and err, and its exit
# code in $code.
run_program() {
  arguments=$*
  code=0
  timeout "$time_limit" "$PROGRAM" "$@" > out 2> err || code=$?
}

# Ends the script, and shows the last run. A script can set $case_name to say what that run was of.
give_up() {
  echo "${case_name:-$arguments}: $1. It exited with $code, and printed:"
  head -c 4000 out err
  exit 1
}

# Runs the program with the arguments that follow the exit code that it has to give.
expect_exit() {
  expected_code=$1
  shift
  run_program "$@"
  [ "$code" = "$expected_code" ] || give_up "expected exit code $expected_code"
}

# The file has to have a line with this text in it.
expect_text() { grep -qF -- "$2" "$1" || give_up "expected '$2' in $1"; }

# The file has to have a line that matches this regular expression.
expect_match() { grep -qE -- "$2" "$1" || give_up "expected a match for '$2' in $1"; }
