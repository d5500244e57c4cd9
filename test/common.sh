# What the scripts share. Each tests the built program, $PROGRAM, in an empty folder of its own.
# This file has no #! line, so it isn't run as a test.
set -eu

# lock_machine --exclusive|--shared: holds the lock until the script ends. Scripts run side by side,
# and hundreds of builders from one would take the time of another's. So a script that times that
# many takes it as exclusive, and one that only starts that many takes it as shared.
lock_machine() {
  exec 9< "$PROGRAM"
  flock "$1" 9
}

fail() { echo "$1"; exit 1; }

limit_columns=,max_duties,max_minutes,max_run

# start_files [MORE_COLUMNS]: leaves just a header in each input file.
start_files() {
  echo "depot,crews,min_rest${1-}" > depots.csv
  echo duty,depot,day,sign_on,sign_off > duties.csv
}

# plan CODE ARGUMENTS...: saves what's printed in the files summary and errors, and checks the exit
# code.
plan() {
  expected_code=$1
  shift
  code=0
  "$PROGRAM" plan --depots depots.csv --duties duties.csv --out roster.csv "$@" \
    > summary 2> errors || code=$?
  if [ "$code" != "$expected_code" ]; then
    fail "plan $*: expected exit code $expected_code, but got $code: $(cat summary errors)"
  fi
}

# Checks the last run's links and loans, by rest and by every limit that's set.
check_roster() { awk -f "$(dirname "$0")/check_roster.awk" depots.csv duties.csv roster.csv summary; }

# expect_text FILE TEXT
expect_text() { grep -qF -- "$2" "$1" || fail "expected '$2' in $1, but got: $(cat "$1")"; }

# expect_ended FILE: none of the processes whose ids it lists is left.
expect_ended() {
  processes=$(cat "$1")
  for process in $processes; do
    if kill -0 "$process" 2> /dev/null; then fail "a builder's process outlived the run"; fi
  done
}

milliseconds() { date +%s%3N; }
