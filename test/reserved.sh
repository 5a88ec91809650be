#!/bin/sh
# Runs the built program, $PROGRAM, on the closures in reserved/, which reserve some vacancies.
set -eu

cases=$(dirname "$0")/reserved

# Expects the report in $1.out from $1.json, with any other arguments as options.
expect_report() {
  name=$1
  shift
  "$PROGRAM" "$cases/$name.json" "$@" > out
  diff "$cases/$name.out" out
}

expect_report by-id
expect_report kind
expect_report closest
expect_report unsuitable
expect_report explain --explain bob
expect_report json --json

# Ann would otherwise displace Eva, and Bob would have no job, while a vacancy stayed open.
expect_report last-resort

status=0
"$PROGRAM" "$cases/not-a-bool.json" > out 2> errors || status=$?
test "$status" = 1
test ! -s out
echo 'depot-jobs: positions.n1.is_reserved: must be true or false' | diff - errors
