#!/bin/sh
# Runs the built program, $PROGRAM, on the closures in kinds/, whose choices include kinds of job.
set -eu

cases=$(dirname "$0")/kinds

# Expects the report in $1.out from $1.json, with any other arguments as options.
expect_report() {
  name=$1
  shift
  "$PROGRAM" "$cases/$name.json" "$@" > out
  diff "$cases/$name.out" out
}

expect_refusal() {
  status=0
  "$PROGRAM" "$cases/$1.json" > out 2> errors || status=$?
  test "$status" = 1
  test ! -s out
  echo "depot-jobs: $2" | diff - errors
}

expect_report vacancies
expect_report juniors
expect_report mixed
expect_report reasons
expect_report json --json
expect_report tie --explain E9
expect_refusal unknown-kind "bob chooses Driver at north, but there's no such position"
expect_refusal no-distance "ann has a travel limit, but there's no distance from south to east"
