#!/bin/sh
# Runs the built program, $PROGRAM, on the closures in slips/, where a small slip could go unnoticed.
set -eu

cases=$(dirname "$0")/slips

# Expects the report in $1.out from $1.json, with any other arguments as options.
expect_report() {
  name=$1
  shift
  "$PROGRAM" "$cases/$name.json" "$@" > out
  diff "$cases/$name.out" out
}

expect_refusal() {
  status=0
  "$PROGRAM" "$cases/$1.json" > out 2> errors || status=$?
  test "$status" = 1
  test ! -s out
  echo "depot-jobs: $2" | diff - errors
}

expect_refusal two-kinds 'the kinds "driver" and "Driver" differ only in capitals or spaces'
expect_refusal two-qualifications 'the qualifications "van" and "van " differ only in capitals or spaces'
expect_refusal quoted-pay 'positions.s1.pay: must have at most 2 digits after the point'
expect_refusal bare-pay 'positions.n1.pay: must have at most 2 digits after the point'
expect_refusal blank-id 'the employee id " " is blank'

expect_report reserved
expect_report reserved-explain --explain bob
expect_report reserved-json --json
