#!/bin/sh
# Runs the built program, $PROGRAM, on closures that it refuses. They're in refusals/. A closure
# that's settled belongs in reports.sh.
set -eu

cases=$(dirname "$0")/refusals

# Expects $1.json to be refused with the message $2, and with no report.
expect_refusal() {
  status=0
  "$PROGRAM" "$cases/$1.json" > out 2> errors || status=$?
  test "$status" = 1
  test ! -s out
  echo "depot-jobs: $2" | diff - errors
}

# JSON that can't be read as a closure.
expect_refusal unknown-field "employees.bob.is_protectd: line 10: is_protectd isn't allowed here. Did you mean is_protected?"
expect_refusal reserved-not-a-bool 'positions.n1.is_reserved: must be true or false'
expect_refusal quoted-pay 'positions.s1.pay: must have at most 2 digits after the point'
expect_refusal bare-pay 'positions.n1.pay: must have at most 2 digits after the point'

# Facts that don't fit together.
expect_refusal blank-id 'the employee id " " is blank'
expect_refusal two-kinds 'the kinds "driver" and "Driver" differ only in capitals or spaces'
expect_refusal two-qualifications 'the qualifications "van" and "van " differ only in capitals or spaces'
expect_refusal unknown-kind "bob chooses Driver at north, but there's no such position"
expect_refusal two-holders 'ann and bob both hold s1'
expect_refusal no-distance "ann has a travel limit, but there's no distance from south to east"
