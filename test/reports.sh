#!/bin/sh
# Runs the built program, $PROGRAM, on closures that it settles. They're in reports/, which has a
# folder for each topic. A closure that's refused belongs in refusals.sh.
set -eu

cases=$(dirname "$0")/reports

# Expects the report in $1.out from $1.json, with any other arguments as options.
expect_report() {
  name=$1
  shift
  "$PROGRAM" "$cases/$name.json" "$@" > out
  diff "$cases/$name.out" out
}

# Choices by id, with nothing reserved.
expect_report basics/seniority
expect_report basics/distances
expect_report basics/repeated-choice
expect_report basics/odd-values
expect_report basics/explain-stay --explain bob

# Choices of a kind of job.
expect_report kinds/vacancies
expect_report kinds/juniors
expect_report kinds/mixed
expect_report kinds/reasons
expect_report kinds/json --json
expect_report kinds/tie --explain E9

# Reserved vacancies that are passed over.
expect_report reserved/by-id
expect_report reserved/kind
expect_report reserved/closest
expect_report reserved/unsuitable
expect_report reserved/explain --explain bob
expect_report reserved/json --json

# Reserved vacancies that are filled. In the first, Ann would otherwise displace Eva, and Bob would
# have no job, while a vacancy stayed open.
expect_report reserved/last-resort
expect_report reserved/rank-before-pay
expect_report reserved/filled
expect_report reserved/filled-explain --explain bob
expect_report reserved/filled-json --json
