#!/bin/sh
# Runs the built program, $PROGRAM, on the two shapes that cost the most: one very long chain, and
# a workforce in which everyone lists every job.
set -eu

# Writes a closure of $1 employees, in which e1 is the most senior. e1 works at the closing depot.
# Each chooses the next one's job, or with $2 set to "all", every job in order.
make_closure() {
  awk -v size="$1" -v shape="$2" 'BEGIN {
    print "{\"closing_depot\":\"south\",\"depots\":{\"south\":{},\"north\":{}},\"positions\":{"
    for (n = 1; n <= size; n++) {
      printf "%s\"p%d\":{\"depot\":\"%s\",\"pay\":%d}\n", (n > 1 ? "," : ""), n,
        (n == 1 ? "south" : "north"), size - n
      if (shape == "all") every_job = every_job (n > 1 ? "," : "") "\"p" n "\""
    }

    print "},\"employees\":{"
    for (n = 1; n <= size; n++) {
      date = sprintf("%d-%02d-%02d", 1500 + int(n / 336), 1 + int(n % 336 / 28), 1 + n % 28)
      choices = shape == "all" ? every_job : n < size ? "\"p" (n + 1) "\"" : ""
      printf "%s\"e%d\":{\"position\":\"p%d\",\"service_date\":\"%s\",\"choices\":[",
        (n > 1 ? "," : ""), n, n, date
      print choices "]}"
    }

    print "}}"
  }'
}

make_closure 100000 next > chain.json
"$PROGRAM" chain.json > out
grep -qx 'Moving: 99999. Without a job: 1. Staying: 0.' out
"$PROGRAM" chain.json --explain e100000 > out
test "$(grep -c ' loses ' out)" = 100000
"$PROGRAM" chain.json --json > out
test "$(grep -c '"protected_pay": 1.00' out)" = 99999

make_closure 1000 all > dense.json
"$PROGRAM" dense.json > out
grep -qx 'Moving: 999. Without a job: 1. Staying: 0.' out
