#!/bin/sh
# Runs the built program, $PROGRAM, on the shapes that cost the most: one very long chain, a
# workforce in which everyone lists every job, and one in which everyone chooses ten large kinds.
set -eu

# Writes a closure of $1 employees, in which e1 is the most senior. e1 works at the closing depot.
# Each chooses the next one's job, or with $2 set to "all", every job in order.
make_closure() {
  awk -v size="$1" -v shape="$2" 'BEGIN {
    print "{\"closing_depot\":\"south\",\"depots\":{\"south\":{},\"north\":{}},\"positions\":{"
    for (n = 1; n <= size; n++) {
      printf "%s\"p%d\":{\"depot\":\"%s\",\"pay\":%d}\n", (n > 1 ? "," : ""), n,
        (n == 1 ? "south" : "north"), size - n
      if (shape == "all") every_job = every_job (n > 1 ? "," : "") "\"p" n "\""
    }

    print "},\"employees\":{"
    for (n = 1; n <= size; n++) {
      date = sprintf("%d-%02d-%02d", 1500 + int(n / 336), 1 + int(n % 336 / 28), 1 + n % 28)
      choices = shape == "all" ? every_job : n < size ? "\"p" (n + 1) "\"" : ""
      printf "%s\"e%d\":{\"position\":\"p%d\",\"service_date\":\"%s\",\"choices\":[",
        (n > 1 ? "," : ""), n, n, date
      print choices "]}"
    }

    print "}}"
  }'
}

make_closure 100000 next > chain.json
"$PROGRAM" chain.json > out
grep -qx 'Moving: 99999. Without a job: 1. Staying: 0.' out
"$PROGRAM" chain.json --explain e100000 > out
test "$(grep -c ' loses ' out)" = 100000
"$PROGRAM" chain.json --json > out
test "$(grep -c '"protected_pay": 1.00' out)" = 99999

make_closure 1000 all > dense.json
"$PROGRAM" dense.json > out
grep -qx 'Moving: 999. Without a job: 1. Staying: 0.' out

# All 10,000 work at the closing depot, and choose the same ten kinds of 100 vacancies. So once those
# are filled, every turn has to find the closest of each kind's holders.
awk 'BEGIN {
  print "{\"closing_depot\":\"south\",\"depots\":{\"south\":{\"km_to\":{\"north\":30}},\"north\":{}},"
  print "\"positions\":{"
  for (n = 0; n < 1000; n++) {
    printf "\"n%d\":{\"depot\":\"north\",\"pay\":%d,\"kind\":\"k%d\",\"requires\":[\"van\"]},\n",
      n, 2000 - n, n / 100
  }

  for (n = 0; n < 10000; n++) printf "%s\"s%d\":{\"depot\":\"south\",\"pay\":1}\n", (n ? "," : ""), n
  for (k = 0; k < 10; k++) choices = choices (k ? "," : "") "{\"depot\":\"north\",\"kind\":\"k" k "\"}"
  print "},\"employees\":{"
  for (n = 0; n < 10000; n++) {
    printf "%s\"e%d\":{\"position\":\"s%d\",\"service_date\":\"%d-%02d-01\",", (n ? "," : ""), n, n,
      1100 + n / 12, 1 + n % 12
    print "\"qualifications\":[\"van\"],\"travel_limit_km\":30,\"choices\":[" choices "]}"
  }

  print "}}"
}' > kinds.json
"$PROGRAM" kinds.json > out
grep -qx 'Moving: 1000. Without a job: 9000. Staying: 0.' out
test "$(grep -c "k9 at north (closest: n999): e999 holds it and isn't junior" out)" = 9000

# The same, with the first 900 vacancies reserved. The last kind's are filled first, and then those.
sed '/"kind":"k[0-8]","requires"/s/"requires"/"is_reserved":true,"requires"/' kinds.json > reserved.json
"$PROGRAM" reserved.json > out
grep -qx 'Moving: 1000. Without a job: 9000. Staying: 0.' out
test "$(grep -c "it's reserved" out)" = 900
test "$(grep -c "k9 at north (closest: n999): e99 holds it and isn't junior" out)" = 9000
