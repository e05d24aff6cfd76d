#!/bin/sh
# Jobs with a thousand load cases have to take seconds in the built program, $PROGRAM.
set -eu
. "$(dirname "$0")/jobs.sh"

usual='"angles": [0, 45, -45, 90], "max_run": 3'
steps="\"angles\": [$(seq -s, -75 15 90)], \"max_run\": 3"
outer='"outer_plies": [45, -45]'
panel='"panel": {"length_mm": 500, "width_mm": 150}'

# Prints a thousand load cases, one on each line. The first also has this moment.
scattered() {
  awk -v mx="$1" 'BEGIN {
    for (i = 0; i < 1000; i++)
      printf "{\"nx\": %d, \"ny\": %d, \"nxy\": %d, \"mx\": %d, \"name\": \"c%d\"}\n",
        37 * i % 3001 - 1500, 53 * i % 1501 - 750, 71 * i % 1001 - 500, i ? 0 : mx, i
  }'
}

# The same, for loads and moments that turn through a full circle. No case is milder than another,
# and each is the worst for some stack.
turning() {
  awk 'BEGIN {
    for (i = 0; i < 1000; i++) {
      c = cos(i * 0.00628); s = sin(i * 0.00628)
      printf "{\"nx\": %f, \"ny\": %f, \"nxy\": %f, \"mx\": %f, \"mxy\": %f, \"name\": \"c%d\"}\n",
        300 + 900 * c, 300 - 900 * c, 900 * s, 400 * c, 400 * s, i
    }
  }'
}

# The same, for loads and moments of one size that point every way, each at its own temperature.
varied() {
  awk 'BEGIN {
    split("nx ny nxy mx my mxy", names); split("2 3 5 7 11 13", primes)
    for (i = 0; i < 1000; i++) {
      sum = 0
      for (k = 1; k <= 6; k++) { part[k] = sin(i * sqrt(primes[k]) + k); sum += part[k] ^ 2 }
      printf "{"
      for (k = 1; k <= 6; k++) printf "\"%s\": %f, ", names[k], 800 * part[k] / sqrt(sum)
      printf "\"temperature_c\": %d, \"name\": \"c%d\"}\n", 41 * i % 101 - 30, i
    }
  }'
}

# Machines and builds differ, so the limit is four times what a job of four cases takes here. For a
# release on a quiet machine, that's about ten seconds.
scattered 0 | grep -E '"c(0|564|648|651)"' | write_job "$steps"
start=$(date +%s%N)
"$PROGRAM" job.json > out
limit=$((4 * ($(date +%s%N) - start) / 1000000000 + 1))

# Runs the job with these members and the cases on standard input. It may take this many plies.
expect_quick() {
  write_job "$1"
  timeout "$limit" "$PROGRAM" job.json > out || { echo "$1: no stack within $limit s"; exit 1; }
  plies=$(sed -n 's/ plies, .*kg.*//p' out)
  [ "$plies" -le "$2" ] || { echo "$1: expected at most $2 plies, but got $plies"; exit 1; }
}

scattered 0 | expect_quick "$usual, $outer" 55
scattered 1 | expect_quick "$usual" 55
scattered 0 | expect_quick "$steps" 52
scattered 0 | expect_quick "$usual, $panel" 56

# Other loads are as quick, with everything that makes the search try more stacks.
turning | expect_quick "$steps, $panel, $outer" 57
varied | expect_quick "$steps, $panel" 59

# The order of the cases changes neither that nor the stack.
head -n 1 out > first
varied | sort -g -k 2 | expect_quick "$steps, $panel" 59
head -n 1 out | diff first -

scattered 0 | write_job "$usual, $outer"
code=0
timeout "$limit" "$PROGRAM" job.json --max-plies 40 2> err || code=$?
[ "$code" = 1 ]
grep -qF 'Found no passing stack of up to 40 plies.' err
