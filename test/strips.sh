#!/bin/sh
# Groups three smooth, narrow maps of a million items, each within a minute.
set -e
stet build bench/strips.stet -o tmp/strips

# Takes the map, a pattern for its answer, and what its variation has to be under.
check() {
  # The limit is on processor time, so that other tests that are running don't count.
  (ulimit -t 60 && tmp/strips "$1") > tmp/strips.txt
  grep "$2" tmp/strips.txt
  awk -v limit="$3" '{ exit !($6 < limit) }' tmp/strips.txt
}

check by-id ' 0 overweight' 5.7
check shuffled ' 0 overweight' 5.7
check lane '^200 regions, 0 overweight' 250
