#!/bin/sh
# Reassigns items on maps of a million. With the grouping, that takes about 15 seconds, and a step
# that became quadratic would take hours.
set -e
stet build bench/reassign.stet -o tmp/reassign

# The limit is on processor time, so that other tests that are running don't count.
(ulimit -t 120 && tmp/reassign 1000) > tmp/reassign.txt
cat tmp/reassign.txt
test "$(grep -c ' ms$' tmp/reassign.txt)" -eq 15
test "$(grep -c ', 0 items: .* border' tmp/reassign.txt)" -eq 4
grep -q '^road, 999,999 items: 1 border' tmp/reassign.txt
