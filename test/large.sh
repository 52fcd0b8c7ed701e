#!/bin/sh
# Groups maps of 160,000 items in every shape that the benchmark has. That takes about 10 seconds,
# and a step that became quadratic would take far longer than the limit.
set -e
stet build bench/main.stet -o tmp/bench
timeout 180 tmp/bench 400 > tmp/large.txt
cat tmp/large.txt
test "$(grep -c ' region' tmp/large.txt)" -eq 17
