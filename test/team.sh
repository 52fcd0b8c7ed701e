#!/bin/sh
# Divides large maps among a team of 20. Every shape is tried at 40,000 items, and two grids at a
# million, where the limit is 30 seconds.
set -e
stet build bench/team.stet -o tmp/team
timeout 180 tmp/team 200 > tmp/team.txt
cat tmp/team.txt
test "$(grep -c ' region' tmp/team.txt)" -eq 40
test "$(grep -Ec '(grid|chain), count.* 20 regions, 0 overweight' tmp/team.txt)" -eq 24
test "$(grep -Ec '(grid|chain), min, max.* 0 overweight' tmp/team.txt)" -eq 6

for map in flat noisy; do
  # The limit is on processor time, so that other tests that are running don't count.
  (ulimit -t 30 && tmp/team 1000 "$map grid, count, max") | grep ' 20 regions, 0 overweight'
done
