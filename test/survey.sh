#!/bin/sh
# Divides a million cells with 20 rare yes/no features among a team, within 30 seconds each time.
set -e
stet build bench/survey.stet -o tmp/survey

for limits in count max; do
  # The limit is on processor time, so that other tests that are running don't count.
  (ulimit -t 30 && tmp/survey 1000 $limits) | grep '^20 regions, 0 overweight'
done
