#!/bin/sh
# Divides a million cells with 20 rare yes/no features among a team, within 30 seconds each time.
set -e
stet build bench/survey.stet -o tmp/survey

for limits in count max; do
  # The limit is on processor time, so that other tests that are running don't count.
  (ulimit -t 30 && tmp/survey 1000 $limits) | grep '^20 regions, 0 overweight'
done

# A mistyped mode or seed is refused, so that it can't time the wrong thing.
for mode in mxa 1 random 'random x' 'count 1'; do
  code=0
  tmp/survey 20 $mode || code=$?
  test $code -eq 2
done
