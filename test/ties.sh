#!/bin/sh
# Divides random surveys of 250,000 items, which are full of ties and near ties. Each takes about 2
# seconds, as a map of that size with no ties does.
set -e
stet build bench/survey.stet -o tmp/ties

for seed in 1 2 3 4 5 6 7 8 9 10; do
  # The limit is on processor time, so that other tests that are running don't count.
  (ulimit -t 10 && tmp/ties 500 random $seed) | grep '^20 regions'
done
