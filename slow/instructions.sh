#!/bin/sh
# Long runs of uses at random times, saves and mixed uses take no more instructions than they did at
# the baseline. Run it from the package's top. It takes a few minutes.
set -eu

baseline=7bccd79
status=0
check() { bench/compare.sh "$baseline" "$@" || status=1; }

check bench/random_uses.stet 1 500000 1200000 100
check bench/random_uses.stet 1000 500000 1200 100
check bench/random_uses.stet 10 300000 120000 10000
check bench/saves.stet 50000
check bench/main.stet 1000 100
exit $status
