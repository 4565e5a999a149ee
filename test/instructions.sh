#!/bin/sh
# No kind of work takes more instructions than it did at the baseline. If a change is worth what it
# costs, move the baseline to that commit, here and in slow/instructions.sh.
set -eu

baseline=7bccd79
status=0
check() { bench/compare.sh "$baseline" "$@" || status=1; }

skip() {
  echo "$1" > "$SKIP_FILE"
  exit 0
}

command -v valgrind > /dev/null || skip "it needs valgrind"
git cat-file -e "$baseline" || skip "it needs the history as far back as $baseline"

# Uses at random times, of one key and of many, and with long records of gaps.
check bench/random_uses.stet 1 20000 1200000 100
check bench/random_uses.stet 100 20000 12000 100
check bench/random_uses.stet 2 20000 600000 10000

# Regular keys and their wakes, with room for all and with too little.
check bench/main.stet 300 100
check bench/main.stet 300 20

# Preloads that can't fit, and ones that look for room among many idle resources.
check bench/window.stet 500 500 500 0
check bench/window.stet 100 500 100000 0

check bench/saves.stet 5000
exit $status
