#!/bin/sh
# A window of 50,000 preloads that can't fit takes seconds, although 50,000 resources are idle.
set -eu

work=$(mktemp -d)
trap 'rm -rf "$work"' EXIT
stet build bench/window.stet -o "$work/window"

# The arguments are the budget, and the size of an open use.
check() {
  timeout 60 "$work/window" 50000 50000 "$1" "$2" > "$work/printed.txt"
  cat "$work/printed.txt"
  awk '$1 < 10000 && $4 == 10 && $7 == 0 { is_right = 1 } END { exit !is_right }' "$work/printed.txt"
}

check 50000 0
check 150000 100000
