#!/bin/sh
# A window of 50,000 preloads that can't fit takes seconds, although 50,000 resources are idle.
set -eu

work=$(mktemp -d)
trap 'rm -rf "$work"' EXIT
stet build bench/window.stet -o "$work/window"

# The arguments are the budget, and the size of an open use.
check() {
  timeout 60 "$work/window" 50000 50000 "$1" "$2" > "$work/printed.txt"
  cat "$work/printed.txt"
  read -r ms rest < "$work/printed.txt"
  test "$ms" -lt 10000
  test "$rest" = "ms for 10 wakes and 0 preloads"
}

check 50000 0
check 150000 100000
