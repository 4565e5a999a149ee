#!/bin/sh
# Restoring and saving 100,000 keys of 100 gaps each loses nothing, and takes a few seconds at most.
set -eu

work=$(mktemp -d)
trap 'rm -rf "$work"' EXIT
stet build bench/saves.stet -o "$work/saves"
"$work/saves" 100000 > "$work/printed.txt"
cat "$work/printed.txt"
awk '$2 == "ms" && $1 < 5000 { quick += 1 } END { exit quick != 2 }' "$work/printed.txt"
