#!/bin/sh
# Counts the instructions that a benchmark takes with the package as it is and as it was at a
# commit, and fails if they have risen by more than 1%. Times vary too much to show that.
#
# Run it from the package's top, as in `bench/compare.sh HEAD bench/main.stet 1000 100`.
set -eu

commit=$1
benchmark=$2
shift 2

work=$(mktemp -d)
trap 'rm -rf "$work"' EXIT

# The arguments are a package's folder, and the program to write.
build() {
  (cd "$1" && stet build "$benchmark" -o "$2") > "$work/log.txt" 2>&1 && return
  cat "$work/log.txt"
  exit 1
}

# Both are built from today's benchmark, so that they're given the same calls.
mkdir "$work/package"
git archive "$commit" | tar -x -C "$work/package"
cp "$benchmark" "$work/package/$benchmark"
build "$work/package" "$work/before"
build . "$work/after"

# The arguments are a program and its own arguments. Maps hash their keys differently in each run,
# and an unlucky one can take 5% more, so this gives the least of three.
count_instructions() {
  runs=
  for run in 1 2 3; do
    valgrind --tool=cachegrind --cache-sim=no --log-file=/dev/null \
      --cachegrind-out-file="$work/counts.$run" "$@" > /dev/null &
    runs="$runs $!"
  done

  for run in $runs; do wait "$run" || exit 1; done
  awk '$1 == "summary:" { print $2 }' "$work"/counts.* | sort -n | head -n 1
}

before=$(count_instructions "$work/before" "$@")
after=$(count_instructions "$work/after" "$@")
echo "$benchmark $*: $((after / 1000000)) million, and $((before / 1000000)) million at $commit"
test "$after" -le $((before + before / 100))
