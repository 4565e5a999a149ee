#!/bin/sh
# A package can print its own types where its importers can't, so this takes a separate program.
set -eu

package=$PWD
work=$(mktemp -d)
trap 'rm -rf "$work"' EXIT
cd "$work"
stet new program tool empty
cd program
stet add "$package" local/warmup
echo "  may use Random" >> package.stet

cat > src/main.stet <<'END'
import local/warmup { Planner, Settings }

// A key doesn't have to be printable, so long as its actions aren't printed.
type Hidden { number: Int }

fn main() {
  now = Clock.monotonic()
  var planner = Planner<Text>.new(100)
  for key in ["db", "db", "two\nlines"] {
    (use, actions) = planner.begin_use(key, 1, 1s, now)
    Console.line("did {actions[0]}, {planner.end_use(use, now)} and {planner.forget(key)}")
  }

  var hourly = Planner<Int>.new(1, Settings { min_gaps: 4 })
  for hour in 0..=4 {
    (use, _) = hourly.begin_use(7, 1, 1s, now + 1h * hour)
    _ = hourly.end_use(use, now + 1h * hour)
  }

  (use, actions) = hourly.begin_use(8, 1, 1s, now + 290m)
  _ = hourly.end_use(use, now + 290m)
  Console.print("{actions} {hourly.advance(now + 295m)}")

  var hidden = Planner<Hidden>.new(100)
  _ = hidden.begin_use(Hidden { number: 1 }, 1, 1s, now)
}
END

stet run src/main.stet > printed.txt
diff - printed.txt <<'END'
did load db #0, [] and [unload db #0]
did load db #1, [] and [unload db #1]
did load "two\x0alines" #2, [] and [unload "two\x0alines" #2]
[unload 7 #0, load 8 #1] [unload 8 #1, preload 7 #2]
END
