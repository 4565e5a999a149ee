#!/bin/sh
# Runs README.md's examples as it says to, and then restores another program's save in a later run.
set -eu

package=$PWD
work=$(mktemp -d)
trap 'rm -rf "$work"' EXIT
cd "$work"

# Prints README.md's block of code that has this label.
block() {
  sed -n '/^```'"$1"'$/,/^```$/p' "$package/README.md" | sed '1d;$d'
}

block sh | sed 's/DIR/"$package"/' > setup.sh
. ./setup.sh
block stet > src/main.stet
block text > expected.txt
stet run > printed.txt
tail -n 4 printed.txt | diff expected.txt -

block "text file=package.stet" > grant.txt
sed '/^limits src\/main.stet$/r grant.txt' package.stet > granted.txt
mv granted.txt package.stet
block "stet file=restart.stet" > src/main.stet
stet build src/main.stet --dev -o example
{
  ./example
  ./example
  ./example
  LC_ALL=C sed 's/report/resort/' warmup.save > changed.save
  mv changed.save warmup.save
  ./example
  : > warmup.save
  ./example
} > printed.txt 2> logged.txt
printf 'gaps: %s\n' 0 1 2 0 0 | diff - printed.txt
diff - logged.txt <<'END'
starting afresh: there's no save
starting afresh: the save is damaged
starting afresh: the file is damaged
END

cat > src/main.stet <<'END'
import bytes { Bytes }
import io
import local/warmup { BadSave, Planner }

type Job { tenant: Int, name: Text }

Job is Bytes

fn main() {
  job = Job { tenant: 7, name: "report" }
  now = Clock.monotonic()
  if Env.args().is_empty() {
    var earlier = Planner<Job>.new(100)
    for hour in 0..=10 {
      (use, _) = earlier.begin_use(job, 60, 20s, now + 1h * hour)
      _ = earlier.end_use(use, now + 1h * hour)
    }

    io.save("warmup.save", earlier.save(now + 10h + 20m))
    return
  }

  save = io.read("warmup.save")
  var planner = Planner<Job>.restore(save, 10m, now, 100)
  wake = planner.next_wake() else panic("nothing is planned")
  Console.print("{planner.advance(wake).size} preload after {(wake - now).seconds()}s")
  (use, _) = planner.begin_use(job, 60, 20s, now + 30m)
  Console.print("{use.start}, with {planner.gap_count(job)} gaps")
  _ = Planner<Text>.restore(save, 10m, now, 100) catch e { Console.print("{e}") }
  Console.print("{BadSave.unknown_version(2)}")
}
END

stet build src/main.stet --dev -o hourly
./hourly
mv warmup.save first.save
./hourly
cmp warmup.save first.save
./hourly restore > printed.txt
diff - printed.txt <<'END'
1 preload after 1324s
warm, with 11 gaps
the save has keys of another type, a key twice, or an impossible value
the save has format version 2, which this release can't read
END
