// Lifetimes of loads, as a program that imports the package sees them.

import sim
import tasks
import warmup { Counts, Lifetime, Load, Planner, Settings, Use }
import ./helpers { at, count_preloads, hourly, times_of, wait_and_touch, wait_until }

fn with_lifetime(lifetime: Duration) -> Planner<Text> {
  Planner<Text>.new(100, Settings { lifetime })
}

// Uses "a" every four minutes up to 28m, and returns the load that the last of those uses named.
fn use_often(edit planner: Planner<Text>) -> Load<Text> {
  for count in 0..7 { _ = wait_and_touch(edit planner, "a", 4m * count) }
  wait_and_touch(edit planner, "a", 28m).load
}

test "a lifetime that isn't longer than zero panics" {
  _ = with_lifetime(1us)
  sim.allow_panics(1)
  lifetime = each(0s, -1us)
  expect tasks.isolated(() => { _ = with_lifetime(lifetime) }) fails tasks.StopReport { .. }
}

test "a popular key is unloaded when its lifetime is over, and its next use is cold" {
  var planner = with_lifetime(30m)
  _ = use_often(edit planner)
  expect planner.next_wake() == at(30m)
  expect wait_until(edit planner, 32m) == [(30m, "[unload a #0]")]
  use = wait_and_touch(edit planner, "a", 32m)
  expect use.start == :cold and use.load.id.number == 1 and planner.gap_count("a") == 8
}

test "with no lifetime, or the longest, a popular key keeps its load" {
  var planner = each(Planner<Text>.new(100), with_lifetime(1us * Int.max_value()))
  _ = use_often(edit planner)
  expect planner.next_wake() == at(38m) and wait_and_touch(edit planner, "a", 32m).start == :warm
}

test "a use that finds an idle load's lifetime over unloads it, and loads afresh" {
  var planner = with_lifetime(30m)
  earlier = use_often(edit planner)
  (use, actions) = planner.begin_use("a", 60, 20s, at(30m))
  expect use.start == :cold and "{actions}" == "[unload a #0, load a #1]"
  expect planner.counts() == Counts { warm: 7, cold: 2 }
  planner.report_lost(earlier)
  expect planner.space_used() == 60
}

test "a use just before the lifetime is over is warm" {
  var planner = with_lifetime(30m)
  _ = use_often(edit planner)
  expect wait_and_touch(edit planner, "a", 30m - 1us).start == :warm
}

test "an earlier load's lifetime doesn't end a later load" {
  var planner = with_lifetime(30m)
  _ = wait_and_touch(edit planner, "a", 0s)
  expect wait_until(edit planner, 25m) == [(10m, "[unload a #0]")]
  expect planner.next_wake() == at(24h * 35)
  _ = wait_and_touch(edit planner, "a", 25m)
  expect planner.next_wake() == at(35m) and planner.advance(at(30m)) == []
  expect wait_until(edit planner, 2h) == [(35m, "[unload a #1]")]
}

test "the space of a load whose lifetime is over is freed before any room is made" {
  has_lifetime = each(true, false)
  var planner = if has_lifetime { with_lifetime(5m) } else { Planner<Text>.new(100) }
  _ = wait_and_touch(edit planner, "a", 0s, 40)
  _ = wait_and_touch(edit planner, "b", 3m, 40, 2s)
  (_, actions) = planner.begin_use("c", 40, 5s, at(6m))
  expect "{actions}"
    == if has_lifetime { "[unload a #0, load c #2]" } else { "[unload b #1, load c #2]" }
  expect planner.space_used() == 80
}

test "a lifetime runs from the load, whatever size and startup time are reported" {
  var planner = with_lifetime(5m)
  _ = wait_and_touch(edit planner, "a", 0s, each(0, 60), each(0s, 1h))
  _ = wait_and_touch(edit planner, "a", 1m, each(0, 60), each(0s, 1h))
  expect wait_until(edit planner, 2h) == [(5m, "[unload a #0]")]
}

test "a resource in use outlasts its lifetime, and is unloaded as its last use ends" {
  var planner = with_lifetime(5m)
  _ = wait_and_touch(edit planner, "a", 0s)
  (first, _) = planner.begin_use("a", 60, 20s, at(1m))
  expect planner.next_wake() is none and planner.advance(at(6m)) == []
  (second, actions) = planner.begin_use("a", 60, 20s, at(7m))
  expect second.start == :warm and second.load == first.load and actions == []
  expect planner.end_use(first, at(8m)) == []
  expect planner.end_use(second, at(9m)) == [:unload(first.load)]
  expect wait_and_touch(edit planner, "a", 9m).start == :cold
}

test "a lost load has no wake for its lifetime, and its replacement gets a whole one" {
  var planner = with_lifetime(5m)
  lost = wait_and_touch(edit planner, "a", 0s)
  planner.report_lost(lost.load)
  expect planner.next_wake() == at(10m)
  _ = wait_and_touch(edit planner, "a", 2m)
  planner.report_lost(lost.load)
  expect wait_until(edit planner, 1h) == [(7m, "[unload a #1]")]
}

// Begins a use of "a" that stays open, and reports its load #0 lost.
fn hang(edit planner: Planner<Text>) -> Use<Text> {
  (use, _) = planner.begin_use("a", 60, 20s, at(0s))
  planner.report_lost(use.load)
  use
}

test "a use of a lost load doesn't keep the replacement past its lifetime" {
  var planner = with_lifetime(30m)
  _ = hang(edit planner)
  _ = wait_and_touch(edit planner, "a", 1m)
  expect planner.next_wake() == at(31m)
  expect wait_until(edit planner, 5h) == [(31m, "[unload a #1]")]
  expect planner.space_used() == 0 and planner.is_in_use("a") and planner.next_wake() is none
  expect planner.forget("a") fails warmup.InUse {}
  use = wait_and_touch(edit planner, "a", 5h)
  expect use.start == :cold and use.load.id.number == 2 and planner.gap_count("a") == 0
}

test "with no lifetime, a use of a lost load keeps the replacement" {
  var planner = Planner<Text>.new(100)
  _ = hang(edit planner)
  _ = wait_and_touch(edit planner, "a", 1m)
  expect planner.next_wake() is none
  use = wait_and_touch(edit planner, "a", 5h)
  expect use.start == :warm and use.load.id.number == 1
}

test "a use that finds a replacement's lifetime over unloads it, and loads afresh" {
  var planner = with_lifetime(30m)
  _ = hang(edit planner)
  _ = wait_and_touch(edit planner, "a", 1m)
  (use, actions) = planner.begin_use("a", 60, 20s, at(5h))
  expect use.start == :cold and "{actions}" == "[unload a #1, load a #2]"
}

test "a replacement outlasts its lifetime only until its own last use ends" {
  var planner = with_lifetime(30m)
  _ = hang(edit planner)
  (use, _) = planner.begin_use("a", 60, 20s, at(1m))
  expect planner.next_wake() is none
  expect "{planner.end_use(use, at(40m))}" == "[unload a #1]"
}

test "a use of a lost load still keeps the replacement from its plan, and when space is short" {
  var planner = with_lifetime(30m)
  hung = hang(edit planner)
  _ = wait_and_touch(edit planner, "a", 1m)
  (_, actions) = planner.begin_use("b", 60, 20s, at(20m))
  expect "{actions}" == "[load b #2]" and planner.space_used() == 120
  expect "{planner.end_use(hung, at(21m))}" == "[unload a #1]"
}

test "a preload whose lifetime is over in its window is replaced in the same call" {
  var planner = hourly(settings: Settings { lifetime: 5m })
  expect times_of(planner.plan("a")) == [10s, 3124.7s, 4035.7s]
  expect wait_until(edit planner, 11h) == [
    (10h + 10s, "[unload a #10]"),
    (10h + 3124.7s, "[preload a #11]"),
    (10h + 3424.7s, "[unload a #11, preload a #12]"),
  ]
  use = wait_and_touch(edit planner, "a", 11h)
  expect use.start == :warm and use.load.id.number == 12
}

test "a short lifetime reloads a key all through its preload window" {
  var planner = with_lifetime(5m)
  for day in 0..=10 { _ = wait_and_touch(edit planner, "a", 24h * day) }
  expect count_preloads(wait_until(edit planner, 24h * 12)) == 71
  expect planner.space_used() == 0
}

test "a key whose startup time is at least the lifetime isn't preloaded" {
  var planner = hourly(settings: Settings { lifetime: each(20s, 15s) })
  expect times_of(planner.plan("a")) == [10s, 3124.7s, 4035.7s]
  expect wait_until(edit planner, 11h) == [(10h + 10s, "[unload a #10]")]
  expect wait_and_touch(edit planner, "a", 11h).start == :cold
}

test "a key whose startup time is just under the lifetime is preloaded" {
  var planner = hourly(settings: Settings { lifetime: 20s + 1us })
  expect wait_until(edit planner, 11h)[1] == (10h + 3124.7s, "[preload a #11]")
}

test "a restore can be given a lifetime" {
  save = hourly().save(at(10h + 20m))
  var planner = Planner<Text>.restore(save, 35m, at(0s), 100, Settings { lifetime: 10m })
  expect wait_until(edit planner, 100h)
    == [(0s, "[preload a #0]"), (600s, "[unload a #0, preload a #1]"), (735.7s, "[unload a #1]")]

  var too_short = Planner<Text>.restore(save, 35m, at(0s), 100, Settings { lifetime: 20s })
  expect too_short.next_wake() != at(0s) and wait_until(edit too_short, 100h) == []
}

test "a save doesn't have the lifetime" {
  expect hourly(settings: Settings { lifetime: 5m }).save(at(11h)) == hourly().save(at(11h))
}

test "a preload that's still ahead when a lifetime is over comes as usual" {
  var planner = hourly(settings: Settings { lifetime: 30s, min_margin: 1m })
  expect wait_until(edit planner, 10h + 3130s)
    == [(10h + 30s, "[unload a #10]"), (10h + 3124.7s, "[preload a #11]")]
}

test "a preload whose lifetime is over after its window isn't replaced" {
  var planner = hourly(settings: Settings { lifetime: 20m, default_keep_alive: 2h })
  _ = wait_until(edit planner, 11h)
  expect wait_until(edit planner, 100h) == [(10h + 4324.7s, "[unload a #11]")]
}

test "a late call replaces a preload once, and only while its window lasts" {
  var planner = hourly(settings: Settings { lifetime: 1m, default_keep_alive: each(10m, 2h) })
  _ = wait_until(edit planner, 10h + 3130s)
  (idle, done) = each((4035s, "[unload a #11, preload a #12]"), (4036s, "[unload a #11]"))
  expect "{planner.advance(at(10h + idle))}" == done
}

test "a use that finds a preload's lifetime over gets a load, and no preload" {
  var planner = hourly(settings: Settings { lifetime: 5m })
  _ = wait_until(edit planner, 10h + 3130s)
  (use, actions) = planner.begin_use("a", 60, 20s, at(11h))
  expect use.start == :cold and "{actions}" == "[unload a #11, load a #12]"
}

test "a new preload that finds no room is tried again" {
  var planner = hourly(settings: Settings { lifetime: 5m })
  _ = wait_until(edit planner, 10h + 3130s)
  (use, actions) = planner.begin_use("b", 60, 1s, at(10h + 3430s))
  expect "{actions}" == "[unload a #11, load b #12]"
  expect planner.end_use(use, at(10h + 3440s)) == []
  expect wait_until(edit planner, 11h) == [(10h + 3543.9s, "[unload b #12, preload a #13]")]
}

test "a lost preload isn't replaced when its lifetime would have been over" {
  var planner = hourly(settings: Settings { lifetime: 5m })
  _ = wait_until(edit planner, 10h + 1m)
  [:preload(load)] = planner.advance(at(10h + 3125s)) else panic("no preload")
  planner.report_lost(load)
  expect planner.advance(at(10h + 3425s)) == [] and wait_until(edit planner, 100h) == []
}

test "a key with a use of a lost load isn't preloaded when its replacement's lifetime is over" {
  var planner = hourly(settings: Settings { lifetime: 55m })
  (hung, _) = planner.begin_use("a", 60, 20s, at(10h))
  planner.report_lost(hung.load)
  _ = wait_and_touch(edit planner, "a", 10h)
  expect wait_until(edit planner, 100h) == [(10h + 55m, "[unload a #11]")]
}

test "a late use of a key that's overdue to be forgotten still records its gap" {
  var planner = hourly(settings: each(Settings {}, Settings { lifetime: 5m }))
  _ = planner.begin_use("a", 60, 20s, at(24h * 40))
  expect planner.gap_count("a") == 11
}

data Visit { is_first_key: Bool, gap_seconds: u16, use_seconds: u8, repeats: u8, is_late: Bool }

fn make_visit(edit planner: Planner<Text>, visit: Visit, time: Duration) {
  if not visit.is_late { _ = wait_until(edit planner, time) }
  (use, _) = planner.begin_use(if visit.is_first_key { "a" } else { "b" }, 60, 20s, at(time))
  _ = planner.end_use(use, at(time + 1s * visit.use_seconds))
}

test "a lifetime never changes a key's gaps or its plan" (
  visits: List<Visit>,
  drawn: Settings,
  lifetime: Lifetime,
) {
  settings = each(drawn, Settings { min_gaps: 4, max_gaps: 8, forget_after: 10h })
  var unlimited = Planner<Text>.new(100, Settings { ..settings, lifetime: none })
  var limited = Planner<Text>.new(100, Settings { ..settings, lifetime: each(lifetime, 2m) })
  var time = 0s
  for visit in visits.flat_map(visit => List.filled(1 + visit.repeats % 6, visit)) {
    time += 1s * visit.gap_seconds
    make_visit(edit unlimited, visit, time)
    make_visit(edit limited, visit, time)
    time += 1s * visit.use_seconds
    expect limited.plan("a") == unlimited.plan("a") and limited.plan("b") == unlimited.plan("b")
    expect limited.save(at(time)) == unlimited.save(at(time))
  }
}
