// Lifetimes of loads, as a program that imports the package sees them.

import sim
import tasks
import warmup { Counts, Planner, Settings, Span, Use }

fn at(time: Duration) -> MonotonicTime { MonotonicTime.distant_past() + time }

fn in_tenths(time: Duration) -> Duration { (time + 50ms).round_down(100ms) }

fn with_lifetime(lifetime: Duration) -> Planner<Text> {
  Planner<Text>.new(100, Settings { lifetime })
}

// Calls advance at each wake up to a time, and returns when each call acted, and what it did.
fn wait_until(edit planner: Planner<Text>, time: Duration) -> List<(Duration, Text)> {
  var done = List<(Duration, Text)>()
  while planner.next_wake() is some(wake) and wake <= at(time) {
    actions = planner.advance(wake)
    if not actions.is_empty() { done.push((in_tenths(wake - at(0s)), "{actions}")) }
  }

  done
}

// Waits until a time, and makes a use that ends at once.
fn touch(
  edit planner: Planner<Text>,
  key: Text,
  time: Duration,
  size: Size = 60,
  startup: Span = 20s,
) -> Use<Text> {
  _ = wait_until(edit planner, time)
  (use, _) = planner.begin_use(key, size, startup, at(time))
  _ = planner.end_use(use, at(time))
  use
}

// Uses "a" every four minutes up to 28m, and returns the last of those uses.
fn use_often(edit planner: Planner<Text>) -> Use<Text> {
  for count in 0..7 { _ = touch(edit planner, "a", 4m * count) }
  touch(edit planner, "a", 28m)
}

test "a lifetime that isn't longer than zero panics" {
  _ = with_lifetime(1us)
  sim.allow_panics(1)
  lifetime = each(0s, -1us)
  expect tasks.isolated(() => { _ = with_lifetime(lifetime) }) fails tasks.StopReport { .. }
}

test "a popular key is unloaded when its lifetime is over, and its next use is cold" {
  var planner = with_lifetime(30m)
  _ = use_often(edit planner)
  expect planner.next_wake() == at(30m)
  expect wait_until(edit planner, 32m) == [(30m, "[unload a #0]")]
  use = touch(edit planner, "a", 32m)
  expect use.start == :cold and use.load.id.number == 1 and planner.gap_count("a") == 8
}

test "with no lifetime, or the longest, a popular key keeps its load" {
  var planner = each(Planner<Text>.new(100), with_lifetime(1us * Int.max_value()))
  _ = use_often(edit planner)
  expect planner.next_wake() == at(38m) and touch(edit planner, "a", 32m).start == :warm
}

test "a use that finds an idle load's lifetime over unloads it, and loads afresh" {
  var planner = with_lifetime(30m)
  earlier = use_often(edit planner)
  (use, actions) = planner.begin_use("a", 60, 20s, at(30m))
  expect use.start == :cold and "{actions}" == "[unload a #0, load a #1]"
  expect planner.counts() == Counts { warm: 7, cold: 2 }
  planner.report_lost(earlier.load)
  expect planner.space_used() == 60
}

test "a use just before the lifetime is over is warm" {
  var planner = with_lifetime(30m)
  _ = use_often(edit planner)
  expect touch(edit planner, "a", 30m - 1us).start == :warm
}

test "an earlier load's lifetime doesn't end a later load" {
  var planner = with_lifetime(30m)
  _ = touch(edit planner, "a", 0s)
  expect wait_until(edit planner, 25m) == [(10m, "[unload a #0]")]
  expect planner.next_wake() == at(24h * 35)
  _ = touch(edit planner, "a", 25m)
  expect planner.next_wake() == at(35m) and planner.advance(at(30m)) == []
  expect wait_until(edit planner, 2h) == [(35m, "[unload a #1]")]
}

test "the space of a load whose lifetime is over is freed before any room is made" {
  has_lifetime = each(true, false)
  var planner = if has_lifetime { with_lifetime(5m) } else { Planner<Text>.new(100) }
  _ = touch(edit planner, "a", 0s, 40)
  _ = touch(edit planner, "b", 3m, 40, 2s)
  (_, actions) = planner.begin_use("c", 40, 5s, at(6m))
  expect "{actions}"
    == if has_lifetime { "[unload a #0, load c #2]" } else { "[unload b #1, load c #2]" }
  expect planner.space_used() == 80
}

test "a lifetime runs from the load, whatever size and startup time are reported" {
  var planner = with_lifetime(5m)
  _ = touch(edit planner, "a", 0s, each(0, 60), each(0s, 1h))
  _ = touch(edit planner, "a", 1m, each(0, 60), each(0s, 1h))
  expect wait_until(edit planner, 2h) == [(5m, "[unload a #0]")]
}

test "a resource in use outlasts its lifetime, and is unloaded as its last use ends" {
  var planner = with_lifetime(5m)
  _ = touch(edit planner, "a", 0s)
  (first, _) = planner.begin_use("a", 60, 20s, at(1m))
  expect planner.next_wake() is none and planner.advance(at(6m)) == []
  (second, actions) = planner.begin_use("a", 60, 20s, at(7m))
  expect second.start == :warm and second.load == first.load and actions == []
  expect planner.end_use(first, at(8m)) == []
  expect planner.end_use(second, at(9m)) == [:unload(first.load)]
  expect touch(edit planner, "a", 9m).start == :cold
}

test "a lost load has no wake for its lifetime, and its replacement gets a whole one" {
  var planner = with_lifetime(5m)
  lost = touch(edit planner, "a", 0s)
  planner.report_lost(lost.load)
  expect planner.next_wake() == at(10m)
  _ = touch(edit planner, "a", 2m)
  planner.report_lost(lost.load)
  expect wait_until(edit planner, 1h) == [(7m, "[unload a #1]")]
}
