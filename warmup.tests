import sim
import tasks
import ./tests/helpers {
  Move, at, count_preloads, hourly, moves, touch, wait_and_touch, wait_for_preload, wait_until,
}

test "the default settings are those in README.md" {
  expect Settings {} == Settings {
    min_gaps: 10,
    max_gaps: 100,
    default_keep_alive: 10m,
    irregular_keep_alive: 20m,
    outlier_percent: 5,
    margin_percent: 10,
    min_margin: 10s,
    forget_after: 24h * 35,
    lifetime: none,
  }
}

// The values come from variables, since the compiler would refuse them as constants.
fn use_once(size: Int, startup: Duration, min_gaps: Int, margin_percent: Int) {
  settings = Settings { min_gaps: Capacity(min_gaps), margin_percent }
  var planner = Planner<Text>.new(100, settings)
  _ = planner.begin_use("a", size, startup, at(0s))
}

test "a negative size or time span, or a setting that's out of range, panics" {
  use_once(0, 0s, 100, 100)
  sim.allow_panics(1)
  (size, startup, min_gaps, margin_percent) = each(
    (-1, 0s, 100, 100),
    (0, -1us, 100, 100),
    (0, 0s, 0, 100),
    (0, 0s, 101, 100),
    (0, 0s, 100, 101),
  )
  expect tasks.isolated(
    () => use_once(size, startup, min_gaps, margin_percent)
  ) fails tasks.StopReport { .. }
}

test "a new key is loaded, and kept for the default time" {
  var planner = Planner<Text>.new(100)
  expect planner.plan("a") == Plan { policy: :default, expire_after: 10m }
  expect touch(edit planner, "a", 0s, 10, 2s).moves == [:load("a")]
  expect planner.next_wake() == at(10m)
  expect planner.advance(at(10m - 1us)) == []
  expect moves(planner.advance(at(10m))) == [:unload("a")]
  expect planner.space_used() == 0
}

test "uses are counted as cold, still loading and warm" {
  var planner = Planner<Text>.new(100)
  for time in [0s, 1s, 2s, 9m] { _ = touch(edit planner, "a", time, 10, 2s) }
  expect planner.counts() == Counts { warm: 2, loading: 1, cold: 1 }
}

test "a load keeps the ready time that it began with, but takes the latest size" {
  var planner = Planner<Text>.new(100)
  for (time, size, startup, start) in [
    (0s, 60, 20s, Start.cold),
    (5s, 30, 1s, Start.loading),
    (20s - 1us, 30, 1s, Start.loading),
    (20s, 30, 5m, Start.warm),
  ] {
    use = wait_and_touch(edit planner, "a", time, size, startup)
    expect use.start == start and use.load.id.number == 0 and planner.space_used() == size
  }
}

test "a resource stays loaded for as long as any of its uses lasts" {
  var planner = Planner<Text>.new(100)
  _ = touch(edit planner, "a", 0s, 10, 2s)
  (long, _) = planner.begin_use("a", 10, 2s, at(1m))
  expect touch(edit planner, "a", 2m, 10, 2s).moves == []
  expect planner.advance(at(100h)) == [] and planner.next_wake() is none
  expect planner.end_use(long, at(100h)) == []
  expect planner.next_wake() == at(100h + 10m)
  expect planner.gap_count("a") == 1
}

test "ending a use twice doesn't end another" {
  var planner = Planner<Text>.new(100)
  (first, _) = planner.begin_use("a", 10, 2s, at(0s))
  _ = planner.begin_use("a", 10, 2s, at(0s))
  _ = planner.end_use(first, at(1s))
  expect planner.end_use(first, at(2s)) fails AlreadyEnded {}
  expect planner.is_in_use("a")
}

test "another planner's use is refused, even if its key and number match" {
  var first = Planner<Text>.new(100)
  var second = if each(false, true) { copy first } else { Planner<Text>.new(100) }
  (own, _) = first.begin_use("db", 10, 2s, at(0s))
  (other, _) = second.begin_use("db", 10, 2s, at(0s))
  expect own.number == other.number
  expect first.end_use(other, at(1s)) fails AlreadyEnded {}
  expect first.advance(at(1h)) == [] and first.is_in_use("db")
  expect first.end_use(own, at(1h)) == [] and second.end_use(other, at(1h)) == []
}

test "none of many planners accepts another's use" {
  var planners = List.filled(100, Planner<Text>.new(100)), uses = List<Use<Text>>()
  for edit planner in planners { uses.push(planner.begin_use("db", 10, 2s, at(0s)).0) }
  for owner, use in uses {
    for other in 0..owner {
      expect planners[other].end_use(use, at(1s)) fails AlreadyEnded {}
    }
  }
}

test "a copy accepts the uses that were open when it was made, and no later ones" {
  var original = Planner<Text>.new(100)
  (first, _) = original.begin_use("a", 60, 20s, at(0s))
  var copied = copy original
  (second, _) = original.begin_use("a", 60, 20s, at(1m))
  expect copied.end_use(second, at(2m)) fails AlreadyEnded {}
  expect copied.end_use(first, at(2m)) == []
  expect not copied.is_in_use("a") and copied.next_wake() == at(12m)
  expect original.is_in_use("a")
  expect original.end_use(first, at(2m)) == [] and original.end_use(second, at(2m)) == []
}

test "a use is warm if its unload was overdue, since nobody has unloaded it" {
  var planner = Planner<Text>.new(100)
  _ = touch(edit planner, "a", 0s, 10, 2s)
  expect touch(edit planner, "a", 1h, 10, 2s).moves == []
  expect planner.counts().warm == 1
}

test "a time that's out of order counts as the latest one" {
  var planner = Planner<Text>.new(100)
  _ = touch(edit planner, "a", 1h, 10, 2s)
  _ = touch(edit planner, "a", 0s, 10, 2s)
  expect planner.next_wake() == at(1h + 10m)
}

test "an hourly key is unloaded, preloaded, and then expires if its use doesn't come" {
  var planner = hourly(size: 10, startup: 2s)
  expect moves(planner.advance(at(10h + 10s))) == [:unload("a")]
  expect planner.advance(at(10h + 50m)) == []
  expect moves(planner.advance(at(10h + 55m))) == [:preload("a")]
  expect planner.advance(at(11h + 5m)) == []
  expect moves(planner.advance(at(11h + 10m))) == [:unload("a")]
  expect planner.advance(at(12h)) == []
}

test "a busy key stays loaded through its short lulls" {
  var planner = Planner<Text>.new(100), time = 0s
  for count in 1..=1000 {
    _ = wait_and_touch(edit planner, "a", time, 1, 60s)
    time += if count % 25 == 0 { 30s } else { 1s }
  }

  expect planner.counts() == Counts { warm: 969, loading: 30, cold: 1 }
}

test "a frequent key is preloaded for almost every use, unless the margin leaves it no pause" {
  (min_margin, expected_preloads) = each((10s, 2869), (30s, 0))
  var planner = Planner<Text>.new(100, Settings { min_margin })
  var preload_count = 0, done_by_uses = List<Move<Text>>()
  for count in 0..2880 {
    preload_count += count_preloads(wait_until(edit planner, 30s * count))
    done_by_uses += touch(edit planner, "a", 30s * count, startup: 1s).moves
  }

  expect done_by_uses == [:load("a")] and preload_count == expected_preloads
  expect planner.counts() == Counts { warm: 2879, cold: 1 }
}

test "an hourly job stays warm although its finishing time varies" {
  var planner = Planner<Text>.new(100)
  for day in 0..90 {
    for hour in 7..=20 + day % 3 {
      start = wait_and_touch(edit planner, "a", 24h * day + 1h * hour).start
      if day >= 6 { expect start == :warm }
    }
  }

  expect planner.counts() == Counts { warm: 1328, cold: 22 }
}

test "hourly bursts begin warm although every second one is late" {
  use_count = each(15, 16)
  var planner = Planner<Text>.new(100)
  for burst in 0..200 {
    began_at = 1h * burst + 20s * (burst % 2)
    starts = List.filled_by(
      use_count,
      count => wait_and_touch(edit planner, "a", began_at + 30s * count).start,
    )
    if burst >= 100 { expect starts[0] == :warm }
  }
}

// Gives "a" ten gaps of two minutes, with the last use at 20m, and unloads it. Its preload window
// is from about 98.4s to 132.6s after that.
fn train_frequent(edit planner: Planner<Text>) {
  for count in 0..=10 { _ = touch(edit planner, "a", 2m * count, 1, 5s) }
  expect wait_until(edit planner, 21m) == [(20m + 10s, "[unload a #0]")]
}

test "a learned plan keeps its pause, and lasts as long as the default one" {
  var planner = Planner<Text>.new(100)
  train_frequent(edit planner)
  expect planner.plan("a").expire_after == 10m
  expect wait_until(edit planner, 1h) == [(20m + 98.4s, "[preload a #1]"), (30m, "[unload a #1]")]
}

test "a preload that finds no room in its window isn't tried after it" {
  var planner = Planner<Text>.new(100)
  train_frequent(edit planner)
  (use, _) = planner.begin_use("b", 100, 0s, at(20m + 60s))
  expect wait_until(edit planner, 20m + 140s) == []
  expect planner.end_use(use, at(20m + 140s)) == []
  _ = planner.forget("b")
  expect planner.next_wake() == at(30m) and wait_until(edit planner, 1h) == []
}

test "a late call doesn't preload between the window's end and the expiry" {
  var planner = Planner<Text>.new(100)
  train_frequent(edit planner)
  idle = each(132s, 133s)
  expect moves(planner.advance(at(20m + idle))) == if idle == 132s { [:preload("a")] } else { [] }
}

test "a preloaded resource is warm once its startup time has passed" {
  var planner = hourly(size: 10, startup: 2s)
  _ = planner.advance(at(10h + 10s))
  _ = planner.advance(at(10h + 55m))
  (delay, start) = each((1s, Start.loading), (2s, Start.warm))
  (use, actions) = planner.begin_use("a", 10, 2s, at(10h + 55m + delay))
  expect use.start == start and actions == []
}

test "a late call skips a pause or a preload that it has missed" {
  var missed_pause = hourly(size: 10, startup: 2s)
  expect missed_pause.advance(at(10h + 55m)) == [] and missed_pause.is_loaded("a")

  var missed_preload = hourly(size: 10, startup: 2s)
  _ = missed_preload.advance(at(10h + 10s))
  expect missed_preload.advance(at(12h)) == [] and not missed_preload.is_loaded("a")
}

test "a preload that's reported lost isn't made again" {
  var planner = hourly()
  load = wait_for_preload(edit planner)
  expect planner.advance(at(10h + 53m)) == []
  planner.report_lost(load)
  expect wait_until(edit planner, 11h) == []
  expect planner.begin_use("a", 60, 20s, at(11h)).0.start == :cold
}

test "after a failed load, the next use is cold and loads again" {
  var planner = Planner<Text>.new(100)
  (failed, _) = planner.begin_use("a", 10, 2s, at(0s))
  planner.report_lost(failed.load)
  expect planner.space_used() == 0
  expect touch(edit planner, "a", 1s, 10, 2s).moves == [:load("a")]
  expect planner.end_use(failed, at(2s)) == []
  expect planner.counts() == Counts { cold: 2 }
}

test "a late report of a loss leaves the replacement loaded" {
  var planner = Planner<Text>.new(100)
  (first, _) = planner.begin_use("a", 60, 1s, at(0s))
  (second, _) = planner.begin_use("a", 60, 1s, at(0s))
  expect first.load == second.load
  planner.report_lost(first.load)
  expect planner.space_used() == 0

  (third, _) = planner.begin_use("a", 60, 1s, at(11s))
  expect third.start == :cold and third.load.id != first.load.id
  expect planner.end_use(third, at(11s)) == []
  planner.report_lost(second.load)
  expect planner.space_used() == 60
  (fourth, actions) = planner.begin_use("a", 60, 1s, at(20s))
  expect fourth.start == :warm and actions == []
}

test "a load from before its key was forgotten isn't taken for a later one" {
  var planner = Planner<Text>.new(100)
  (first, _) = planner.begin_use("a", 60, 1s, at(0s))
  _ = planner.end_use(first, at(0s))
  expect planner.forget("a") == [:unload(first.load)]
  (second, actions) = planner.begin_use("a", 60, 1s, at(1s))
  expect actions == [:load(second.load)] and planner.end_use(second, at(1s)) == []
  for (load, space) in [(first.load, 60), (second.load, 0), (second.load, 0)] {
    planner.report_lost(load)
    expect planner.space_used() == space
  }
}

test "another planner's load is ignored, even if its key and number match" {
  var first = Planner<Text>.new(100)
  var second = if each(false, true) { copy first } else { Planner<Text>.new(100) }
  (own, _) = first.begin_use("db", 10, 2s, at(0s))
  (other, _) = second.begin_use("db", 10, 2s, at(0s))
  expect own.load.id.number == other.load.id.number
  first.report_lost(other.load)
  expect first.is_loaded("db")
}

test "losing one resource leaves the others as they were" {
  var planner = Planner<Text>.new(100)
  _ = planner.begin_use("busy", 1, 2s, at(0s))
  _ = touch(edit planner, "idle", 0s, 20, 2s)
  (use, _) = planner.begin_use("lost", 40, 2s, at(0s))
  _ = planner.end_use(use, at(0s))
  for key in ["idle", "lost", "lost", "unknown"] {
    planner.report_lost(Load<Text> { key, id: use.load.id })
  }

  expect planner.space_used() == 21 and planner.is_loaded("busy")
  expect touch(edit planner, "new", 1s, 80, 2s).moves == [:unload("idle"), :load("new")]
}

test "a lost resource isn't unloaded, but is still preloaded for its next use" {
  var planner = hourly(size: 10, startup: 2s)
  (use, _) = planner.begin_use("a", 10, 2s, at(11h))
  _ = planner.end_use(use, at(11h))
  planner.report_lost(use.load)
  expect planner.advance(at(11h + 1m)) == []
  expect moves(planner.advance(at(11h + 55m))) == [:preload("a")]
}

test "a forgotten key is unloaded, and starts again from the default policy" {
  var planner = hourly(size: 10, startup: 2s)
  expect moves(planner.forget("a")) == [:unload("a")]
  expect planner.forget("a") == [] and planner.next_wake() is none
  expect planner.gap_count("a") == 0 and planner.plan("a").policy == :default
}

test "a key can't be forgotten while it's in use" {
  var planner = Planner<Text>.new(100)
  _ = planner.begin_use("a", 10, 2s, at(0s))
  expect planner.forget("a") fails InUse {}
  expect planner.is_loaded("a")
}

test "a key that stays idle is forgotten, and leaves nothing behind" {
  var planner = hourly(size: 10, startup: 2s)
  _ = planner.advance(at(20h))
  expect planner.next_wake() == at(10h + 24h * 35) and planner.gap_count("a") == 10
  expect planner.advance(at(10h + 24h * 35)) == []
  expect planner.histories.is_empty() and not planner.ranking.has("a")
  expect planner.next_wake() is none
}
