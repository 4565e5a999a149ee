import sim
import tasks
import ./tests/helpers { Move, at, hourly, moves, touch, wait_and_touch, wait_until }

test "the default settings are those in README.md" {
  expect Settings {} == Settings {
    min_gaps: 10,
    max_gaps: 100,
    default_keep_alive: 10m,
    irregular_keep_alive: 20m,
    outlier_percent: 5,
    margin_percent: 10,
    min_margin: 10s,
    forget_after: 24h * 35,
    lifetime: none,
  }
}

// The values come from variables, since the compiler would refuse them as constants.
fn use_once(size: Int, startup: Duration, min_gaps: Int, margin_percent: Int) {
  settings = Settings { min_gaps: Capacity(min_gaps), margin_percent }
  var planner = Planner<Text>.new(100, settings)
  _ = planner.begin_use("a", size, startup, at(0s))
}

test "a negative size or time span, or a setting that's out of range, panics" {
  use_once(0, 0s, 100, 100)
  sim.allow_panics(1)
  (size, startup, min_gaps, margin_percent) = each(
    (-1, 0s, 100, 100),
    (0, -1us, 100, 100),
    (0, 0s, 0, 100),
    (0, 0s, 101, 100),
    (0, 0s, 100, 101),
  )
  expect tasks.isolated(
    () => use_once(size, startup, min_gaps, margin_percent)
  ) fails tasks.StopReport { .. }
}

test "a new key is loaded, and kept for the default time" {
  var planner = Planner<Text>.new(100)
  expect planner.plan("a") == Plan { policy: :default, expire_after: 10m }
  expect touch(edit planner, "a", 0s, 10, 2s).moves == [:load("a")]
  expect planner.next_wake() == at(10m)
  expect planner.advance(at(10m - 1us)) == []
  expect moves(planner.advance(at(10m))) == [:unload("a")]
  expect planner.space_used() == 0
}

test "uses are counted as cold, still loading and warm" {
  var planner = Planner<Text>.new(100)
  for time in [0s, 1s, 2s, 9m] { _ = touch(edit planner, "a", time, 10, 2s) }
  expect planner.counts() == Counts { warm: 2, loading: 1, cold: 1 }
}

test "a resource stays loaded for as long as any of its uses lasts" {
  var planner = Planner<Text>.new(100)
  _ = touch(edit planner, "a", 0s, 10, 2s)
  (long, _) = planner.begin_use("a", 10, 2s, at(1m))
  expect touch(edit planner, "a", 2m, 10, 2s).moves == []
  expect planner.advance(at(100h)) == [] and planner.next_wake() is none
  expect planner.end_use(long, at(100h)) == []
  expect planner.next_wake() == at(100h + 10m)
  expect planner.gap_count("a") == 1
}

test "ending a use twice doesn't end another" {
  var planner = Planner<Text>.new(100)
  (first, _) = planner.begin_use("a", 10, 2s, at(0s))
  _ = planner.begin_use("a", 10, 2s, at(0s))
  _ = planner.end_use(first, at(1s))
  expect planner.end_use(first, at(2s)) fails AlreadyEnded {}
  expect planner.is_in_use("a")
}

test "another planner's use is refused, even if its key and number match" {
  var first = Planner<Text>.new(100)
  var second = if each(false, true) { copy first } else { Planner<Text>.new(100) }
  (own, _) = first.begin_use("db", 10, 2s, at(0s))
  (other, _) = second.begin_use("db", 10, 2s, at(0s))
  expect own.number == other.number
  expect first.end_use(other, at(1s)) fails AlreadyEnded {}
  expect first.advance(at(1h)) == [] and first.is_in_use("db")
  expect first.end_use(own, at(1h)) == [] and second.end_use(other, at(1h)) == []
}

test "none of many planners accepts another's use" {
  var planners = List.filled(100, Planner<Text>.new(100)), uses = List<Use<Text>>()
  for edit planner in planners { uses.push(planner.begin_use("db", 10, 2s, at(0s)).0) }
  for owner, use in uses {
    for other in 0..owner {
      expect planners[other].end_use(use, at(1s)) fails AlreadyEnded {}
    }
  }
}

test "a use is warm if its unload was overdue, since nobody has unloaded it" {
  var planner = Planner<Text>.new(100)
  _ = touch(edit planner, "a", 0s, 10, 2s)
  expect touch(edit planner, "a", 1h, 10, 2s).moves == []
  expect planner.counts().warm == 1
}

test "a time that's out of order counts as the latest one" {
  var planner = Planner<Text>.new(100)
  _ = touch(edit planner, "a", 1h, 10, 2s)
  _ = touch(edit planner, "a", 0s, 10, 2s)
  expect planner.next_wake() == at(1h + 10m)
}

test "an hourly key is unloaded, preloaded, and then expires if its use doesn't come" {
  var planner = hourly(size: 10, startup: 2s)
  expect moves(planner.advance(at(10h + 10s))) == [:unload("a")]
  expect planner.advance(at(10h + 50m)) == []
  expect moves(planner.advance(at(10h + 55m))) == [:preload("a")]
  expect planner.advance(at(11h + 5m)) == []
  expect moves(planner.advance(at(11h + 10m))) == [:unload("a")]
  expect planner.advance(at(12h)) == []
}

test "a busy key stays loaded through its short lulls" {
  var planner = Planner<Text>.new(100), time = 0s
  for count in 1..=1000 {
    _ = wait_and_touch(edit planner, "a", time, 1, 60s)
    time += if count % 25 == 0 { 30s } else { 1s }
  }

  expect planner.counts() == Counts { warm: 969, loading: 30, cold: 1 }
}

test "an hourly job stays warm although its finishing time varies" {
  var planner = Planner<Text>.new(100)
  for day in 0..90 {
    for hour in 7..=20 + day % 3 {
      start = wait_and_touch(edit planner, "a", 24h * day + 1h * hour).start
      if day >= 6 { expect start == :warm }
    }
  }

  expect planner.counts() == Counts { warm: 1328, cold: 22 }
}

test "hourly bursts begin warm although every second one is late" {
  use_count = each(15, 16)
  var planner = Planner<Text>.new(100)
  for burst in 0..200 {
    began_at = 1h * burst + 20s * (burst % 2)
    starts = List.filled_by(
      use_count,
      count => wait_and_touch(edit planner, "a", began_at + 30s * count).start,
    )
    if burst >= 100 { expect starts[0] == :warm }
  }
}

// Gives "a" ten gaps of two minutes, with the last use at 20m, and unloads it. Its preload window
// is from about 98.4s to 132.6s after that.
fn train_frequent(edit planner: Planner<Text>) {
  for count in 0..=10 { _ = touch(edit planner, "a", 2m * count, 1, 5s) }
  expect wait_until(edit planner, 21m) == [(20m + 10s, "[unload a #0]")]
}

test "a learned plan keeps its pause, and lasts as long as the default one" {
  var planner = Planner<Text>.new(100)
  train_frequent(edit planner)
  expect planner.plan("a").expire_after == 10m
  expect wait_until(edit planner, 1h) == [(20m + 98.4s, "[preload a #1]"), (30m, "[unload a #1]")]
}

test "a preload that finds no room in its window isn't tried after it" {
  var planner = Planner<Text>.new(100)
  train_frequent(edit planner)
  (use, _) = planner.begin_use("b", 100, 0s, at(20m + 60s))
  expect wait_until(edit planner, 20m + 140s) == []
  expect planner.end_use(use, at(20m + 140s)) == []
  _ = planner.forget("b")
  expect planner.next_wake() == at(30m) and wait_until(edit planner, 1h) == []
}

test "a late call doesn't preload between the window's end and the expiry" {
  var planner = Planner<Text>.new(100)
  train_frequent(edit planner)
  idle = each(132s, 133s)
  expect moves(planner.advance(at(20m + idle))) == if idle == 132s { [:preload("a")] } else { [] }
}

test "a preloaded resource is warm once its startup time has passed" {
  var planner = hourly(size: 10, startup: 2s)
  _ = planner.advance(at(10h + 10s))
  _ = planner.advance(at(10h + 55m))
  (delay, start) = each((1s, Start.loading), (2s, Start.warm))
  (use, actions) = planner.begin_use("a", 10, 2s, at(10h + 55m + delay))
  expect use.start == start and actions == []
}

test "a late call skips a pause or a preload that it has missed" {
  var missed_pause = hourly(size: 10, startup: 2s)
  expect missed_pause.advance(at(10h + 55m)) == [] and missed_pause.is_loaded("a")

  var missed_preload = hourly(size: 10, startup: 2s)
  _ = missed_preload.advance(at(10h + 10s))
  expect missed_preload.advance(at(12h)) == [] and not missed_preload.is_loaded("a")
}

test "a preload may fill the budget, but not exceed it" {
  var planner = hourly(size: 10, startup: 2s)
  size = each(90, 91)
  _ = planner.begin_use("b", size, 2s, at(10h + 1m))
  expect moves(planner.advance(at(10h + 55m))) == if size == 90 { [:preload("a")] } else { [] }
}

test "a preload that finds no room is tried again" {
  var planner = hourly(size: 10, startup: 2s)
  _ = planner.begin_use("b", 100, 2s, at(10h + 1m))
  expect planner.advance(at(10h + 54m)) == []
  _ = planner.begin_use("b", 50, 2s, at(10h + 55m))
  wake = planner.next_wake() else panic("nothing is planned")
  expect wake < at(10h + 57m) and moves(planner.advance(wake)) == [:preload("a")]
}

test "a cold use unloads what saves the least, and no more than it needs" {
  var planner = Planner<Text>.new(100)
  _ = touch(edit planner, "slow", 0s, 40, 9s)
  _ = touch(edit planner, "quick", 1s, 30, 1s)
  _ = touch(edit planner, "middling", 2s, 30, 5s)
  expect touch(edit planner, "new", 3s, 50, 2s).moves
    == [:unload("quick"), :unload("middling"), :load("new")]
}

test "a resource is spared if there's room for it once a larger one has gone" {
  var planner = Planner<Text>.new(100)
  for seconds in 1..=10 { _ = touch(edit planner, "{seconds}", 0s, 4, 1s * seconds) }
  _ = touch(edit planner, "large", 0s, 60, 30s)
  (size, small_count, space) = each((50, 0, 90), (70, 3, 98), (120, 10, 120))
  (_, actions) = planner.begin_use("new", size, 1s, at(1m))
  small = List.filled_by(small_count, index => Move<Text>.unload("{index + 1}"))
  expect moves(actions) == small + [:unload("large"), :load("new")]
  expect planner.space_used() == space
}

test "of two that save the same, the one used longer ago goes first" {
  var planner = Planner<Text>.new(20)
  for key in ["a", "b", "a"] { _ = touch(edit planner, key, 0s, 10, 2s) }
  expect touch(edit planner, "c", 0s, 10, 2s).moves == [:unload("b"), :load("c")]
}

test "a resource that takes no space isn't unloaded to make room" {
  var planner = Planner<Text>.new(10)
  _ = touch(edit planner, "empty", 0s, 0, 0s)
  _ = touch(edit planner, "a", 0s, 10, 2s)
  expect touch(edit planner, "b", 0s, 10, 2s).moves == [:unload("a"), :load("b")]
}

test "uses may go over the budget, and the excess is unloaded when they end" {
  var planner = Planner<Text>.new(100)
  (first, _) = planner.begin_use("a", 80, 9s, at(0s))
  (_, actions) = planner.begin_use("b", 80, 1s, at(0s))
  expect moves(actions) == [:load("b")] and planner.space_used() == 160
  expect moves(planner.end_use(first, at(1m))) == [:unload("a")]
}

test "documents that are read just once don't push out a busy one" {
  var planner = Planner<Text>.new(100), cold_count = 0
  for count in 0..3600 {
    busy = wait_and_touch(edit planner, "a", 10s * count, 10, 1s)
    if busy.moves.has(:load("a")) { cold_count += 1 }
    _ = wait_and_touch(edit planner, "new {count}", 10s * count + 5s, 10, 2s)
  }

  expect cold_count == 1
}

test "a key with no gap saves a tenth of its startup time, rounded down, and one with a gap half" {
  var planner = Planner<Text>.new(100)
  for time in [0s, 1m] { _ = touch(edit planner, "b", time, 40, 4s) }

  // At a tie, b goes, since it was used longer ago.
  (startup, lowest) = each((19s, "c"), (20s - 1us, "c"), (20s, "b"), (21s, "b"))
  _ = touch(edit planner, "c", 2m, 40, startup)
  expect touch(edit planner, "d", 3m, 40, 1s).moves == [:unload(lowest), :load("d")]
}

test "a key's rank falls as its use becomes less likely" {
  var planner = Planner<Text>.new(20), time = 0s
  for minutes in 0..=15 {
    time += 1m * minutes
    _ = touch(edit planner, "irregular", time, 10, 10s)
  }

  // These are new, so they have one chance in ten, and save 3s each.
  _ = touch(edit planner, "a", time, 10, 30s)
  expect touch(edit planner, "b", time + 9m, 10, 30s).moves == [:unload("a"), :load("b")]
  expect touch(edit planner, "c", time + 17m, 10, 30s).moves == [:unload("irregular"), :load("c")]
}

test "a preload displaces others only if it saves more than all of them" {
  var planner = hourly(budget: 10, size: 10, startup: 2s)  // It saves ten elevenths of 2s.
  startup = each(9s, 9.5s)                                 // Each of these saves a tenth.
  for key in ["b", "c"] { _ = touch(edit planner, key, 10h + 50m, 5, startup) }
  expect moves(planner.advance(at(10h + 55m)))
    == if startup == 9s { [:unload("b"), :unload("c"), :preload("a")] } else { [] }
}

test "a preload doesn't have to beat what's spared" {
  var planner = hourly()  // It saves 18.2s.
  _ = wait_until(edit planner, 10h + 50m)
  _ = touch(edit planner, "b", 10h + 50m, 10, 90s)   // This saves 9s.
  _ = touch(edit planner, "c", 10h + 50m, 90, 100s)  // This saves 10s.
  expect wait_until(edit planner, 11h - 1s) == [(10h + 3124.7s, "[unload c #12, preload a #13]")]
  expect planner.begin_use("a", 60, 20s, at(11h)).0.start == :warm
}

test "a preload looks past small resources that together save more than it does" {
  var planner = hourly()
  for key in ["b", "c", "d"] { _ = touch(edit planner, key, 10h + 50m, 10, 90s) }
  _ = touch(edit planner, "large", 10h + 50m, 70, 100s)
  expect moves(planner.advance(at(10h + 55m))) == [:unload("large"), :preload("a")]
}

// Gives "model" ten gaps of ten minutes and a startup time of three, and unloads it. Its next use
// is due at 110m, and its preload at about 105.6m.
fn train_slow_starter(edit planner: Planner<Text>) {
  for count in 0..=10 { _ = touch(edit planner, "model", 10m * count, 10, 3m) }
  _ = planner.advance(at(101m))
}

test "a preload that's too late to save much doesn't displace what saves more" {
  var planner = Planner<Text>.new(10)
  train_slow_starter(edit planner)

  // This saves 90s. The preload finds no room until it has ended.
  (use, _) = planner.begin_use("other", 10, 15m, at(102m))
  (ended_at, is_early) = each((106m, true), (109m + 30s, false))
  expect moves(planner.end_use(use, at(ended_at)))
    == if is_early { [:unload("other"), :preload("model")] } else { [] }
}

test "a load that won't be ready in time ranks by the part that will be done" {
  var planner = Planner<Text>.new(20)
  train_slow_starter(edit planner)
  _ = touch(edit planner, "other", 102m, 10, 15m)  // This saves 90s.
  (preloaded_at, lowest) = each((106m, "other"), (109m + 30s, "model"))
  expect moves(planner.advance(at(preloaded_at))) == [:preload("model")]
  expect touch(edit planner, "new", 109m + 40s, 10, 2s).moves == [:unload(lowest), :load("new")]
}

test "nothing is unloaded for a preload that still wouldn't fit" {
  var planner = hourly(budget: 10, size: 10, startup: 2s)
  _ = planner.begin_use("busy", 1, 0s, at(10h + 50m))
  _ = touch(edit planner, "b", 10h + 50m, 5, 0s)
  expect planner.advance(at(10h + 55m)) == []
}

test "of two preloads that are due together, the one that saves more gets the room" {
  var planner = Planner<Text>.new(10)
  for hour in 0..=10 {
    _ = touch(edit planner, "slow", 1h * hour, 10, 3s)
    _ = touch(edit planner, "quick", 1h * hour, 10, 2s)
  }

  _ = planner.advance(at(10h + 1m))
  expect moves(planner.advance(at(10h + 55m))) == [:preload("slow")]
}

test "of two preloads that save the same, the one used more recently gets the room" {
  var planner = Planner<Text>.new(20)
  for hour in 0..=10 {
    (first, _) = planner.begin_use("first", 10, 2s, at(1h * hour))
    _ = touch(edit planner, "second", 1h * hour, 10, 2s)
    _ = planner.end_use(first, at(1h * hour))
  }

  _ = planner.begin_use("busy", 10, 2s, at(10h + 1m))
  expect moves(planner.advance(at(10h + 55m))) == [:preload("second")]
}

// Waits for an hourly planner's preload, at about 10:52:05, and returns it.
fn wait_for_preload(edit planner: Planner<Text>) -> Load<Text> {
  _ = wait_until(edit planner, 10h + 50m)
  actions = planner.advance(planner.next_wake() else panic("nothing is planned"))
  [:preload(load)] = actions else panic("no preload")
  load
}

test "a preload that's unloaded to make room is tried again one interval later" {
  var planner = hourly()
  first = wait_for_preload(edit planner)
  (brief, actions) = planner.begin_use("b", 60, 1s, at(10h + 53m))
  expect actions == [:unload(first), :load(brief.load)]
  expect planner.end_use(brief, at(10h + 53m + 10s)) == []

  // A report of a load that has already been unloaded makes no difference.
  if each(false, true) { planner.report_lost(first) }
  expect wait_until(edit planner, 11h) == [(10h + 54m + 53.9s, "[unload b #12, preload a #13]")]
  (use, _) = planner.begin_use("a", 60, 20s, at(11h))
  expect use.start == :warm and use.load.id != first.id
}

test "a displaced preload isn't loaded again if there's no room until its window has ended" {
  // With the longer keep-alive, the first load lasts through all of the hourly uses.
  (default_keep_alive, unload) = each((10m, "[unload b #12]"), (2h, "[unload b #2]"))
  var planner = hourly(settings: Settings { default_keep_alive })
  _ = wait_for_preload(edit planner)
  (long, _) = planner.begin_use("b", 60, 1s, at(10h + 53m))
  expect wait_until(edit planner, 11h + 13m) == []
  expect planner.end_use(long, at(11h + 13m)) == []
  expect wait_until(edit planner, 100h).map(done => done.1) == [unload]
}

test "a preload that's always displaced is made eight times in all" {
  var planner =
    hourly(settings: Settings { default_keep_alive: each(10m, 2h) }, size: 10, startup: 2s)
  var count = 0
  while planner.next_wake() is some(wake) and wake < at(20h) {
    if moves(planner.advance(wake)).has(:preload("a")) {
      count += 1
      _ = touch(edit planner, "b", wake - at(0s), 100, 0s)

      // The last tries come after every recorded gap, so they save too little to displace anything.
      _ = planner.forget("b")
    }
  }

  expect count == 8
}

test "a resource that missed its pause is also tried again if it's displaced in its window" {
  var planner = hourly(budget: 10, size: 10, startup: 2s)
  expect touch(edit planner, "b", 10h + 56m, 10, 0s).moves == [:unload("a"), :load("b")]
  expect wait_until(edit planner, 11h).map(done => done.1) == ["[unload b #11, preload a #12]"]
}

test "a preload that's reported lost isn't made again" {
  var planner = hourly()
  load = wait_for_preload(edit planner)
  expect planner.advance(at(10h + 53m)) == []
  planner.report_lost(load)
  expect wait_until(edit planner, 11h) == []
  expect planner.begin_use("a", 60, 20s, at(11h)).0.start == :cold
}

test "after a failed load, the next use is cold and loads again" {
  var planner = Planner<Text>.new(100)
  (failed, _) = planner.begin_use("a", 10, 2s, at(0s))
  planner.report_lost(failed.load)
  expect planner.space_used() == 0
  expect touch(edit planner, "a", 1s, 10, 2s).moves == [:load("a")]
  expect planner.end_use(failed, at(2s)) == []
  expect planner.counts() == Counts { cold: 2 }
}

test "a late report of a loss leaves the replacement loaded" {
  var planner = Planner<Text>.new(100)
  (first, _) = planner.begin_use("a", 60, 1s, at(0s))
  (second, _) = planner.begin_use("a", 60, 1s, at(0s))
  expect first.load == second.load
  planner.report_lost(first.load)
  expect planner.space_used() == 0

  (third, _) = planner.begin_use("a", 60, 1s, at(11s))
  expect third.start == :cold and third.load.id != first.load.id
  expect planner.end_use(third, at(11s)) == []
  planner.report_lost(second.load)
  expect planner.space_used() == 60
  (fourth, actions) = planner.begin_use("a", 60, 1s, at(20s))
  expect fourth.start == :warm and actions == []
}

test "a load from before its key was forgotten isn't taken for a later one" {
  var planner = Planner<Text>.new(100)
  (first, _) = planner.begin_use("a", 60, 1s, at(0s))
  _ = planner.end_use(first, at(0s))
  expect planner.forget("a") == [:unload(first.load)]
  (second, actions) = planner.begin_use("a", 60, 1s, at(1s))
  expect actions == [:load(second.load)] and planner.end_use(second, at(1s)) == []
  for (load, space) in [(first.load, 60), (second.load, 0), (second.load, 0)] {
    planner.report_lost(load)
    expect planner.space_used() == space
  }
}

test "another planner's load is ignored, even if its key and number match" {
  var first = Planner<Text>.new(100)
  var second = if each(false, true) { copy first } else { Planner<Text>.new(100) }
  (own, _) = first.begin_use("db", 10, 2s, at(0s))
  (other, _) = second.begin_use("db", 10, 2s, at(0s))
  expect own.load.id.number == other.load.id.number
  first.report_lost(other.load)
  expect first.is_loaded("db")
}

test "losing one resource leaves the others as they were" {
  var planner = Planner<Text>.new(100)
  _ = planner.begin_use("busy", 1, 2s, at(0s))
  _ = touch(edit planner, "idle", 0s, 20, 2s)
  (use, _) = planner.begin_use("lost", 40, 2s, at(0s))
  _ = planner.end_use(use, at(0s))
  for key in ["idle", "lost", "lost", "unknown"] {
    planner.report_lost(Load<Text> { key, id: use.load.id })
  }

  expect planner.space_used() == 21 and planner.is_loaded("busy")
  expect touch(edit planner, "new", 1s, 80, 2s).moves == [:unload("idle"), :load("new")]
}

test "a lost resource isn't unloaded, but is still preloaded for its next use" {
  var planner = hourly(size: 10, startup: 2s)
  (use, _) = planner.begin_use("a", 10, 2s, at(11h))
  _ = planner.end_use(use, at(11h))
  planner.report_lost(use.load)
  expect planner.advance(at(11h + 1m)) == []
  expect moves(planner.advance(at(11h + 55m))) == [:preload("a")]
}

test "a forgotten key is unloaded, and starts again from the default policy" {
  var planner = hourly(size: 10, startup: 2s)
  expect moves(planner.forget("a")) == [:unload("a")]
  expect planner.forget("a") == [] and planner.next_wake() is none
  expect planner.gap_count("a") == 0 and planner.plan("a").policy == :default
}

test "a key can't be forgotten while it's in use" {
  var planner = Planner<Text>.new(100)
  _ = planner.begin_use("a", 10, 2s, at(0s))
  expect planner.forget("a") fails InUse {}
  expect planner.is_loaded("a")
}

test "a key that stays idle is forgotten, and leaves nothing behind" {
  var planner = hourly(size: 10, startup: 2s)
  _ = planner.advance(at(20h))
  expect planner.next_wake() == at(10h + 24h * 35) and planner.gap_count("a") == 10
  expect planner.advance(at(10h + 24h * 35)) == []
  expect planner.histories.is_empty() and not planner.ranking.has("a")
  expect planner.next_wake() is none
}

fn saved_at(planner: Planner<Text>, time: Duration) -> Map<Text, SavedKey> {
  save_format.decode<Text>(planner.save(at(time)))
}

test "a save has each key's gaps, latest report and idle time, in the order of latest uses" {
  var planner = Planner<Text>.new(100)
  _ = touch(edit planner, "a", 0s, 10, 2s)
  _ = touch(edit planner, "b", 1m, 10, 2s)
  _ = touch(edit planner, "a", 1h, 10, 2s)
  _ = touch(edit planner, "a", 1h + 1ms, 7, 9s)
  expect saved_at(planner, 2h).map((key, saved) => (key, saved)) == [
    ("b", SavedKey { gaps: [], size: 10, startup: 2s, idle: 119m }),
    ("a", SavedKey { gaps: [310, 1], size: 7, startup: 9s, idle: 1h - 1ms }),
  ]
}

test "a key in use is saved as if its uses had just ended" {
  var planner = Planner<Text>.new(100)
  _ = touch(edit planner, "a", 0s, 10, 2s)
  (use, _) = planner.begin_use("a", 10, 2s, at(1m))
  _ = touch(edit planner, "b", 2m, 10, 2s)
  during = planner.save(at(5m))
  _ = planner.end_use(use, at(5m))
  expect during == planner.save(at(5m))
}

test "saving doesn't move the latest time, and an earlier time counts as that one" {
  var planner = Planner<Text>.new(100)
  _ = touch(edit planner, "a", 1m, 10, 2s)
  _ = planner.advance(at(3m))
  expect saved_at(planner, 1h)["a"].idle == 59m
  expect saved_at(planner, 0s)["a"].idle == 2m
}

test "a save doesn't depend on settings, budget, counts, loads or tokens" {
  var roomy = Planner<Text>.new(100), tight = Planner<Text>.new(0, Settings { min_gaps: 4 })
  for hour in 0..=10 {
    _ = touch(edit roomy, "a", 1h * hour, 10, 2s)
    _ = touch(edit tight, "a", 1h * hour, 10, 2s)
  }

  expect roomy.counts() != tight.counts()
  expect roomy.save(at(11h)) == tight.save(at(11h))
}
