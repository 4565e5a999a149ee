// Making room for uses and preloads, as a program that imports the package sees it.

import warmup { Planner, Settings }
import ./helpers { Move, at, hourly, moves, touch, wait_and_touch, wait_for_preload, wait_until }

test "a preload may fill the budget, but not exceed it" {
  var planner = hourly(size: 10, startup: 2s)
  size = each(90, 91)
  _ = planner.begin_use("b", size, 2s, at(10h + 1m))
  expect moves(planner.advance(at(10h + 55m))) == if size == 90 { [:preload("a")] } else { [] }
}

test "a preload that finds no room is tried again" {
  var planner = hourly(size: 10, startup: 2s)
  _ = planner.begin_use("b", 100, 2s, at(10h + 1m))
  expect planner.advance(at(10h + 54m)) == []
  _ = planner.begin_use("b", 50, 2s, at(10h + 55m))
  wake = planner.next_wake() else panic("nothing is planned")
  expect wake < at(10h + 57m) and moves(planner.advance(wake)) == [:preload("a")]
}

test "a cold use unloads what saves the least, and no more than it needs" {
  var planner = Planner<Text>.new(100)
  _ = touch(edit planner, "slow", 0s, 40, 9s)
  _ = touch(edit planner, "quick", 1s, 30, 1s)
  _ = touch(edit planner, "middling", 2s, 30, 5s)
  expect touch(edit planner, "new", 3s, 50, 2s).moves
    == [:unload("quick"), :unload("middling"), :load("new")]
}

test "a resource is spared if there's room for it once a larger one has gone" {
  var planner = Planner<Text>.new(100)
  for seconds in 1..=10 { _ = touch(edit planner, "{seconds}", 0s, 4, 1s * seconds) }
  _ = touch(edit planner, "large", 0s, 60, 30s)
  (size, small_count, space) = each((50, 0, 90), (70, 3, 98), (120, 10, 120))
  (_, actions) = planner.begin_use("new", size, 1s, at(1m))
  small = List.filled_by(small_count, index => Move<Text>.unload("{index + 1}"))
  expect moves(actions) == small + [:unload("large"), :load("new")]
  expect planner.space_used() == space
}

test "one large resource outranks small ones that together save more" {
  var planner = Planner<Text>.new(100)
  for minutes in 0..4 {
    _ = wait_and_touch(edit planner, "{minutes}", 1m * minutes, 10)
  }

  _ = wait_and_touch(edit planner, "large", 4m, 60, 30s)  // This saves 3s, and they save 2s each.
  expect wait_and_touch(edit planner, "new", 5m, 40).moves
    == [:unload("0"), :unload("1"), :unload("2"), :unload("3"), :load("new")]
  expect planner.is_loaded("large") and planner.space_used() == 100
}

test "of two that save the same, the one used longer ago goes first" {
  var planner = Planner<Text>.new(20)
  for key in ["a", "b", "a"] { _ = touch(edit planner, key, 0s, 10, 2s) }
  expect touch(edit planner, "c", 0s, 10, 2s).moves == [:unload("b"), :load("c")]
}

test "a resource that takes no space isn't unloaded to make room" {
  var planner = Planner<Text>.new(10)
  _ = touch(edit planner, "empty", 0s, 0, 0s)
  _ = touch(edit planner, "a", 0s, 10, 2s)
  expect touch(edit planner, "b", 0s, 10, 2s).moves == [:unload("a"), :load("b")]
}

test "uses may go over the budget, and the excess is unloaded when they end" {
  var planner = Planner<Text>.new(100)
  (first, _) = planner.begin_use("a", 80, 9s, at(0s))
  (_, actions) = planner.begin_use("b", 80, 1s, at(0s))
  expect moves(actions) == [:load("b")] and planner.space_used() == 160
  expect moves(planner.end_use(first, at(1m))) == [:unload("a")]
}

test "documents that are read just once don't push out a busy one" {
  var planner = Planner<Text>.new(100), cold_count = 0
  for count in 0..3600 {
    busy = wait_and_touch(edit planner, "a", 10s * count, 10, 1s)
    if busy.moves.has(:load("a")) { cold_count += 1 }
    _ = wait_and_touch(edit planner, "new {count}", 10s * count + 5s, 10, 2s)
  }

  expect cold_count == 1
}

test "a key with no gap saves a tenth of its startup time, rounded down, and one with a gap half" {
  var planner = Planner<Text>.new(100)
  for time in [0s, 1m] { _ = touch(edit planner, "b", time, 40, 4s) }

  // At a tie, b goes, since it was used longer ago.
  (startup, lowest) = each((19s, "c"), (20s - 1us, "c"), (20s, "b"), (21s, "b"))
  _ = touch(edit planner, "c", 2m, 40, startup)
  expect touch(edit planner, "d", 3m, 40, 1s).moves == [:unload(lowest), :load("d")]
}

test "a key's rank falls as its use becomes less likely" {
  var planner = Planner<Text>.new(20), time = 0s
  for minutes in 0..=15 {
    time += 1m * minutes
    _ = touch(edit planner, "irregular", time, 10, 10s)
  }

  // These are new, so they have one chance in ten, and save 3s each.
  _ = touch(edit planner, "a", time, 10, 30s)
  expect touch(edit planner, "b", time + 9m, 10, 30s).moves == [:unload("a"), :load("b")]
  expect touch(edit planner, "c", time + 17m, 10, 30s).moves == [:unload("irregular"), :load("c")]
}

test "a preload displaces others only if it saves more than all of them" {
  var planner = hourly(budget: 10, size: 10, startup: 2s)  // It saves ten elevenths of 2s.
  startup = each(9s, 9.5s)                                 // Each of these saves a tenth.
  for key in ["b", "c"] { _ = touch(edit planner, key, 10h + 50m, 5, startup) }
  expect moves(planner.advance(at(10h + 55m)))
    == if startup == 9s { [:unload("b"), :unload("c"), :preload("a")] } else { [] }
}

test "a preload doesn't have to beat what's spared" {
  var planner = hourly()  // It saves 18.2s.
  _ = wait_until(edit planner, 10h + 50m)
  _ = touch(edit planner, "b", 10h + 50m, 10, 90s)   // This saves 9s.
  _ = touch(edit planner, "c", 10h + 50m, 90, 100s)  // This saves 10s.
  expect wait_until(edit planner, 11h - 1s) == [(10h + 3124.7s, "[unload c #12, preload a #13]")]
  expect planner.begin_use("a", 60, 20s, at(11h)).0.start == :warm
}

test "a preload looks past small resources that together save more than it does" {
  var planner = hourly()
  for key in ["b", "c", "d"] { _ = touch(edit planner, key, 10h + 50m, 10, 90s) }
  _ = touch(edit planner, "large", 10h + 50m, 70, 100s)
  expect moves(planner.advance(at(10h + 55m))) == [:unload("large"), :preload("a")]
}

// Gives "model" ten gaps of ten minutes and a startup time of three, and unloads it. Its next use
// is due at 110m, and its preload at about 105.6m.
fn train_slow_starter(edit planner: Planner<Text>) {
  for count in 0..=10 { _ = touch(edit planner, "model", 10m * count, 10, 3m) }
  _ = planner.advance(at(101m))
}

test "a preload that's too late to save much doesn't displace what saves more" {
  var planner = Planner<Text>.new(10)
  train_slow_starter(edit planner)

  // This saves 90s. The preload finds no room until it has ended.
  (use, _) = planner.begin_use("other", 10, 15m, at(102m))
  (ended_at, is_early) = each((106m, true), (109m + 30s, false))
  expect moves(planner.end_use(use, at(ended_at)))
    == if is_early { [:unload("other"), :preload("model")] } else { [] }
}

test "a load that won't be ready in time ranks by the part that will be done" {
  var planner = Planner<Text>.new(20)
  train_slow_starter(edit planner)
  _ = touch(edit planner, "other", 102m, 10, 15m)  // This saves 90s.
  (preloaded_at, lowest) = each((106m, "other"), (109m + 30s, "model"))
  expect moves(planner.advance(at(preloaded_at))) == [:preload("model")]
  expect touch(edit planner, "new", 109m + 40s, 10, 2s).moves == [:unload(lowest), :load("new")]
}

test "nothing is unloaded for a preload that still wouldn't fit" {
  var planner = hourly(budget: 10, size: 10, startup: 2s)
  _ = planner.begin_use("busy", 1, 0s, at(10h + 50m))
  _ = touch(edit planner, "b", 10h + 50m, 5, 0s)
  expect planner.advance(at(10h + 55m)) == []
}

test "of two preloads that are due together, the one that saves more gets the room" {
  var planner = Planner<Text>.new(10)
  for hour in 0..=10 {
    _ = touch(edit planner, "slow", 1h * hour, 10, 3s)
    _ = touch(edit planner, "quick", 1h * hour, 10, 2s)
  }

  _ = planner.advance(at(10h + 1m))
  expect moves(planner.advance(at(10h + 55m))) == [:preload("slow")]
}

test "of two preloads that save the same, the one used more recently gets the room" {
  var planner = Planner<Text>.new(20)
  for hour in 0..=10 {
    (first, _) = planner.begin_use("first", 10, 2s, at(1h * hour))
    _ = touch(edit planner, "second", 1h * hour, 10, 2s)
    _ = planner.end_use(first, at(1h * hour))
  }

  _ = planner.begin_use("busy", 10, 2s, at(10h + 1m))
  expect moves(planner.advance(at(10h + 55m))) == [:preload("second")]
}

test "a preload that's unloaded to make room is tried again one interval later" {
  var planner = hourly()
  first = wait_for_preload(edit planner)
  (brief, actions) = planner.begin_use("b", 60, 1s, at(10h + 53m))
  expect actions == [:unload(first), :load(brief.load)]
  expect planner.end_use(brief, at(10h + 53m + 10s)) == []

  // A report of a load that has already been unloaded makes no difference.
  if each(false, true) { planner.report_lost(first) }
  expect wait_until(edit planner, 11h) == [(10h + 54m + 53.9s, "[unload b #12, preload a #13]")]
  (use, _) = planner.begin_use("a", 60, 20s, at(11h))
  expect use.start == :warm and use.load.id != first.id
}

test "a displaced preload isn't loaded again if there's no room until its window has ended" {
  // With the longer keep-alive, the first load lasts through all of the hourly uses.
  (default_keep_alive, unload) = each((10m, "[unload b #12]"), (2h, "[unload b #2]"))
  var planner = hourly(settings: Settings { default_keep_alive })
  _ = wait_for_preload(edit planner)
  (long, _) = planner.begin_use("b", 60, 1s, at(10h + 53m))
  expect wait_until(edit planner, 11h + 13m) == []
  expect planner.end_use(long, at(11h + 13m)) == []
  expect wait_until(edit planner, 100h).map(done => done.1) == [unload]
}

test "a preload that's always displaced is made eight times in all" {
  var planner =
    hourly(settings: Settings { default_keep_alive: each(10m, 2h) }, size: 10, startup: 2s)
  var count = 0
  while planner.next_wake() is some(wake) and wake < at(20h) {
    if moves(planner.advance(wake)).has(:preload("a")) {
      count += 1
      _ = touch(edit planner, "b", wake - at(0s), 100, 0s)

      // The last tries come after every recorded gap, so they save too little to displace anything.
      _ = planner.forget("b")
    }
  }

  expect count == 8
}

test "a resource that missed its pause is also tried again if it's displaced in its window" {
  var planner = hourly(budget: 10, size: 10, startup: 2s)
  expect touch(edit planner, "b", 10h + 56m, 10, 0s).moves == [:unload("a"), :load("b")]
  expect wait_until(edit planner, 11h).map(done => done.1) == ["[unload b #11, preload a #12]"]
}

data Resource { size: u8, seconds: u8 }

// This judges what's left after room is made, without following how the planner chooses.
test "nothing goes that would fit, and a lower resource stays only if it does" (
  idle: List<Resource>,
  percent: u8,
) {
  budget = idle.sum(resource => Int(resource.size))
  var planner = Planner<Int>.new(budget)
  for key, resource in idle {
    _ = touch(edit planner, key, 0s, resource.size, 1s * resource.seconds)
  }

  _ = planner.begin_use(idle.size, budget * percent / 200, 1s, at(0s))
  room_left = budget - planner.space_used()
  for key, resource in idle {
    if planner.is_loaded(key) {
      expect room_left >= 0 or resource.size == 0
    } else {
      expect resource.size > room_left
    }
  }
}

// Another key's startup time, as a percentage of the busy key's.
type SlownessPercent = Int where 0 <= it < 500

test "keys that never return don't push out one that has, unless they're far slower to start" (
  period_seconds: u8,
  startup_ms: u8,
  others: List<SlownessPercent>,
  extra_room: u8,
) {
  (period, startup) = (1s + 1s * period_seconds, 1ms + 1ms * startup_ms)
  var planner = Planner<Int>.new(2 + extra_room % 10), next_key = 1
  for count in 0..15 {
    time = period * count
    start = wait_and_touch(edit planner, 0, time, 1, startup).start

    // Its second use records its first gap.
    if count >= 2 { expect start == :warm }
    for percent in others {
      _ = wait_and_touch(edit planner, next_key, time + period / 2, 1, startup * percent / 100)
      next_key += 1
    }
  }
}
