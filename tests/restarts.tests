// Saving and restoring, as a program that imports the package sees them. Each new clock has only
// just started, so a restored key's last use is earlier than any time that it can show.

import bytes { Bytes }
import codec
import warmup { Counts, Load, Plan, Planner, Settings, Start }
import ../src/save_format { SavedKey }
import ./helpers { at, hourly, moves, times_of, touch, wait_and_touch, wait_until }

fn saved_at(planner: Planner<Text>, time: Duration) -> Map<Text, SavedKey> {
  save_format.decode<Text>(planner.save(at(time)))
}

test "a save has each key's gaps, latest report and idle time, in the order of latest uses" {
  var planner = Planner<Text>.new(100)
  _ = touch(edit planner, "a", 0s, 10, 2s)
  _ = touch(edit planner, "b", 1m, 10, 2s)
  _ = touch(edit planner, "a", 1h, 10, 2s)
  _ = touch(edit planner, "a", 1h + 1ms, 7, 9s)
  expect saved_at(planner, 2h).map((key, saved) => (key, saved)) == [
    ("b", SavedKey { gaps: [], size: 10, startup: 2s, idle: 119m }),
    ("a", SavedKey { gaps: [310, 1], size: 7, startup: 9s, idle: 1h - 1ms }),
  ]
}

test "a key in use is saved as if its uses had just ended" {
  var planner = Planner<Text>.new(100)
  _ = touch(edit planner, "a", 0s, 10, 2s)
  (use, _) = planner.begin_use("a", 10, 2s, at(1m))
  _ = touch(edit planner, "b", 2m, 10, 2s)
  during = planner.save(at(5m))
  _ = planner.end_use(use, at(5m))
  expect during == planner.save(at(5m))
}

test "saving doesn't move the latest time, and an earlier time counts as that one" {
  var planner = Planner<Text>.new(100)
  _ = touch(edit planner, "a", 1m, 10, 2s)
  _ = planner.advance(at(3m))
  expect saved_at(planner, 1h)["a"].idle == 59m
  expect saved_at(planner, 0s)["a"].idle == 2m
}

test "a save doesn't depend on settings, budget, counts, loads or tokens" {
  var roomy = Planner<Text>.new(100), tight = Planner<Text>.new(0, Settings { min_gaps: 4 })
  for hour in 0..=10 {
    _ = touch(edit roomy, "a", 1h * hour, 10, 2s)
    _ = touch(edit tight, "a", 1h * hour, 10, 2s)
  }

  expect roomy.counts() != tight.counts()
  expect roomy.save(at(11h)) == tight.save(at(11h))
}

fn hourly_save() -> List<u8> { hourly().save(at(10h + 20m)) }

fn restore(
  save: [u8],
  age: Duration,
  budget: Size = 100,
  settings: Settings = Settings {},
) -> Planner<Text> {
  Planner<Text>.restore(save, age, at(0s), budget, settings)
}

test "a restored key has its gaps and plan, and is preloaded for its next use" {
  start = each(0s, 1s, 1000h)
  var planner = Planner<Text>.restore(hourly_save(), 10m, at(start), 100)
  expect planner.space_used() == 0 and planner.counts() == Counts {}
  expect planner.gap_count("a") == 10 and planner.plan("a") == hourly().plan("a")
  expect times_of(planner.plan("a")) == [10s, 3124.7s, 4035.7s]
  expect wait_until(edit planner, start + 30m) == [(start + 1324.7s, "[preload a #0]")]
  expect wait_and_touch(edit planner, "a", start + 30m).start == :warm
  expect planner.gap_count("a") == 11
}

test "a negative age counts as zero" {
  var planner = restore(hourly_save(), -5m)
  expect wait_until(edit planner, 40m) == [(1924.7s, "[preload a #0]")]
}

test "a key that's restored in its preload window is due at once" {
  var planner = restore(hourly_save(), 35m)
  expect planner.next_wake() == at(0s) and not planner.is_loaded("a")
  expect moves(planner.advance(at(0s))) == [:preload("a")]
}

test "a key that's restored after its window isn't preloaded, and its next use records a gap" {
  var planner =
    restore(hourly_save(), 70m, settings: Settings { default_keep_alive: each(10m, 3h) })
  expect wait_until(edit planner, 30m) == []
  expect wait_and_touch(edit planner, "a", 30m).start == :cold
  expect planner.gap_count("a") == 11
}

test "a key that would have been forgotten is left out" {
  limit = 24h * 35 - 20m
  expect restore(hourly_save(), limit - 1us).gap_count("a") == 10

  var planner = restore(hourly_save(), each(limit, 24h * 35, 1us * Int.max_value()))
  expect planner.gap_count("a") == 0 and planner.next_wake() is none
  _ = wait_and_touch(edit planner, "a", 0s)
  expect planner.gap_count("a") == 0
}

test "the new settings decide what's forgotten, and a key has to have expired too" {
  settings = Settings { forget_after: 1m }
  expect restore(hourly_save(), 47m, settings: settings).gap_count("a") == 10
  expect restore(hourly_save(), 48m, settings: settings).gap_count("a") == 0
}

test "a key that's overdue to be forgotten is saved, and the new settings may keep it" {
  save = hourly().save(at(10h + 24h * 40))
  patient = restore(save, 0s, settings: Settings { forget_after: 24h * 60 })
  expect patient.gap_count("a") == 10 and patient.plan("a").policy == :learned
  expect patient.next_wake() == at(24h * 20)

  usual = restore(save, 0s)
  expect usual.gap_count("a") == 0 and usual.next_wake() is none
}

test "a restored key whose plan has no pause isn't loaded until it's used" {
  var earlier = Planner<Text>.new(100)
  for count in 0..=10 {
    _ = wait_and_touch(edit earlier, "a", 2m * count, startup: 50s)
  }

  var planner = restore(earlier.save(at(20m)), 0s)
  expect planner.plan("a") == Plan { policy: :learned, pause: none, expire_after: 10m }
  expect planner.next_wake() == at(10m)
  expect wait_and_touch(edit planner, "a", 2m, startup: 50s).start == :cold
}

test "restored preloads compete by rank, and then by the order of their latest uses" {
  (budget, startup, preloads) = each(
    (100, 10s, "[preload a #0]"),
    (120, 10s, "[preload a #0, preload b #1]"),
    (50, 10s, "[]"),
    (100, 20s, "[preload b #0]"),
  )
  var earlier = Planner<Text>.new(100)
  for hour in 0..=10 {
    _ = wait_and_touch(edit earlier, "a", 1h * hour)
    _ = wait_and_touch(edit earlier, "b", 1h * hour, 60, startup)
  }

  var planner = restore(earlier.save(at(10h + 20m)), 35m, budget)
  expect wait_until(edit planner, 12m) == if preloads == "[]" { [] } else { [(0s, preloads)] }
}

test "a key that now has too few gaps gets the default policy" {
  var planner = restore(hourly_save(), 35m, settings: Settings { min_gaps: 11 })
  expect planner.plan("a") == Plan { policy: :default, expire_after: 10m }
  expect wait_until(edit planner, 5m) == []
  expect wait_and_touch(edit planner, "a", 5m).start == :cold
  expect planner.plan("a").policy == :learned
}

test "a key that now has too many gaps keeps the latest" {
  var earlier = hourly()
  for count in 1..=10 { _ = wait_and_touch(edit earlier, "a", 10h + 5m * count) }
  planner = restore(earlier.save(at(10h + 50m)), 0s, settings: Settings { max_gaps: 10 })
  expect planner.gap_count("a") == 10
  expect times_of(planner.plan("a")) == [10s, 241.2s, 10m]
}

test "a daily job becomes warm although the planner is restarted each night" {
  var planner = Planner<Text>.new(100), starts = List<Start>()
  for _ in 0..30 {
    starts.push(wait_and_touch(edit planner, "a", 6h, 1, 5s).start)
    _ = wait_until(edit planner, 24h - 1m)
    planner = restore(planner.save(at(24h - 1m)), 1m)
  }

  expect starts == List.filled(11, Start.cold) + List.filled(19, Start.warm)
}

// Returns the preload of a key that was restored with no idle time.
fn first_preload(edit planner: Planner<Text>) -> Load<Text> {
  expect wait_until(edit planner, 3124.6s) == []
  [:preload(load)] = planner.advance(at(3124.8s)) else panic("no preload")
  load
}

test "a restored planner refuses the uses, and ignores the loads, of the old one and of its twin" {
  var earlier = hourly()
  _ = wait_until(edit earlier, 11h)
  (use, _) = earlier.begin_use("a", 60, 20s, at(11h))
  save = earlier.save(at(11h + 5m))
  expect earlier.is_loaded("a") and earlier.is_in_use("a")
  expect earlier.end_use(use, at(11h + 5m)) == []

  var first = restore(save, 0s), second = restore(save, 0s)
  expect not first.is_loaded("a") and not first.is_in_use("a") and first.gap_count("a") == 11
  expect first.end_use(use, at(0s)) fails warmup.AlreadyEnded {}
  expect second.end_use(use, at(0s)) fails warmup.AlreadyEnded {}
  (own, other) = (first_preload(edit first), first_preload(edit second))
  for (load, space) in [(use.load, 60), (other, 60), (own, 0)] {
    first.report_lost(load)
    expect first.space_used() == space
  }
}

test "a loss from before the save doesn't count" {
  var earlier = restore(hourly().save(at(10h)), 0s)
  earlier.report_lost(first_preload(edit earlier))
  var planner = restore(earlier.save(at(55m)), 0s)
  expect wait_until(edit planner, 0s) == [(0s, "[preload a #0]")]
}

test "a time before the restore counts as the restore's" {
  var planner = Planner<Text>.restore(hourly_save(), 35m, at(5h), 100)
  expect moves(planner.advance(at(0s))) == [:preload("a")]
}

test "keys with odd characters come back, and nothing but the whole save is accepted" {
  keys: List<Text> = ["", "naïve 🔑", "a \"quote\", and\na line"]
  var earlier = Planner<Text>.new(100)
  for count, key in keys {
    for _ in 0..count + 2 { _ = wait_and_touch(edit earlier, key, 0s) }
  }

  save = earlier.save(at(0s))
  planner = restore(save, 0s)
  expect keys.map(key => planner.gap_count(key)) == [1, 2, 3]
  for index in 0..save.size {
    var changed = copy save
    changed[index] ^= 1
    expect restore(changed, 0s) fails :damaged
    expect restore(save[..index], 0s) fails :damaged
  }

  expect restore(save + [0], 0s) fails :damaged
  expect Planner<Int>.restore(save, 0s, at(0s), 100) fails :bad_contents
}

type Job = report | sync | search
type FewerJobs = report | search
type MoreJobs = search | mail | sync | report

Job is Bytes
FewerJobs is Bytes
MoreJobs is Bytes

test "a variant's cases may be added or reordered, but a save with a dropped one is refused whole" {
  var earlier = Planner<Job>.new(100)
  for hour in 0..=2 {
    for job in Job.all { _ = wait_and_touch(edit earlier, job, 1h * hour) }
  }

  // The longer age would leave every key out.
  save = earlier.save(at(2h))
  expect Planner<FewerJobs>.restore(save, each(0s, 24h * 100), at(0s), 100) fails :bad_contents

  planner = Planner<MoreJobs>.restore(save, 0s, at(0s), 100)
  expect MoreJobs.all.map(job => planner.gap_count(job)) == [2, 0, 2, 2]
}

test "a planner with no keys is restored as one" {
  save = Planner<Text>.new(100).save(at(0s))
  planner = restore(save, 1h)
  expect planner.next_wake() is none and planner.save(at(0s)) == save
}

data Visit { is_first_key: Bool, seconds: u16, repeats: u8, restarts: Bool }

test "with the same settings and the true age, restarts don't change what's learned" (
  visits: List<Visit>,
  drawn: Settings,
) {
  settings = each(drawn, Settings { min_gaps: 4, max_gaps: 8, forget_after: 10h })
  var steady = Planner<Text>.new(100, settings), restarted = Planner<Text>.new(100, settings)
  var time = 0s, restored_at = 0s
  for visit in visits.flat_map(visit => List.filled(1 + visit.repeats % 6, visit)) {
    key: Text = if visit.is_first_key { "a" } else { "b" }
    gap = 1s * visit.seconds
    if visit.restarts {
      restarted = restore(restarted.save(at(time + gap / 4 - restored_at)), gap / 2, 100, settings)
      restored_at = time + gap / 4 + gap / 2
      _ = wait_until(edit steady, restored_at)
      expect restarted.plan(key) == steady.plan(key)
    }

    time += gap
    _ = wait_and_touch(edit steady, key, time)
    _ = wait_and_touch(edit restarted, key, time - restored_at)
    expect restarted.plan(key) == steady.plan(key)
    expect restarted.save(at(time - restored_at)) == steady.save(at(time))
  }
}

// Version 1's bytes for these calls. Every later release has to read them, so never change them.
const text_save: Text = [
  "0164416184920c9e22fcfa98ff1b008c8647e90a3601360136013601360136013601360136013601183c1b00",
  "2d31014b6e61c3af766520f09f949184920c9e22fcfa98ff1b403ec543428e9c011a404b4c995facbf",
].join("")

const int_save: Text = [
  "01661fffffffffffffff7f84920c9e22fcfa98ff1c00ecba8302e9014d01011a40420f0084920c9e22fcfa98",
  "ff1c004827ad01e9014d01011a40420f3fffffffffffffff7f84920c9e22fcfa98ff1b00a493d6e9014d0101",
  "1a40420fbb0e9d29",
].join("")

test "a save of version 1 with text keys is still read, and is what the same calls write" {
  save = codec.from_hex(text_save) else panic("not hex")
  var planner = restore(save, 10m)
  expect planner.gap_count("a") == 10 and planner.gap_count("naïve 🔑") == 2
  expect times_of(planner.plan("a")) == [10s, 3124.7s, 4035.7s]
  expect wait_until(edit planner, 30m) == [(1324.7s, "[preload a #0]")]
    and planner.space_used() == 60

  var earlier = hourly()
  for time in [1m, 1m + 1s, 1m + 3s] {
    _ = wait_and_touch(edit earlier, "naïve 🔑", 10h + time, 1, 5s)
  }

  expect codec.hex(earlier.save(at(10h + 20m))) == text_save
  expect restore(save, 0s).save(at(0s)) == earlier.save(at(10h + 20m))
}

test "a save of version 1 with whole-number keys is still read, and is what the same calls write" {
  keys = [Int.max_value(), 0, Int.min_value()]
  var earlier = Planner<Int>.new(100)
  for hour in 0..6 { _ = touch(edit earlier, keys[hour % 3], 1h * hour, 1, 1s) }

  save = codec.from_hex(int_save) else panic("not hex")
  planner = Planner<Int>.restore(save, 0s, at(0s), 100)
  expect keys.all(key => planner.gap_count(key) == 1)
  expect codec.hex(earlier.save(at(6h))) == int_save
  expect planner.save(at(0s)) == earlier.save(at(6h))
}
