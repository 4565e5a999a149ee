// What the tests share. They give each time as a Duration from the clock's start.

import warmup { Action, Load, Plan, Planner, Settings, Span, Start }

// What a use reports unless its test says otherwise.
const usual_size = 60
const usual_startup = 20s

pub fn at(time: Duration) -> MonotonicTime { MonotonicTime.distant_past() + time }

fn in_tenths(time: Duration) -> Duration { (time + 50ms).round_down(100ms) }

// When a plan unloads, preloads and expires, to the nearest tenth of a second.
pub fn times_of(plan: Plan) -> List<Duration> {
  pause = plan.pause else panic("the plan has no pause")
  [pause.unload_after, pause.preload_after, plan.expire_after].map(in_tenths)
}

// An action without its load's identity, for a test that only asks what's done to which key.
pub type Move<K> = load(K) | preload(K) | unload(K)

pub fn moves<K: Key + Copy + Owned>(actions: [Action<K>]) -> List<Move<K>> {
  actions.map(action => match action {
    :load(load) => Move<K>.load(load.key)
    :preload(load) => Move<K>.preload(load.key)
    :unload(load) => Move<K>.unload(load.key)
  })
}

// Calls advance at each wake up to a time. For each call that acted, it returns when that was, to
// the nearest tenth of a second, and what it did.
pub fn wait_until<K: Key + Copy + Owned + Shown>(
  edit planner: Planner<K>,
  time: Duration,
) -> List<(Duration, Text)> {
  var done = List<(Duration, Text)>()
  while planner.next_wake() is some(wake) and wake <= at(time) {
    actions = planner.advance(wake)
    if not actions.is_empty() { done.push((in_tenths(wake - at(0s)), "{actions}")) }
  }

  done
}

// How many preloads there are in what wait_until returned.
pub fn count_preloads(done: [(Duration, Text)]) -> Int {
  done.sum(((_, actions)) => actions.count("preload"))
}

// How a use began, the load that it named, and what was done as it began and ended.
pub data Touch<K: Key + Copy + Owned> { start: Start, load: Load<K>, moves: List<Move<K>> }

// Makes a use that ends at once. Any wakes that were due before it are missed.
pub fn touch<K: Key + Copy + Owned>(
  edit planner: Planner<K>,
  key: K,
  time: Duration,
  size: Size = usual_size,
  startup: Span = usual_startup,
) -> Touch<K> {
  (use, actions) = planner.begin_use(key, size, startup, at(time))
  Touch { start: use.start, load: use.load, moves: moves(actions + planner.end_use(use, at(time))) }
}

pub fn wait_and_touch<K: Key + Copy + Owned + Shown>(
  edit planner: Planner<K>,
  key: K,
  time: Duration,
  size: Size = usual_size,
  startup: Span = usual_startup,
) -> Touch<K> {
  _ = wait_until(edit planner, time)
  touch(edit planner, key, time, size, startup)
}

// A planner that has had "a" used on each hour up to 10h, and has missed no wake. With the usual
// startup time and margins, the preload window is from 3124.7s to 4035.7s after that.
pub fn hourly(
  budget: Size = 100,
  settings: Settings = Settings {},
  size: Size = usual_size,
  startup: Span = usual_startup,
) -> Planner<Text> {
  var planner = Planner<Text>.new(budget, settings)
  for hour in 0..=10 {
    _ = wait_and_touch(edit planner, "a", 1h * hour, size, startup)
  }

  planner
}

// Waits for an hourly planner's preload, at about 10:52:05, and returns it.
pub fn wait_for_preload(edit planner: Planner<Text>) -> Load<Text> {
  _ = wait_until(edit planner, 10h + 50m)
  actions = planner.advance(planner.next_wake() else panic("nothing is planned"))
  [:preload(load)] = actions else panic("no preload")
  load
}
