// Tasks share a planner through a shared port, whose methods also carry out its actions.

import sim
import tasks
import warmup { Action, Counts, Load, LoadId, Planner, Settings, Use }

shared port Database = Connections { acquire, release, report_lost, is_open, counts }

type Connections { planner: Planner<Int>, open: Map<Int, LoadId> = Map() }

fn Connections.acquire(edit self, key: Int, now: MonotonicTime) -> Use<Int> {
  (use, actions) = @planner.begin_use(key, 1, 1s, now)
  @carry_out(actions)
  use
}

fn Connections.release(edit self, use: Use<Int>, now: MonotonicTime) {
  @carry_out(@planner.end_use(use, now) catch _ { panic("each use is ended once") })
}

fn Connections.report_lost(edit self, load: Load<Int>) {
  if @open.get(load.key) == load.id { @open.swap_remove(load.key) }
  @planner.report_lost(load)
  expect @planner.space_used() == @open.size
}

fn Connections.is_open(self, key: Int) -> Bool { @open.has(key) }

fn Connections.counts(self) -> Counts { @planner.counts() }

fn Connections.carry_out(edit self, actions: [Action<Int>]) {
  for action in actions {
    match action {
      :load(load) | :preload(load) => expect @open.put(load.key, load.id) is none
      :unload(load) => expect @open.swap_remove(load.key) == load.id
    }
  }
}

with Database = Connections { planner: Planner.new(2, Settings { min_gaps: 4, min_margin: 1s }) }

test "no task loses its connection to another, and each use is counted" {
  simulate(() => {
    _ = tasks.map_index(8, task => {
      key = task % 5
      for _ in 0..10 {
        // The time is out of order if another task gets in between reading it and reporting it.
        now = Clock.monotonic()
        _ = tasks.sleep(1ms * Sim.below(3))
        use = Database.acquire(key, now)
        _ = tasks.sleep(1s * Sim.below(5))
        expect Database.is_open(key)
        Database.release(use, Clock.monotonic())
        _ = tasks.sleep(30s + 5s * key)
      }
    })
  })

  counts = Database.counts()
  expect counts.warm + counts.loading + counts.cold == 80
  expect [0, 1, 2, 3, 4].count(key => Database.is_open(key)) <= 2
}

test "tasks that share a connection may each report its loss" {
  simulate(() => {
    _ = tasks.map_index(4, task => {
      for _ in 0..5 {
        use = Database.acquire(0, Clock.monotonic())
        _ = tasks.sleep(1s * (1 + task + Sim.below(3)))
        Database.report_lost(use.load)
        Database.release(use, Clock.monotonic())
      }
    })
  })

  expect not Database.is_open(0)
}

test "a task that hangs on a lost connection leaves the others no stale one"
    with Database = Connections { planner: Planner.new(2, Settings { lifetime: 1m }) } {
  simulate(() => {
    hung = Database.acquire(0, Clock.monotonic())
    Database.report_lost(hung.load)
    for round in 1..=3 {
      _ = tasks.map_index(3, _ => {
        use = Database.acquire(0, Clock.monotonic())
        expect use.load.id.number >= round
        _ = tasks.sleep(1s * Sim.below(90))
        expect Database.is_open(0)
        Database.release(use, Clock.monotonic())
      })

      _ = tasks.sleep(1m)
    }

    Database.release(hung, Clock.monotonic())
  })

  expect not Database.is_open(0)
}
