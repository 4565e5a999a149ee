// Tasks share a planner through a shared port, whose methods also carry out its actions.

import sim
import tasks
import warmup { Action, Counts, Planner, Settings, Use }

shared port Database = Connections { acquire, release, is_open, counts }

type Connections { planner: Planner<Int>, open: Set<Int> = Set() }

fn Connections.acquire(edit self, key: Int, now: MonotonicTime) -> Use<Int> {
  (use, actions) = @planner.begin_use(key, 1, 1s, now)
  @carry_out(actions)
  use
}

fn Connections.release(edit self, use: Use<Int>, now: MonotonicTime) {
  @carry_out(@planner.end_use(use, now) catch _ { panic("each use is ended once") })
}

fn Connections.is_open(self, key: Int) -> Bool { @open.has(key) }

fn Connections.counts(self) -> Counts { @planner.counts() }

fn Connections.carry_out(edit self, actions: [Action<Int>]) {
  for action in actions {
    match action {
      :load(key) | :preload(key) => expect @open.add(key)
      :unload(key) => expect @open.swap_remove(key)
    }
  }
}

with Database = Connections { planner: Planner.new(2, Settings { min_gaps: 4, min_margin: 1s }) }

test "no task loses its connection to another, and each use is counted" {
  simulate(() => {
    _ = tasks.map_index(8, task => {
      key = task % 5
      for _ in 0..10 {
        // The time is out of order if another task gets in between reading it and reporting it.
        now = Clock.monotonic()
        _ = tasks.sleep(1ms * Sim.below(3))
        use = Database.acquire(key, now)
        _ = tasks.sleep(1s * Sim.below(5))
        expect Database.is_open(key)
        Database.release(use, Clock.monotonic())
        _ = tasks.sleep(30s + 5s * key)
      }
    })
  })

  counts = Database.counts()
  expect counts.warm + counts.loading + counts.cold == 80
  expect [0, 1, 2, 3, 4].count(key => Database.is_open(key)) <= 2
}
