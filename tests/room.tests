// Judges what's left after room is made, without following how the planner chooses.

import warmup { Planner, Span, Start }

data Resource { size: u8, seconds: u8 }

test "nothing goes that would fit, and a lower resource stays only if it does" (
  idle: List<Resource>,
  percent: u8,
) {
  budget = idle.sum(resource => Int(resource.size))
  now = MonotonicTime.distant_past()
  var planner = Planner<Int>.new(budget)
  for key, resource in idle {
    (use, _) = planner.begin_use(key, resource.size, 1s * resource.seconds, now)
    _ = planner.end_use(use, now)
  }

  _ = planner.begin_use(idle.size, budget * percent / 200, 1s, now)
  room_left = budget - planner.space_used()
  for key, resource in idle {
    if planner.is_loaded(key) {
      expect room_left >= 0 or resource.size == 0
    } else {
      expect resource.size > room_left
    }
  }
}

// Another key's startup time, as a percentage of the busy key's.
type SlownessPercent = Int where 0 <= it < 500

test "keys that never return don't push out one that has, unless they're far slower to start" (
  period_seconds: u8,
  startup_ms: u8,
  others: List<SlownessPercent>,
  extra_room: u8,
) {
  (period, startup) = (1s + 1s * period_seconds, 1ms + 1ms * startup_ms)
  var planner = Planner<Int>.new(2 + extra_room % 10), next_key = 1
  for count in 0..15 {
    now = MonotonicTime.distant_past() + period * count
    start = touch(edit planner, 0, startup, now)

    // Its second use records its first gap.
    if count >= 2 { expect start == :warm }
    for percent in others {
      _ = touch(edit planner, next_key, startup * percent / 100, now + period / 2)
      next_key += 1
    }
  }
}

// Waits until a time, and makes a use of size 1 that ends at once.
fn touch(edit planner: Planner<Int>, key: Int, startup: Span, now: MonotonicTime) -> Start {
  while planner.next_wake() is some(wake) and wake <= now { _ = planner.advance(wake) }
  (use, _) = planner.begin_use(key, 1, startup, now)
  _ = planner.end_use(use, now)
  use.start
}
