// Judges what's left after room is made, without following how the planner chooses.

import warmup { Planner }
import ./helpers { at, touch, wait_and_touch }

data Resource { size: u8, seconds: u8 }

test "nothing goes that would fit, and a lower resource stays only if it does" (
  idle: List<Resource>,
  percent: u8,
) {
  budget = idle.sum(resource => Int(resource.size))
  var planner = Planner<Int>.new(budget)
  for key, resource in idle {
    _ = touch(edit planner, key, 0s, resource.size, 1s * resource.seconds)
  }

  _ = planner.begin_use(idle.size, budget * percent / 200, 1s, at(0s))
  room_left = budget - planner.space_used()
  for key, resource in idle {
    if planner.is_loaded(key) {
      expect room_left >= 0 or resource.size == 0
    } else {
      expect resource.size > room_left
    }
  }
}

// Another key's startup time, as a percentage of the busy key's.
type SlownessPercent = Int where 0 <= it < 500

test "keys that never return don't push out one that has, unless they're far slower to start" (
  period_seconds: u8,
  startup_ms: u8,
  others: List<SlownessPercent>,
  extra_room: u8,
) {
  (period, startup) = (1s + 1s * period_seconds, 1ms + 1ms * startup_ms)
  var planner = Planner<Int>.new(2 + extra_room % 10), next_key = 1
  for count in 0..15 {
    time = period * count
    start = wait_and_touch(edit planner, 0, time, 1, startup).start

    // Its second use records its first gap.
    if count >= 2 { expect start == :warm }
    for percent in others {
      _ = wait_and_touch(edit planner, next_key, time + period / 2, 1, startup * percent / 100)
      next_key += 1
    }
  }
}
