// Judges what's left after room is made, without following how the planner chooses.

import warmup { Planner }

data Resource { size: u8, seconds: u8 }

test "nothing goes that would fit, and a lower resource stays only if it does" (
  idle: List<Resource>,
  percent: u8,
) {
  budget = idle.sum(resource => Int(resource.size))
  now = MonotonicTime.distant_past()
  var planner = Planner<Int>.new(budget)
  for key, resource in idle {
    (use, _) = planner.begin_use(key, resource.size, 1s * resource.seconds, now)
    _ = planner.end_use(use, now)
  }

  _ = planner.begin_use(idle.size, budget * percent / 200, 1s, now)
  room_left = budget - planner.space_used()
  for key, resource in idle {
    if planner.is_loaded(key) {
      expect room_left >= 0 or resource.size == 0
    } else {
      expect resource.size > room_left
    }
  }
}
