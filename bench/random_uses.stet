// Times uses that come at random, whose gaps have no pattern and so take the longest to judge. It
// never advances the planner or runs short of space, so that wakes don't hide the cost of a use.
//
// Its arguments are the number of keys, the number of uses that they share, the longest time
// between two uses in milliseconds, and `max_gaps`.

import random
import warmup { Capacity, Planner, Settings }

const budget = 1_000_000

fn main() -> u8 {
  numbers = Env.args().map(arg => Capacity.of(try arg.to_int()))
  [some(key_count), some(use_count), some(longest_ms), some(max_gaps)] = numbers else {
    Log.line("give the number of keys and of uses, the most milliseconds apart, and max_gaps")
    return 2
  }

  settings = Settings { min_gaps: min(Settings {}.min_gaps, max_gaps), max_gaps }
  var planner = Planner<Int>.new(budget, settings)
  var rng = random.new(1), action_count = 0
  start = Clock.monotonic()
  var now = start
  for _ in 0..use_count {
    now += 1ms * rng.below(Int(longest_ms) + 1)
    (use, actions) = planner.begin_use(rng.below(key_count), 1, 1s, now)
    action_count += actions.size + planner.end_use(use, now).size
  }

  Console.print("{planner.counts()}, {action_count} actions, in {Clock.monotonic() - start}")
  0
}
