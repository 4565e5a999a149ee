// Times a planner with many keys, of which half are periodic and half come at random.
//
// Its arguments are the number of keys, and the budget as a percentage of their total size.

import random
import warmup { Planner }

const uses_per_key = 40

data Arrival { time: MonotonicTime, key: Int }

fn is_earlier(a: Arrival, b: Arrival) -> Bool { a.time < b.time }

fn gap_for(key: Int, edit rng: random.Rng) -> Duration {
  if key % 2 == 0 { 5m + 1s * (key % 1800) } else { 1ms * rng.below(2_400_000) }
}

fn size_of(key: Int) -> Size { 1 + key % 19 }

fn main() -> u8 {
  numbers = Env.args().map(arg => Size.of(try arg.to_int()))
  [some(key_count), some(percent)] = numbers else {
    Log.line("give the number of keys, and the budget as a percentage")
    return 2
  }

  names = List.filled_by(key_count, key => "resource-{key}")
  var planner = Planner<Text>.new(key_count * 10 * percent / 100)
  var rng = random.new(1), arrivals = Heap<Arrival>(), action_count = 0
  start = Clock.monotonic()
  for key in 0..key_count {
    arrivals.push(Arrival { time: start + 1ms * rng.below(1_200_000), key }, is_earlier)
  }

  for _ in 0..key_count * uses_per_key {
    Arrival { time, key } = arrivals.pop(is_earlier) else panic("every key has a next use")
    while planner.next_wake() is some(wake) and wake <= time {
      action_count += planner.advance(wake).size
    }

    (use, actions) = planner.begin_use(names[key], size_of(key), 1s + 1s * (key % 7), time)
    action_count += actions.size + planner.end_use(use, time).size
    arrivals.push(Arrival { time: time + gap_for(key, edit rng), key }, is_earlier)
  }

  Console.print("{planner.counts()}, {action_count} actions, in {Clock.monotonic() - start}")
  0
}
