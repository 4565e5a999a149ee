// Times the wakes for one window of hourly preloads that can't fit, while small resources are idle.
//
// Its arguments are the number of hourly keys, the number of idle resources, the budget, and the
// size of a use that's open throughout.

import warmup { Planner, Span }

const hourly_size = 100_000

// Calls advance at each wake up to a time, and returns how many wakes and preloads there were.
fn wait_until(edit planner: Planner<Text>, time: MonotonicTime) -> (Int, Int) {
  var wake_count = 0, preload_count = 0
  while planner.next_wake() is some(wake) and wake <= time {
    wake_count += 1
    preload_count += planner.advance(wake).count(action => action is :preload(_))
  }

  (wake_count, preload_count)
}

fn wait_and_touch(
  edit planner: Planner<Text>,
  key: Text,
  size: Size,
  startup: Span,
  now: MonotonicTime,
) {
  _ = wait_until(edit planner, now)
  (use, _) = planner.begin_use(key, size, startup, now)
  _ = planner.end_use(use, now)
}

fn main() -> u8 {
  numbers = Env.args().map(arg => Size.of(try arg.to_int()))
  [some(hourly_count), some(idle_count), some(budget), some(open_size)] = numbers else {
    Log.line("give the number of hourly keys and of idle ones, the budget, and an open use's size")
    return 2
  }

  var planner = Planner<Text>.new(budget)
  midnight = Clock.monotonic()
  for hour in 0..=10 {
    for key in 0..hourly_count {
      wait_and_touch(edit planner, "hourly-{key}", hourly_size, 20s, midnight + 1h * hour)
    }
  }

  _ = wait_until(edit planner, midnight + 10h + 51m)
  _ = planner.begin_use("open", open_size, 20s, midnight + 10h + 51m)
  for key in 0..idle_count {
    wait_and_touch(edit planner, "idle-{key}", 1, 1s, midnight + 10h + 52m)
  }

  start = Clock.monotonic()
  (wake_count, preload_count) = wait_until(edit planner, midnight + 12h)
  elapsed = Clock.monotonic() - start
  Console.print("{elapsed.ms()} ms for {wake_count} wakes and {preload_count} preloads")
  0
}
