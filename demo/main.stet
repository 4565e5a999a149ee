// Replays a week of calls to four functions, first with a plain keep-alive and then with learned
// windows, and compares the two.

import random
import unicode
import warmup { Action, Plan, Planner, Settings }

table Function | megabytes: Size | startup: Duration {
  report       | 600             | 20s
  sync         | 200             | 4s
  importer     | 400             | 8s
  search       | 300             | 2s
}

const budget = 1024
const week = 24h * 7
const call_length = 1s

data Call { function: Function, time: Duration }

fn gap_before(function: Function, call_number: Int, edit rng: random.Rng) -> Duration {
  match function {
    :report => 1h
    :sync => 14m + 1s * rng.below(120)
    :importer => if call_number % 4 == 0 { 3h } else { 30s + 1s * rng.below(60) }
    :search => 1s * rng.below(1800)
  }
}

fn make_calls() -> List<Call> {
  var rng = random.new(1), calls = List<Call>()
  for function in Function.all {
    var time = 0s, call_number = 0
    while time < week {
      calls.push(Call { function, time })
      call_number += 1
      time += gap_before(function, call_number, edit rng)
    }
  }

  calls.sorted_by(call => call.time)
}

// Stands in for the code that would start and stop the functions.
type Host { loaded_at: Map<Function, MonotonicTime> = Map(), time_loaded: Duration = 0s }

fn Host.carry_out(edit self, actions: [Action<Function>], now: MonotonicTime) {
  for action in actions {
    match action {
      :load(load) | :preload(load) => @loaded_at[load.key] = now
      :unload(load) => {
        since = @loaded_at.swap_remove(load.key) else panic("only what's loaded is unloaded")
        @time_loaded += now - since
      }
    }
  }
}

// A live program would sleep until each wake.
fn Host.wait_until(edit self, edit planner: Planner<Function>, time: MonotonicTime) {
  while planner.next_wake() is some(wake) and wake <= time {
    @carry_out(planner.advance(wake), wake)
  }
}

// Makes the calls one at a time, and returns a row of results.
fn replay(title: Str, edit planner: Planner<Function>, calls: [Call]) -> List<Text> {
  start = Clock.monotonic()
  var host = Host {}, now = start
  for call in calls {
    function = call.function
    now = max(now, start + call.time)
    host.wait_until(edit planner, now)
    (use, actions) = planner.begin_use(function, function.megabytes, function.startup, now)
    host.carry_out(actions, now)

    now += call_length + (if use.start == :warm { 0s } else { function.startup })
    host.wait_until(edit planner, now)
    host.carry_out(planner.end_use(use, now), now)
  }

  host.wait_until(edit planner, now + 24h)
  counts = planner.counts()
  [title, "{counts.warm}", "{counts.loading}", "{counts.cold}", "{host.time_loaded / 1h}"]
}

fn describe(function: Function, plan: Plan) -> List<Text> {
  [
    function.name,
    plan.policy.name,
    plan.pause.map(pause => in_minutes(pause.unload_after)) else "-",
    plan.pause.map(pause => in_minutes(pause.preload_after)) else "-",
    in_minutes(plan.expire_after),
  ]
}

fn in_minutes(time: Duration) -> Text { "{(time.float_seconds() / 60.0).to_fixed(1)} min" }

fn main() {
  calls = make_calls()

  // No key gets this many gaps in a week, so they all keep the default policy.
  var plain = Planner<Function>.new(budget, Settings { min_gaps: 10_000, max_gaps: 10_000 })
  var learning = Planner<Function>.new(budget)
  var results: List<List<Text>> = [["", "warm", "loading", "cold", "hours loaded"]]
  results.push(replay("keep-alive", edit plain, calls))
  results.push(replay("learned", edit learning, calls))

  var plans: List<List<Text>> = [["", "policy", "unload", "preload", "expire"]]
  plans += Function.all.map(function => describe(function, learning.plan(function)))
  Console.print(unicode.format_table(plans, [:left, :left, :right, :right, :right]))
  Console.print(unicode.format_table(results, [:left, :right, :right, :right, :right]))
}
