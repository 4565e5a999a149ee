// What's known of one key, and where it stands in its plan.

import ./histogram { Histogram, Span }
import ./planning { Plan, Settings }

// A preload that finds no room is tried this many times, spread over the time until its expiry.
const preload_tries = 8

pub data History {
  gaps: Histogram,
  plan: Plan,
  // These two are as its latest use reported them.
  size: Size,
  startup: Span,
  // When its last use ended. This means nothing while the key is in use.
  idle_since: MonotonicTime,
}

// The parts of an idle period, in order. Each holds the time at which it ends. A plan with no pause
// goes straight from the first to the last.
pub type Stage = kept(MonotonicTime) | paused(MonotonicTime) | awaited(MonotonicTime) | expired

pub fn History.new(settings: Settings, now: MonotonicTime) -> History {
  gaps = Histogram.new()
  History {
    plan: planning.plan_for(gaps, 0s, settings),
    gaps,
    size: 0,
    startup: 0s,
    idle_since: now,
  }
}

pub fn History.expiry(self) -> MonotonicTime { @idle_since + @plan.expire_after }

pub fn History.stage_at(self, now: MonotonicTime) -> Stage {
  expiry = @expiry()
  if now >= expiry { return :expired }
  pause = @plan.pause else return :kept(expiry)
  unload_at = @idle_since + pause.unload_after
  preload_at = @idle_since + pause.preload_after
  if now < unload_at {
    :kept(unload_at)
  } else if now < preload_at {
    :paused(preload_at)
  } else {
    :awaited(expiry)
  }
}

// When to try again after a preload has found no room. After the last try, it's the expiry.
pub fn History.next_try(self, now: MonotonicTime) -> MonotonicTime {
  pause = @plan.pause else panic("only a plan with a pause has a preload")
  interval = (@plan.expire_after - pause.preload_after) / preload_tries + 1us
  min(now + interval, @expiry())
}
