// What's known of one key, and where it stands in its plan.

import ./histogram { Bin, Histogram, Span }
import ./planning { Plan, Settings }

// A preload that finds no room is tried this many times, spread over the time until its expiry.
const preload_tries = 8

pub data History {
  gaps: Histogram,
  plan: Plan,
  // The number of its latest use, and what that use reported.
  latest_use: Size,
  size: Size,
  startup: Span,
  // When its last use ended. This means nothing while the key is in use.
  idle_since: MonotonicTime,
}

// The parts of an idle period, in order. Each holds the time at which it ends. A plan with no pause
// goes straight from the first to the last.
pub type Stage = kept(MonotonicTime) | paused(MonotonicTime) | awaited(MonotonicTime) | expired

pub fn History.new(settings: Settings, now: MonotonicTime) -> History {
  gaps = Histogram.new()
  History {
    plan: planning.plan_for(gaps, 0s, settings),
    gaps,
    latest_use: 0,
    size: 0,
    startup: 0s,
    idle_since: now,
  }
}

pub fn History.expiry(self) -> MonotonicTime { @idle_since + @plan.expire_after }

pub fn History.stage_at(self, now: MonotonicTime) -> Stage {
  expiry = @expiry()
  if now >= expiry { return :expired }
  pause = @plan.pause else return :kept(expiry)
  unload_at = @idle_since + pause.unload_after
  preload_at = @idle_since + pause.preload_after
  if now < unload_at {
    :kept(unload_at)
  } else if now < preload_at {
    :paused(preload_at)
  } else {
    :awaited(expiry)
  }
}

// When to try again after a preload has found no room. After the last try, it's the expiry.
pub fn History.next_try(self, now: MonotonicTime) -> MonotonicTime {
  pause = @plan.pause else panic("only a plan with a pause has a preload")
  interval = (@plan.expire_after - pause.preload_after) / preload_tries + 1us
  min(now + interval, @expiry())
}

// The startup time that having the resource loaded is expected to save. That's its startup time,
// multiplied by the chance that its next use comes before the plan unloads it anyway.
pub fn History.expected_saving(self, now: MonotonicTime) -> Duration {
  claim result == @saving_at(now)

  (:kept(until) | :awaited(until)) = @stage_at(now) else return 0s
  if @plan.policy == :default { return @startup / 2 }

  // One is added for a gap that's longer than any so far, so a short record is trusted less.
  possible = @bins_ahead(now)
  gap_count = possible.sum(bin => Int(bin.count)) + 1
  in_time = possible.sum(bin => if @idle_since + bin.start() < until { Int(bin.count) } else { 0 })
  micros = @startup.micros().mul_div(in_time, gap_count, :down) else panic("a chance is under 1")
  micros * 1us
}

// When the expected saving may next change, which is at the end of the stage or of a bin.
pub fn History.next_review(self, now: MonotonicTime) -> MonotonicTime? {
  claim if result is some(review) { now < review }
  claim every later: MonotonicTime {
    if now <= later and (result is not some(review) or later < review) {
      @saving_at(later) == @saving_at(now)
    }
  } by {
    if now <= later and (result is not some(review) or later < review) {
      same_saving(self, now, later)
    }
  }

  (:kept(until) | :paused(until) | :awaited(until)) = @stage_at(now) else return none
  stage_end = min(until, @expiry())
  if @plan.policy == :default { return stage_end }
  bin = @bins_ahead(now).first() else return stage_end
  min(@idle_since + bin.end(), stage_end)
}

// The bins in which the current gap could still end.
fn History.bins_ahead(self, now: MonotonicTime) -> [Bin] {
  claim result == @possible_at(now)

  proof histogram.bins_end_in_order(@gaps)
  passed = @gaps.bins.partition_point(bin => @idle_since + bin.end() <= now)
  prove @gaps.bins[..passed].filter(bin => now < @idle_since + bin.end()) == []
  @gaps.bins[passed..]
}

// The expected saving, as NOTES.md defines it.
pub spec fn History.saving_at(self, now: MonotonicTime) -> Duration {
  opaque

  claim 0s <= result <= @startup

  (:kept(until) | :awaited(until)) = @stage_at(now) else return 0s
  if @plan.policy == :default { return @startup / 2 }
  possible = @possible_at(now)
  in_time = possible.sum(bin => if @idle_since + bin.start() < until { Int(bin.count) } else { 0 })
  (@startup.micros() * in_time / (possible.sum(bin => Int(bin.count)) + 1)) * 1us
}

// How long it is until this idle period has outlasted every gap on record.
pub spec fn History.time_left(self, now: MonotonicTime) -> Duration {
  longest = @gaps.bins.last() else return 0s
  max(@idle_since + longest.end() - now, 0s)
}

spec fn History.possible_at(self, now: MonotonicTime) -> [Bin] {
  opaque
  @gaps.bins.filter(bin => now < @idle_since + bin.end())
}

// No gap is ruled out until the first of the possible bins has ended.
proof fn same_bins_possible(known: History, now: MonotonicTime, later: MonotonicTime) {
  require now <= later
  require known.possible_at(now).first() is not some(bin) or later < known.idle_since + bin.end()
  claim known.possible_at(later) == known.possible_at(now)

  histogram.bins_end_in_order(known.gaps)
  prove every bin in known.gaps.bins {
    (later < known.idle_since + bin.end()) == (now < known.idle_since + bin.end())
  }
}

proof fn same_saving(known: History, now: MonotonicTime, later: MonotonicTime) {
  require now <= later and known.stage_at(later) == known.stage_at(now)
  require known.plan.policy == :default
    or known.possible_at(now).first() is not some(bin)
    or later < known.idle_since + bin.end()
  claim known.saving_at(later) == known.saving_at(now)

  if known.plan.policy != :default { same_bins_possible(known, now, later) }
}
