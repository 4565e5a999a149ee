// What's known of one key, and where it stands in its plan.

import ./histogram { Bin, Histogram, Span }
import ./planning { Schedule, Settings }
import ./save_format { SavedKey }

// A preload that finds no room is tried this many times, spread over its window.
const preload_tries = 8

const clock_start = MonotonicTime.distant_past()

pub data History {
  gaps: Histogram,
  schedule: Schedule,
  // The number of its latest use, which is negative if that came before a restore, and what that
  // use reported.
  latest_use: Int,
  size: Size,
  startup: Span,
  // When its last use ended, measured from `clock_start`. It's negative if that's earlier than any
  // time that the clock can show. This means nothing while the key is in use.
  idle_since: Duration,
  // When the load that the pool holds for it is ready. This means nothing while it isn't loaded.
  ready_at: MonotonicTime,
}

// The parts of an idle period, in order. Each holds the time at which it ends. A plan with no pause
// goes straight from the first to the last.
pub type Stage = kept(MonotonicTime) | paused(MonotonicTime) | awaited(MonotonicTime) | expired

pub fn History.new(settings: Settings, now: MonotonicTime) -> History {
  History {
    gaps: Histogram.new(),
    schedule: Schedule { plan: planning.default_plan(settings) },
    latest_use: 0,
    size: 0,
    startup: 0s,
    idle_since: now - clock_start,
    ready_at: now,
  }
}

pub fn History.restore(
  saved: SavedKey,
  latest_use: Int,
  age: Duration,
  now: MonotonicTime,
  settings: Settings,
) -> History {
  var known = History.new(settings, now)
  known.gaps = Histogram.restore(saved.gaps, settings.max_gaps)
  known.set_latest_use(latest_use, saved.size, saved.startup, settings)
  known.set_idle(saved.idle + max(age, 0s), now)
  known
}

// Keeps what a use reported, and plans the idle period after it from the gaps that are on record.
pub fn History.set_latest_use(
  edit self,
  number: Int,
  size: Size,
  startup: Span,
  settings: Settings,
) {
  @latest_use = number
  @size = size
  @startup = startup
  @schedule = planning.schedule_for(@gaps, startup, settings)
}

pub fn History.begin_load(edit self, now: MonotonicTime) { @ready_at = now + @startup }

// Says how long it has been idle at this time.
pub fn History.set_idle(edit self, idle: Span, now: MonotonicTime) {
  claim @idle_at(now) == idle

  @idle_since = now - clock_start - idle
}

// How long it has been idle at this time.
pub fn History.idle_at(self, now: MonotonicTime) -> Duration { now - clock_start - @idle_since }

// When it has been idle for this long, or the clock's start if that's later.
pub fn History.time_at(self, idle: Duration) -> MonotonicTime { clock_start + (@idle_since + idle) }

pub fn History.expiry(self) -> MonotonicTime { @time_at(@schedule.plan.expire_after) }

pub fn History.stage_at(self, now: MonotonicTime) -> Stage {
  expiry = @expiry()
  if now >= expiry { return :expired }
  pause = @schedule.plan.pause else return :kept(expiry)
  unload_at = @time_at(pause.unload_after)
  preload_at = @time_at(pause.preload_after)
  if now < unload_at {
    :kept(unload_at)
  } else if now < preload_at {
    :paused(preload_at)
  } else {
    :awaited(expiry)
  }
}

// When its stage ends or, once it has expired, when it's to be forgotten. It's none after that.
pub fn History.next_change(self, now: MonotonicTime, settings: Settings) -> MonotonicTime? {
  if @stage_at(now) is :kept(until) | :paused(until) | :awaited(until) { return until }
  forget_at = @time_at(settings.forget_after)
  if now < forget_at { forget_at } else { none }
}

pub fn History.is_in_preload_window(self, now: MonotonicTime) -> Bool {
  @stage_at(now) is :awaited(_) and now < @time_at(@schedule.window_end)
}

// A load that takes its whole lifetime to start would never be ready.
pub fn History.may_preload(self, now: MonotonicTime, settings: Settings) -> Bool {
  if settings.lifetime is some(lifetime) and @startup >= lifetime { return false }
  @is_in_preload_window(now)
}

// When to try again after a preload has found no room. After the last try, it's the expiry.
pub fn History.next_try(self, now: MonotonicTime) -> MonotonicTime {
  pause = @schedule.plan.pause else panic("only a plan with a pause has a preload")
  interval = (@schedule.window_end - pause.preload_after) / preload_tries + 1us
  if @is_in_preload_window(now + interval) { now + interval } else { @expiry() }
}

// The startup time that a load which is ready at this time is expected to save. It only saves any
// if the next use comes before the plan unloads it anyway.
//
// It's inline because making room asks it of many keys, and most return before the sums.
pub inline fn History.expected_saving(
  self,
  now: MonotonicTime,
  ready_at: MonotonicTime,
) -> Duration {
  claim result == @saving_at(now, ready_at)

  (:kept(until) | :awaited(until)) = @stage_at(now) else return 0s

  // A key that has never returned has one chance in ten. From its first gap, the chance is even.
  if @gaps.gap_count() == 0 { return @startup / 10 }
  if @schedule.plan.policy == :default { return @startup / 2 }

  // One is added for a gap that's longer than any so far, so a short record is trusted less.
  possible = @bins_ahead(now)
  gap_count = possible.sum(bin => Int(bin.count)) + 1
  unload_after = @idle_at(until)
  ready_after = (ready_at - clock_start).micros() - @idle_since.micros()
  total = possible.sum(bin => i128(bin.count) * @saved_in(bin, unload_after, ready_after))
  prove total == possible.sum(bin => Int(bin.count) * @micros_saved(bin, ready_at, until))
  prove total / gap_count == @mean_saved(possible, ready_at, until)
  Int(total / gap_count) * 1us
}

// What a use in this bin is spared, which is as much of the load as is done by the bin's end. That
// and `ready_after` are in microseconds, since a Duration that long might be clamped.
fn History.saved_in(self, bin: Bin, unload_after: Duration, ready_after: Int) -> Int {
  if bin.start() >= unload_after { return 0 }
  wait = max(ready_after - bin.end().micros(), 0)
  max(@startup.micros() - wait, 0)
}

// When its load's expected saving may next change, which is at the end of the stage or of a bin.
pub fn History.next_review(self, now: MonotonicTime) -> MonotonicTime? {
  claim if result is some(review) { now < review }
  claim every later: MonotonicTime {
    if now <= later and (result is not some(review) or later < review) {
      @saving_at(later, @ready_at) == @saving_at(now, @ready_at)
    }
  } by {
    if now <= later and (result is not some(review) or later < review) {
      same_saving(self, now, later)
    }
  }

  (:kept(until) | :paused(until) | :awaited(until)) = @stage_at(now) else return none
  stage_end = min(until, @expiry())
  if @schedule.plan.policy == :default { return stage_end }
  bin = @bins_ahead(now).first() else return stage_end
  min(@time_at(bin.end()), stage_end)
}

// The bins in which the current gap could still end.
fn History.bins_ahead(self, now: MonotonicTime) -> [Bin] {
  claim result == @possible_at(now)

  proof histogram.bins_end_in_order(@gaps)
  passed = @gaps.bins.partition_point(bin => @time_at(bin.end()) <= now)
  prove @gaps.bins[..passed].filter(bin => now < @time_at(bin.end())) == []
  @gaps.bins[passed..]
}

// The expected saving, as NOTES.md defines it.
pub spec fn History.saving_at(self, now: MonotonicTime, ready_at: MonotonicTime) -> Duration {
  opaque

  claim 0s <= result <= @startup

  (:kept(until) | :awaited(until)) = @stage_at(now) else return 0s
  if @gaps.gap_count() == 0 { return @startup / 10 }
  if @schedule.plan.policy == :default { return @startup / 2 }
  @mean_saved(@possible_at(now), ready_at, until) * 1us
}

spec fn History.mean_saved(
  self,
  bins: [Bin],
  ready_at: MonotonicTime,
  unload_at: MonotonicTime,
) -> Int {
  claim 0 <= result <= @startup.micros() by {
    total_is_bounded(self, bins, ready_at, unload_at, @startup.micros())
  }

  bins.sum(bin => Int(bin.count) * @micros_saved(bin, ready_at, unload_at))
    / (bins.sum(bin => Int(bin.count)) + 1)
}

spec fn History.micros_saved(
  self,
  bin: Bin,
  ready_at: MonotonicTime,
  unload_at: MonotonicTime,
) -> Int {
  late = (ready_at - @time_at(bin.end())).micros()
  if @time_at(bin.start()) >= unload_at or late >= @startup.micros() { return 0 }
  if late <= 0 { @startup.micros() } else { @startup.micros() - late }
}

// How long it is until this idle period has outlasted every gap on record.
pub spec fn History.time_left(self, now: MonotonicTime) -> Duration {
  longest = @gaps.bins.last() else return 0s
  max(@time_at(longest.end()) - now, 0s)
}

spec fn History.possible_at(self, now: MonotonicTime) -> [Bin] {
  opaque
  @gaps.bins.filter(bin => now < @time_at(bin.end()))
}

proof fn total_is_bounded(
  known: History,
  bins: [Bin],
  ready_at: MonotonicTime,
  unload_at: MonotonicTime,
  most: Int,
) {
  require every bin in bins { known.micros_saved(bin, ready_at, unload_at) <= most }
  claim 0
    <= bins.sum(bin => Int(bin.count) * known.micros_saved(bin, ready_at, unload_at))
    <= bins.sum(bin => Int(bin.count)) * most
  decreases bins.size

  if bins.size > 0 {
    total_is_bounded(known, bins[..bins.size - 1], ready_at, unload_at, most)
  }
}

pub proof fn saves_within_time_left(known: History, now: MonotonicTime) {
  spec ready_at = now + known.startup

  require known.schedule.plan.policy != :default and known.gaps.gap_count() > 0

  claim known.saving_at(now, ready_at) <= known.time_left(now)
    or ready_at == MonotonicTime.distant_future()

  histogram.bins_end_in_order(known.gaps)
  if known.stage_at(now) is :kept(until) | :awaited(until)
      and ready_at < MonotonicTime.distant_future() {
    total_is_bounded(known, known.possible_at(now), ready_at, until, known.time_left(now).micros())
  }
}

// No gap is ruled out until the first of the possible bins has ended.
proof fn same_bins_possible(known: History, now: MonotonicTime, later: MonotonicTime) {
  require now <= later
  require known.possible_at(now).first() is not some(bin) or later < known.time_at(bin.end())
  claim known.possible_at(later) == known.possible_at(now)

  histogram.bins_end_in_order(known.gaps)
  prove every bin in known.gaps.bins {
    (later < known.time_at(bin.end())) == (now < known.time_at(bin.end()))
  }
}

proof fn same_saving(known: History, now: MonotonicTime, later: MonotonicTime) {
  require now <= later and known.stage_at(later) == known.stage_at(now)
  require known.schedule.plan.policy == :default
    or known.possible_at(now).first() is not some(bin)
    or later < known.time_at(bin.end())
  claim known.saving_at(later, known.ready_at) == known.saving_at(now, known.ready_at)

  if known.schedule.plan.policy != :default { same_bins_possible(known, now, later) }
}
