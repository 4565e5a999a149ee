// Learns each key's pattern of idle gaps, and decides when to unload its resource and when to load
// it again ahead of the next use.
//
// A Planner reads no clock and loads nothing itself. You tell it of each use and of the time, and
// carry out the actions that it returns, in order.

pub module

part src/planner/loads, src/planner/room, src/planner/rules, src/planner/saves, src/planner/timers

import bytes { Anywhere, Bytes }
import ./src/caller { Caller, Report }
import ./src/histogram
import ./src/history { History }
import ./src/keyed_queue { KeyedQueue, has_no_repeats }
import ./src/planning
import ./src/pool { Pool }
import ./src/ranking { Ranking, total_saving, total_size }
import ./src/save_format { SavedKey }

pub type Span = histogram.Span          // A Duration that isn't negative.
pub type Capacity = histogram.Capacity  // A u32 that's at least 1.
pub type Percent = planning.Percent     // An Int from 0 to 100.
pub type Lifetime = planning.Lifetime   // A Duration that's longer than zero.
pub type Settings = planning.Settings
pub type Plan = planning.Plan
pub type Pause = planning.Pause
pub type Policy = planning.Policy
pub type Start = pool.Start
pub type Counts = pool.Counts
pub type Use<K: Key + Copy + Owned> = pool.Use<K>
pub type Load<K: Key + Copy + Owned> = pool.Load<K>
pub type LoadId = pool.LoadId
pub type BadSave = save_format.BadSave

// A load is for a use that's waiting, and a preload is for one that's expected. An unload names the
// load or preload that it ends.
pub type Action<K: Key + Copy + Owned> = load(Load<K>) | preload(Load<K>) | unload(Load<K>)

Action<K: Key + Copy + Owned + Shown> is Shown {
  fn text(self) -> LogLine {
    match self {
      :load(load) => "load {load.key} #{load.id.number}"
      :preload(load) => "preload {load.key} #{load.id.number}"
      :unload(load) => "unload {load.key} #{load.id.number}"
    }
  }
}

// Why a resource is unloaded. Only `forget` unloads on request.
type Cause = plan | lifetime | space | request

// The use isn't open in this planner. It has already been ended, or another planner began it.
pub data AlreadyEnded {}

AlreadyEnded is Shown {
  fn text(self) -> Text { "this use has already ended, or belongs to another planner" }
}

// A key can't be forgotten while it's in use.
pub data InUse {}

InUse is Shown {
  fn text(self) -> Text { "this resource is in use" }
}

pub type Planner<K: Key + Copy + Owned> {
  pub readonly budget: Size,
  settings: Settings,
  // The latest time that any call has given.
  now: MonotonicTime,
  pool: Pool<K>,
  histories: Map<K, History>,
  // When each idle key next needs attention.
  timers: KeyedQueue<K, MonotonicTime>,
  // When the lifetime is over of each load that no open use names.
  lifetimes: KeyedQueue<K, MonotonicTime>,
  // The resources that may be unloaded to make room.
  ranking: Ranking<K>,
  // A caller who has made every call so far, and carried out their actions in order.
  caller: ProofOnly<Caller<K>>,
}
  claim not @caller.is_harmed and @caller.budget == @budget and @caller.now == @now
  claim @caller.space() == @pool.space_used
  claim every key: K { @caller.held.get(key) == @pool.resource(key) }
  claim every number: Int {
    if @caller.seen.has(number) { number < @pool.load_count }
  }
  claim every key, known in @histories {
    @caller.reports.get(key) == Report { size: known.size, startup: known.startup }
  }
  claim every key: K {
    if @pool.resource(key) is some(resource) {
      @histories.get(key) is some(known)
        and known.ready_at == resource.ready_at
        and known.size == resource.size
    }
  }
  // Of the three queues that bring unloads, only `lifetimes` can hold a key that's in use.
  claim every key: K {
    if @pool.is_in_use(key) { not @timers.has(key) and not @ranking.has(key) }
  }
  claim every key: K { @lifetimes.priority(key) == @lifetime_end(key) }
  claim every key: K { @ranking.has(key) == @pool.is_evictable(key) }
  claim @ranking.is_fresh(@histories, @now)
  claim every _, known in @histories {
    follows_default_rule(known.schedule.plan, known.gaps.gap_count(), @settings)
  }
  claim every _, known in @histories { known.gaps.gap_count() <= @settings.max_gaps }
  claim every method { @budget == old @budget and @settings == old @settings }
  claim every method except [begin_use, record_use, end_use] { @pool.has_same_uses(old @pool) }
  claim every method except [begin_use, record_use, catch_up] {
    @caller.waiting_for == (old @caller).waiting_for
  }
  // Only a use records a gap, so nothing else can take a key off the default policy.
  claim every method except [begin_use, record_use] {
    @has_no_new_gaps(old self) and @keeps_gaps_of_keys_in_use(old self)
  }
  // Only the passing of time leaves an unused load past its lifetime.
  claim every method except [move_to] {
    if (old self).has_none_outlived() { @has_none_outlived() }
  }
  // An unload on request needs no other cause, so no other call may pass for one.
  claim every method except [forget] { Planner.unload(cause: :request) never called }
  // A lost load may be one that's in use. report_lost claims that it leaves the others alone.
  claim every method except [report_lost] { @keeps_loads_in_use(old self) }

// Which resources go for space is judged in make_room, so nothing may go round it.
claim never uses Planner.unload except [
  Planner.end_lifetimes,
  Planner.run_timer,
  Planner.make_room,
  Planner.forget,
]

// A load only goes by an unload or a loss.
claim never uses Pool.release except [Planner.unload, Planner.report_lost]

// The budget is in the same unit as the sizes that you report, such as bytes or connections.
pub fn Planner.new(budget: Size, settings: Settings = Settings {}) -> Planner<K> {
  claim result.budget == budget and result.settings == settings and result.counts() == Counts {}
  claim identical(result.caller, Caller<K>.new(budget))
  claim every use: Use<K> { not result.pool.is_open(use) }

  Planner {
    budget,
    settings,
    now: MonotonicTime.distant_past(),
    pool: Pool.new(),
    histories: Map(),
    timers: KeyedQueue.new(),
    lifetimes: KeyedQueue.new(),
    ranking: Ranking.new(),
    caller: proof_only(Caller<K>.new(budget)),
  }
}

// Makes a planner that has learned what's in a save, and has nothing loaded. The age is how long
// ago the save was made, and counts as zero if it's negative. `now` may be on an unrelated clock.
pub fn Planner.restore<K: Key + Copy + Owned + Bytes<Anywhere>>(
  save: [u8],
  age: Duration,
  now: MonotonicTime,
  budget: Size,
  settings: Settings = Settings {},
) -> Planner<K> fails BadSave uses Random {
  claim if succeeds { result.is_unused(budget, settings) }

  Planner<K>.from_saved(save_format.decode<K>(save), age, now, budget, settings)
}

// Reports that a resource is being used, which keeps it loaded until you pass the Use to end_use.
// Uses of one key may overlap. If the use is cold, the actions include its load. If the old load's
// lifetime is over and no open use names it, the use is cold, and that load is unloaded first.
pub fn Planner.begin_use(
  edit self,
  key: K,
  size: Size,
  startup: Span,
  now: MonotonicTime,
) -> (Use<K>, List<Action<K>>) uses Random {
  // This many actions come before the use begins, and each ends a lifetime.
  spec ended = (old @lifetimes).keys_up_to(max(old @now, now)).size

  claim ended <= result.1.size and (old self).only_end_lifetimes(result.1[..ended], @now)
  claim @unloads_none_in_use(result.1[ended..])
  claim @preloads_within_budget(result.1[ended..]) and @loads_only_for_uses(result.1[ended..])
  claim @is_loaded(key) and @caller.waiting_for is none
  claim @has_none_outlived()
  claim identical(
    @caller,
    (old @caller).at(now)
      .carry_out(result.1[..ended])
      .begin_use(result.0.load, size, startup)
      .carry_out(result.1[ended..]),
  )
  claim result.0.key == key and result.0.load.key == key
  claim result.0.number == old @pool.use_count and @pool.is_open(result.0)
  claim every use: Use<K> {
    @pool.is_open(use) == ((old @pool).is_open(use) or use.is_same_as(result.0))
  }

  claim result.0.start
    == if (old self).is_outlived(key, @now) {
      Start.cold
    } else {
      (old @caller).at(now).start_of(key)
    }

  claim pool.is_counted_once((old self).counts(), @counts(), result.0.start)
  claim @gap_count(key) == (old self).gap_count_after_use(key)
  claim every other: K {
    other == key or @gap_count(other) <= (old self).gap_count(other)
  }

  // The use is recorded between advance's two steps, so that it can't be given a load whose
  // lifetime is over, but keeps one that its plan was about to unload. Each step has its own list,
  // since the claims have the caller carry out one before the use begins, and the other after.
  @move_to(now)
  unloads = @end_lifetimes()
  use = @record_use(key, size, startup)
  prove @keeps_loads_in_use(old self)
  prove @has_none_outlived()
  spec caller_with_use = @caller
  var actions = List<Action<K>>()
  @catch_up(cold_load: if use.start == :cold { use.load } else { none }, actions: edit actions)
  prove identical(@caller, caller_with_use.carry_out(actions))
  prove (unloads + actions)[..ended] == unloads and (unloads + actions)[ended..] == actions
  (use, unloads + actions)
}

// Reports that a use is over. The key's idle period begins when the last of its uses ends.
pub fn Planner.end_use(edit self, use: Use<K>, now: MonotonicTime) -> List<Action<K>>
    fails AlreadyEnded {
  claim fails == not (old @pool).is_open(use)
  claim @counts() == (old self).counts()
  claim if succeeds {
    @unloads_none_in_use(result)
      and @preloads_within_budget(result)
      and @loads_only_for_uses(result)
      and not @pool.is_open(use)
      and @has_none_outlived()
      and identical(@caller, (old @caller).at(now).carry_out(result))
  } else {
    identical(self, old self)
  }

  claim every other: Use<K> {
    @pool.is_open(other) == ((old @pool).is_open(other) and not other.is_same_as(use))
  }

  if not @pool.is_open(use) { fail AlreadyEnded {} }
  @move_to(now)
  @pool.end_use(use)
  if not @pool.is_in_use(use.key) {
    edit known = @histories[use.key]
    known.set_idle(0s, @now)

    // There's nothing to do until the first stage ends, unless the plan skips that stage.
    @timers.set(use.key, if known.stage_at(@now) is :kept(until) { until } else { @now })
  }

  queue_load(use.key, @pool, @settings, @now, edit @lifetimes, edit @ranking)
  @advance(now)
}

// Returns the actions that have come due. If it's called late, it skips those that no longer help.
pub fn Planner.advance(edit self, now: MonotonicTime) -> List<Action<K>> {
  claim @unloads_none_in_use(result)
  claim @preloads_within_budget(result) and @loads_only_for_uses(result)
  claim identical(@caller, (old @caller).at(now).carry_out(result))
  claim @has_none_outlived()

  @move_to(now)
  var actions = @end_lifetimes()
  @catch_up(cold_load: none, actions: edit actions)
  actions
}

// Reports that a load failed, or that a resource went away by itself, as a connection may. Its
// space is freed and its next use is cold. Uses that are open still have to be ended, and don't
// keep a replacement past its lifetime, so begin a new one before you use that. Nothing changes
// unless this load is the one now held, so a report may be late or repeated.
pub fn Planner.report_lost(edit self, load: Load<K>) {
  claim if (old @caller).holds(load) {
    not @is_loaded(load.key) and identical(@caller, (old @caller).lose(load.key))
  } else {
    identical(self, old self)
  }

  claim @pool.differs_only_at(load.key, old @pool)
  claim identical(@histories, old @histories) and identical(@timers, old @timers)

  if @pool.id_of(load.key) != load.id { return }
  _ = release_load(load.key, edit @pool, edit @lifetimes, edit @ranking)
  @caller = proof_only(@caller.lose(load.key))
}

// Unloads a resource that won't be used again, and drops what was learned about its key.
pub fn Planner.forget(edit self, key: K) -> List<Action<K>> fails InUse {
  claim fails == (old self).is_in_use(key)
  claim @pool.differs_only_at(key, old @pool)
  claim if succeeds {
    @unloads_none_in_use(result)
      and @preloads_within_budget(result)
      and @loads_only_for_uses(result)
      and not @is_loaded(key)
      and identical(@caller, (old @caller).carry_out(result))
  } else {
    identical(self, old self)
  }

  if @pool.is_in_use(key) { fail InUse {} }
  var actions = List<Action<K>>()
  @unload(key, :request, edit actions)
  @drop_history(key)
  actions
}

// Returns what has been learned, for you to store and later pass to restore. A key that's in use is
// saved as if its uses had just ended.
pub fn Planner.save<K: Key + Copy + Owned + Bytes<Anywhere>>(self, now: MonotonicTime) -> List<u8> {
  save_format.encode(@saved_keys(max(@now, now)))
}

// When to call advance, unless another call comes first. It's none if nothing is planned.
pub fn Planner.next_wake(self) -> MonotonicTime? {
  claim every key: K {
    if @lifetime_end(key) is some(end) { result is some(wake) and wake <= end }
  }

  timer = @timers.lowest_priority()
  lifetime_end = @lifetimes.lowest_priority() else return timer
  min(timer else lifetime_end, lifetime_end)
}

// The plan for a key's current idle period, or for its next one if it's in use.
pub fn Planner.plan(self, key: K) -> Plan {
  claim follows_default_rule(result, @gap_count(key), @settings)

  @histories.get(key)?.schedule.plan else planning.default_plan(@settings)
}

// How many of a key's idle gaps are on record.
pub fn Planner.gap_count(self, key: K) -> Size {
  if @histories.get(key) is some(known) { known.gaps.gap_count() } else { 0 }
}

// How many uses have been warm, still loading and cold.
pub fn Planner.counts(self) -> Counts { @pool.counts }

// The total size of the resources that are loaded or loading.
pub fn Planner.space_used(self) -> i128 { @pool.space_used }

// Whether a resource is loaded or loading.
pub fn Planner.is_loaded(self, key: K) -> Bool { @pool.is_loaded(key) }

pub fn Planner.is_in_use(self, key: K) -> Bool { @pool.is_in_use(key) }
