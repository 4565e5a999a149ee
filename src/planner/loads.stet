// How the planner's records change as a load begins, is used and goes.

part of warmup

// A key's first use has no gap before it, and nor does one that overlaps another.
fn Planner.record_use(edit self, key: K, size: Size, startup: Span) -> Use<K> {
  claim identical(@caller, (old @caller).begin_use(result.load, size, startup))
  claim result.key == key and result.load.key == key
  claim result.number == old @pool.use_count and @is_loaded(key)
  claim result.start == (old @caller).start_of(key)
  claim if result.start == :cold { result.load.id.number == old @pool.load_count }
  claim pool.is_counted_once((old self).counts(), @counts(), result.start)
  claim @gap_count(key) == (old self).gap_count_after_use(key)
  claim every other: K {
    other == key or @gap_count(other) == (old self).gap_count(other)
  }

  claim every use: Use<K> {
    @pool.is_open(use) == ((old @pool).is_open(use) or use.is_same_as(result))
  }

  claim @is_in_use(key) and @pool.differs_only_at(key, old @pool)
  claim @pool.has_same_uses_apart_from(key, old @pool)

  claim @caller.waiting_for == (if result.start == :cold { result.load } else { none })

  @timers.remove(key)
  @lifetimes.remove(key)
  @ranking.remove(key)
  ends_gap = @histories.has(key) and not @pool.is_in_use(key)
  edit known = @histories.get_or_insert_by(key, () => History.new(@settings, @now))
  if ends_gap { known.gaps.record(known.idle_at(@now), @settings.max_gaps) }
  known.set_latest_use(@pool.use_count, size, startup, @settings)
  if not @pool.is_loaded(key) { known.begin_load(@now) }
  use = @pool.begin_use(key, size, startup, @now)
  @caller = proof_only(@caller.begin_use(use.load, size, startup))
  use
}

// Every preload is made here, and its caller has to prove that it's due and that it fits.
fn Planner.preload(edit self, key: K, edit actions: List<Action<K>>) {
  proved require @is_awaited(key) and @pool.space_used + @histories[key].size <= @budget
  claim @pool.space_used == old @pool.space_used + (old @histories)[key].size
  claim every other: K {
    @is_loaded(other) == (other == key or (old self).is_loaded(other))
  }

  claim unloaded(actions) == unloaded(old actions)
  claim every other: K {
    other == key or identical(@histories.get(other), (old @histories).get(other))
  }

  claim @keeps_rules_on_actions(old self, old actions, actions)

  edit known = @histories[key]
  known.begin_load(@now)
  id = @pool.preload(key, known.size, @now, known.ready_at)
  actions.push(:preload(Load { key, id }))
  @caller = proof_only(@caller.after(:preload(Load { key, id })))
  @timers.set(key, known.expiry())
  queue_load(key, @pool, @settings, @now, edit @lifetimes, edit @ranking)
}

// Every unload is made here, and its caller has to prove that there's cause for it.
fn Planner.unload(edit self, key: K, cause: Cause, edit actions: List<Action<K>>) {
  proved require @has_cause(key, cause) and (cause == :lifetime or not @pool.is_in_use(key))
  claim @keeps_rules_on_actions(old self, old actions, actions)
  claim not @is_loaded(key) and @pool.differs_only_at(key, old @pool)
  claim if (old self).is_loaded(key) { unloaded(actions) == unloaded(old actions) + [key] }
  claim if (old @pool).id_of(key) is some(id) {
    actions == old actions + [Action<K>.unload(Load { key, id })]
  }

  if release_load(key, edit @pool, edit @lifetimes, edit @ranking) is some(id) {
    actions.push(:unload(Load { key, id }))
    @caller = proof_only(@caller.after(:unload(Load { key, id })))
  }
}

// Puts a key's load in each queue from which it may now be unloaded. This and release_load take the
// planner's fields, since its claims don't hold partway through a change.
fn queue_load<K: Key + Copy + Owned>(
  key: K,
  held: Pool<K>,
  settings: Settings,
  now: MonotonicTime,
  edit lifetimes: KeyedQueue<K, MonotonicTime>,
  edit evictable: Ranking<K>,
) {
  if settings.lifetime is some(lifetime) and held.unused_load_began_at(key) is some(began_at) {
    lifetimes.set(key, began_at + lifetime)
  }

  if held.is_evictable(key) { evictable.add(key, now) }
}

// Removes every record of a key's load, and returns which that was, or none if it had none.
fn release_load<K: Key + Copy + Owned>(
  key: K,
  edit held: Pool<K>,
  edit lifetimes: KeyedQueue<K, MonotonicTime>,
  edit evictable: Ranking<K>,
) -> LoadId? {
  lifetimes.remove(key)
  evictable.remove(key)
  held.release(key)
}

spec fn Planner.has_cause(self, key: K, cause: Cause) -> Bool {
  known = @histories.get(key) else return cause == :request
  match cause {
    :plan => known.stage_at(@now) is :paused(_) | :expired
    :lifetime => @is_outlived(key, @now)
    :space => @pool.is_evictable(key)
    :request => true
  }
}
