// What the planner does as time passes.

part of warmup

fn Planner.move_to(edit self, now: MonotonicTime) {
  claim identical(@caller, (old @caller).at(now))

  @now = max(@now, now)
  @caller = proof_only(@caller.at(now))
}

// Unloads each load whose lifetime is over, unless an open use names it. An idle key's timer
// becomes due, so that it's tried for a new preload if it's in its window.
fn Planner.end_lifetimes(edit self) -> List<Action<K>> {
  claim every key: K {
    @pool.resource(key)
      == if (old self).is_outlived(key, @now) { none } else { (old @pool).resource(key) }
  }

  claim @has_none_outlived()
  claim result.size == (old @lifetimes).keys_up_to(@now).size
  claim (old self).only_end_lifetimes(result, @now) and @unloads_none_in_use(result)
  claim identical(@caller, (old @caller).carry_out(result))
  claim identical(@histories, old @histories)

  var actions = List<Action<K>>()
  due = @lifetimes.keys_up_to(@now)
  for at, key in due {
    invariant actions.size == at
    invariant (old self).only_end_lifetimes(actions, @now) and @unloads_none_in_use(actions)
    invariant identical(@caller, (old @caller).carry_out(actions))
    invariant @pool.has_same_uses(old @pool)
    invariant every other: K {
      @pool.resource(other) == if due[..at].has(other) { none } else { (old @pool).resource(other) }
    }

    @unload(key, :lifetime, edit actions)
    if not @pool.is_in_use(key) { @timers.set(key, @now) }
    prove every other: K {
      if @pool.is_in_use(other) { not @timers.has(other) }
    }
  }

  actions
}

// Does all else that's due once lifetimes have been ended. A cold use's load comes after the
// unloads that make room for it, and before any preload.
fn Planner.catch_up(edit self, take cold_load: Load<K>?, edit actions: List<Action<K>>) {
  proved require cold_load is not some(load)
    or (@caller.waiting_for == load and @is_in_use(load.key))
  claim @caller.waiting_for == if cold_load is none { (old @caller).waiting_for } else { none }
  claim @keeps_rules_on_actions(old self, old actions, actions)

  wanted = @run_timers(edit actions)
  @shed_excess(edit actions)
  if take cold_load is some(load) {
    @caller = proof_only(@caller.after(:load(load)))
    actions.push(:load(load))
  }

  @preload_all(wanted, edit actions)
}

// Moves each key whose timer is due into the stage that it has reached, and returns those that are
// due to be preloaded.
fn Planner.run_timers(edit self, edit actions: List<Action<K>>) -> List<K> {
  claim @are_awaited(result)
  claim @keeps_rules_on_actions(old self, old actions, actions)

  var wanted = List<K>()
  due = @timers.keys_up_to(@now)
  for at, key in due {
    invariant @are_awaited(wanted)
    invariant every earlier in wanted { not due[at..].has(earlier) }
    invariant @pool.has_same_uses(old @pool)

    if @run_timer(key, edit actions) { wanted.push(key) }
  }

  wanted
}

// Returns true if the key is due to be preloaded. It may forget the key, but changes no history.
fn Planner.run_timer(edit self, key: K, edit actions: List<Action<K>>) -> Bool {
  proved require not @pool.is_in_use(key)
  claim if result { @is_awaited(key) }
  claim Planner.unload(cause: :space) never called
  claim if @is_loaded(key) { (old self).is_loaded(key) }
  claim @pool.differs_only_at(key, old @pool)
  claim every other: K {
    (other == key and not @histories.has(key))
      or identical(@histories.get(other), (old @histories).get(other))
  }

  claim @keeps_rules_on_actions(old self, old actions, actions)

  known = @histories[key]
  if known.may_preload(@now, @settings) and not @pool.is_loaded(key) { return true }
  next_change = known.next_change(@now, @settings)
  if known.stage_at(@now) is :paused(_) | :expired { @unload(key, :plan, edit actions) }

  // The timer stays if the resource is lost, so one that's lost in its window isn't loaded again.
  if next_change is some(time) { @timers.set(key, time) } else { @drop_history(key) }
  false
}

fn Planner.drop_history(edit self, key: K) {
  proved require not @is_loaded(key) and not @is_in_use(key)

  @timers.remove(key)
  @histories.swap_remove(key)
}

spec fn Planner.only_end_lifetimes(self, actions: [Action<K>], now: MonotonicTime) -> Bool {
  every action in actions { action is :unload(load) and @is_outlived(load.key, now) }
}

// These are different keys that are all due to be preloaded.
spec fn Planner.are_awaited(self, keys: [K]) -> Bool {
  has_no_repeats(keys) and every key in keys { @is_awaited(key) }
}

// The key is idle and isn't loaded, it's in its preload window, and it would be ready within any
// lifetime.
spec fn Planner.is_awaited(self, key: K) -> Bool {
  known = @histories.get(key) else return false
  not @pool.is_in_use(key)
    and not @pool.is_loaded(key)
    and known.is_in_preload_window(@now)
    and (@settings.lifetime is not some(lifetime) or known.startup < lifetime)
}
