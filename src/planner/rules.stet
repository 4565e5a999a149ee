// The rules that the planner's claims state of all its calls. None of this is built.

part of warmup

// ---- A load in use stays

// A key that's in use keeps its load, unless no open use names that and its lifetime is over.
spec fn Planner.keeps_loads_in_use(self, earlier: Planner<K>) -> Bool {
  every key: K {
    if @is_in_use(key) and earlier.pool.resource(key) is some(before) {
      (@pool.resource(key) is some(after)
          and after.id == before.id
          and after.began_at == before.began_at)
        or (not @pool.is_named(key, before.id)
          and @settings.lifetime is some(lifetime)
          and before.began_at + lifetime <= @now)
    }
  }
}

// No action unloads a load that an open use names, or with no lifetime, a key that's in use.
spec fn Planner.unloads_none_in_use(self, actions: [Action<K>]) -> Bool {
  every action in actions {
    if action is :unload(load) {
      not @pool.is_named(load.key, load.id)
        and (@settings.lifetime is not none or not @pool.is_in_use(load.key))
    }
  }
}

// ---- The other rules on actions

// A call that preloads ends within the budget.
spec fn Planner.preloads_within_budget(self, actions: [Action<K>]) -> Bool {
  every action in actions {
    if action is :preload(_) { @pool.space_used <= @budget }
  }
}

spec fn Planner.loads_only_for_uses(self, actions: [Action<K>]) -> Bool {
  every action in actions {
    if action is :load(load) { @pool.is_in_use(load.key) }
  }
}

// What each helper that adds to a call's actions has to keep true of them.
spec fn Planner.keeps_rules_on_actions(
  self,
  earlier: Planner<K>,
  earlier_actions: [Action<K>],
  actions: [Action<K>],
) -> Bool {
  (if earlier.unloads_none_in_use(earlier_actions) { @unloads_none_in_use(actions) })
    and (if earlier.preloads_within_budget(earlier_actions) { @preloads_within_budget(actions) })
    and (if earlier.loads_only_for_uses(earlier_actions) { @loads_only_for_uses(actions) })
    and stays_in_step(earlier.caller, earlier_actions, @caller, actions)
}

// A helper moved the caller on by just the actions that it added to the list.
spec fn stays_in_step<K: Key + Copy + Owned>(
  before: Caller<K>,
  earlier: [Action<K>],
  after: Caller<K>,
  actions: [Action<K>],
) -> Bool {
  every first: Caller<K> {
    if identical(first.carry_out(earlier), before) { identical(first.carry_out(actions), after) }
  }
}

// ---- Lifetimes

// When the caller's load is due to be unloaded, if there's a lifetime and no open use names it.
spec fn Planner.lifetime_end(self, key: K) -> MonotonicTime? {
  resource = try @caller.held.get(key)
  if @pool.is_named(key, resource.id) { return none }
  resource.began_at + (try @settings.lifetime)
}

spec fn Planner.is_outlived(self, key: K, now: MonotonicTime) -> Bool {
  @lifetime_end(key) is some(end) and end <= now
}

spec fn Planner.has_none_outlived(self) -> Bool {
  every key: K { not @is_outlived(key, @now) }
}

// ---- Gaps and plans

// The default policy is for just those keys with too few gaps, and no learned plan expires sooner.
spec fn follows_default_rule(plan: Plan, gap_count: Int, settings: Settings) -> Bool {
  if gap_count < settings.min_gaps {
    plan.policy == :default
      and plan.pause is none
      and plan.expire_after == settings.default_keep_alive
  } else {
    plan.policy != :default
      and if plan.policy == :learned { plan.expire_after >= settings.default_keep_alive }
  }
}

// A use adds a gap if it ends an idle period.
spec fn Planner.gap_count_after_use(self, key: K) -> Int {
  ends_gap = @histories.has(key) and not @pool.is_in_use(key)
  min(@gap_count(key) + (if ends_gap { 1 } else { 0 }), @settings.max_gaps)
}

spec fn Planner.has_no_new_gaps(self, earlier: Planner<K>) -> Bool {
  every key: K { @gap_count(key) <= earlier.gap_count(key) }
}

spec fn Planner.keeps_gaps_of_keys_in_use(self, earlier: Planner<K>) -> Bool {
  every key: K {
    if @is_in_use(key) { @gap_count(key) == earlier.gap_count(key) }
  }
}
