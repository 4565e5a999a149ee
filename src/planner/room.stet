// How the planner makes room, for uses that have gone over the budget and for preloads.

part of warmup

// Unloads idle resources until the rest fit the budget, or until only those in use are left.
fn Planner.shed_excess(edit self, edit actions: List<Action<K>>) {
  claim @keeps_what_fits(old self)
  claim every key: K {
    if @is_loaded(key) { (old self).is_loaded(key) }
  }

  claim @keeps_rules_on_actions(old self, old actions, actions)

  excess = @pool.space_used - @budget
  if excess <= 0 { return }
  lowest = @ranking.lowest(@histories, @now, excess)
  @make_room(@ranking.without_spared(lowest, @histories, @now, excess), excess, edit actions)
}

// The best goes first, so that no preload displaces another from the same call.
fn Planner.preload_all(edit self, keys: [K], edit actions: List<Action<K>>) {
  proved require @are_awaited(keys)
  claim @keeps_rules_on_actions(old self, old actions, actions)

  var ranked = keys.map(key => (ranking.rank_of_preload(@histories[key], @now), key))
  ranked.sort_by(candidate => candidate.0)
  prove every later in 0..ranked.size {
    every earlier in 0..later { ranked[earlier].1 != ranked[later].1 }
  }

  for at, ((saving, _), key) in reverse ranked {
    invariant every candidate in ranked[..at] { not @is_loaded(candidate.1) }

    proof history.saves_within_time_left(@histories[key], @now)
    @try_preload(key, saving, edit actions)
  }
}

fn Planner.try_preload(edit self, key: K, saving: Duration, edit actions: List<Action<K>>) {
  proved require @is_awaited(key) and @gap_count(key) >= @settings.min_gaps
  proved require @histories.get(key) is some(known)
    and saving == known.saving_at(@now, @now + known.startup)

  // However the saving is estimated, a load can't save more time than it has before its use. The
  // exception is one that would outlast the clock, since that counts as ready when the clock ends.
  proved require saving <= @histories[key].time_left(@now)
    or @now + @histories[key].startup == MonotonicTime.distant_future()
  claim @keeps_what_fits(old self)
  claim (old self).gives_up_less_than(saving, old actions, actions)

  // If it wouldn't fit even with every idle resource gone, none of them is looked at.
  claim if (old @pool).space_in_use + (old @histories)[key].size > @budget {
    Ranking.lowest never called and identical(@ranking, old @ranking)
  }

  claim every other: K {
    if other != key and @is_loaded(other) { (old self).is_loaded(other) }
  }

  claim @keeps_rules_on_actions(old self, old actions, actions)

  // What doesn't fit beside the resources in use can't fit beside them all.
  prove @pool.space_in_use <= @pool.space_used
  size = @histories[key].size
  if @pool.space_in_use + size <= @budget {
    @displace(@pool.space_used + size - @budget, saving, edit actions)
  }

  if @pool.space_used + size <= @budget {
    @preload(key, edit actions)
  } else {
    @timers.set(key, @histories[key].next_try(@now))
  }
}

// Frees space for a preload, if the resources that would go are together expected to save less.
fn Planner.displace(edit self, space: i128, saving: Duration, edit actions: List<Action<K>>) {
  claim @needed_each_unload(space, old self)
  claim @pool.space_used <= old @pool.space_used - space or identical(@pool, old @pool)
  claim (old self).gives_up_less_than(saving, old actions, actions)
  claim every key: K {
    if @is_loaded(key) { (old self).is_loaded(key) }
  }

  claim @keeps_rules_on_actions(old self, old actions, actions)

  if space <= 0 { return }
  lowest = @ranking.lowest(@histories, @now, space, saving)
  if lowest.space < space { return }
  keys = @ranking.without_spared(lowest, @histories, @now, space)
  if ranking.save_less_than(keys, @histories, @now, saving) {
    @make_room(keys, space, edit actions)
  }
}

// Unloads the keys that were chosen to free this much space. For one that's in its preload window,
// that counts as a try that found no room.
fn Planner.make_room(edit self, keys: [K], space: i128, edit actions: List<Action<K>>) {
  proved require @ranking.have_to_go(keys, @histories, @now, space)
  claim @needed_each_unload(space, old self)
  claim @pool.space_used == old @pool.space_used - total_size(keys, @histories)
  claim unloaded(actions) == unloaded(old actions) + keys
  claim every key: K {
    @is_loaded(key) == ((old self).is_loaded(key) and not keys.has(key))
  }

  claim @keeps_rules_on_actions(old self, old actions, actions)

  for at, key in keys {
    invariant @pool.space_used == old @pool.space_used - total_size(keys[..at], @histories)
    invariant unloaded(actions) == unloaded(old actions) + keys[..at]
    invariant every other: K {
      @pool.resource(other)
        == if keys[..at].has(other) { none } else { (old @pool).resource(other) }
    }

    @unload(key, :space, edit actions)
    known = @histories[key]
    if known.is_in_preload_window(@now) { @timers.set(key, known.next_try(@now)) }
  }
}

// Nothing that was unloaded since then would fit in the room that's now left.
spec fn Planner.keeps_what_fits(self, earlier: Planner<K>) -> Bool {
  every key: K {
    if earlier.pool.resource(key) is some(resource) and not @is_loaded(key) {
      @pool.space_used + resource.size > @budget
    }
  }
}

// Without any one of the unloads since then, less than this much space would have been freed.
spec fn Planner.needed_each_unload(self, space: Int, earlier: Planner<K>) -> Bool {
  every key: K {
    if earlier.pool.resource(key) is some(resource) and not @is_loaded(key) {
      earlier.pool.space_used - @pool.space_used - resource.size < space
    }
  }
}

// Whatever was unloaded since the earlier list is together expected to save less than this.
spec fn Planner.gives_up_less_than(
  self,
  saving: Duration,
  earlier: [Action<K>],
  actions: [Action<K>],
) -> Bool {
  unloaded(actions) == unloaded(earlier)
    or total_saving(unloaded(actions), @histories, @now)
        - total_saving(unloaded(earlier), @histories, @now)
      < saving.micros()
}

spec fn unloaded<K: Key + Copy + Owned>(actions: [Action<K>]) -> [K] {
  actions.flat_map(action => if action is :unload(load) { [load.key] } else { [] })
}
