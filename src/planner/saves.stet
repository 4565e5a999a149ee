// What the planner puts in a save, and how one is built from it.

part of warmup

fn Planner.saved_keys(self, now: MonotonicTime) -> Map<K, SavedKey> {
  var order = @histories.map((key, known) => (known.latest_use, key))
  order.sort_by_int(place => place.0)
  var keys = Map<K, SavedKey>()
  for (_, key) in order {
    known = @histories[key]
    idle = if @pool.is_in_use(key) { 0s } else { known.idle_at(now) }
    keys[key] = SavedKey {
      gaps: known.gaps.in_order(),
      size: known.size,
      startup: known.startup,
      idle,
    }
  }

  keys
}

fn Planner.from_saved(
  keys: Map<K, SavedKey>,
  age: Duration,
  now: MonotonicTime,
  budget: Size,
  settings: Settings,
) -> Planner<K> {
  claim result.is_unused(budget, settings) and result.now == now
  claim result.knows_only(keys, age)

  var planner = Planner<K>.new(budget, settings)
  planner.move_to(now)

  // It may preload before its first use has drawn a token.
  _ = planner.pool.draw_token()
  var latest_use = -keys.size
  for key, saved in keys {
    invariant planner.is_unused(budget, settings) and planner.now == now
    invariant planner.knows_only(keys, age)

    known = History.restore(saved, latest_use, age, now, settings)
    latest_use += 1

    // A key that's due to be forgotten is left out. A preload that's due is left for the next call.
    next_change = known.next_change(now, settings) else continue
    planner.timers.set(key, if known.may_preload(now, settings) { now } else { next_change })
    planner.histories[key] = known
    planner.caller =
      proof_only(planner.caller.recall(key, Report { size: saved.size, startup: saved.startup }))
  }

  planner
}

// Nothing is loaded, in use or counted.
spec fn Planner.is_unused(self, budget: Size, settings: Settings) -> Bool {
  @budget == budget
    and @settings == settings
    and @pool.counts == Counts {}
    and @pool.space_used == 0
    and every key: K { not @pool.is_loaded(key) and not @pool.is_in_use(key) }
}

// Each key that it knows is as the save has it, but older by the age.
spec fn Planner.knows_only(self, keys: Map<K, SavedKey>, age: Duration) -> Bool {
  every key, known in @histories {
    keys.get(key) is some(saved)
      and known.size == saved.size
      and known.startup == saved.startup
      and known.gaps.gap_count() == min(saved.gaps.size, @settings.max_gaps)
      and known.idle_at(@now) == (if age < 0s { saved.idle } else { saved.idle + age })
  }
}
