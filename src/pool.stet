// The record of what's loaded, what's in use and how each use began. It makes no decisions.

import ./histogram { Span }

// How a use found its resource.
pub type Start = warm | loading | cold

pub data Counts { warm: Size = 0, loading: Size = 0, cold: Size = 0 }

// Stands for one load or preload of a resource, until that's unloaded or lost.
pub data Load<K: Key + Copy + Owned> { key: K, id: LoadId }

pub type LoadId {
  // How many loads and preloads began before this one, of any key.
  pub readonly number: Size,
  // The token of the latest use or restore when it began, which tells it from another planner's
  // load.
  token: Int,
}

LoadId is Equal

// Stands for one use of a resource, from its beginning to its end.
pub type Use<K: Key + Copy + Owned> {
  pub readonly key: K,
  pub readonly start: Start,
  // The load that it found, or that it began if it was cold.
  pub readonly load: Load<K>,
  // How many uses began before this one.
  pub readonly number: Size,
  // A random number that tells this use from another planner's. It's drawn for each use, and not
  // once for the planner, since a planner can be copied.
  pub readonly token: Int,
}

pub data Loaded { id: LoadId, size: Size, began_at: MonotonicTime, ready_at: MonotonicTime }

// What tells a use from the others that name its load.
data UseId { number: Size, token: Int }

fn Use.id(self) -> UseId { UseId { number: @number, token: @token } }

// Each of a key's uses that hasn't ended, under the load that it names, which may since have been
// lost.
type OpenUses = Map<LoadId, Set<UseId>>

pub type Pool<K: Key + Copy + Owned> {
  loaded: Map<K, Loaded>,
  // A key or a load with no open use has no entry.
  open: Map<K, OpenUses>,
  // Uses are never refused, so this is wide enough for any number of the largest size.
  pub readonly space_used: i128,
  // The part of that whose keys are in use, and so can't be unloaded for space.
  pub readonly space_in_use: i128,
  pub readonly use_count: Size,
  pub readonly counts: Counts,
  // How many loads and preloads have begun.
  pub readonly load_count: Size,
  // The token of the latest use or restore.
  latest_token: Int,
}
  claim @space_used == @loaded.values().sum(resource => resource.size)
  claim @space_in_use == total_in_use(@loaded, @open)
  claim @use_count == @counts.warm + @counts.loading + @counts.cold
  claim every _, resource in @loaded { resource.id.number < @load_count }
  claim every _, loads in @open {
    every _, uses in loads { not uses.is_empty() }
  }

pub fn Pool.new() -> Pool<K> {
  Pool {
    loaded: Map(),
    open: Map(),
    space_used: 0,
    space_in_use: 0,
    use_count: 0,
    counts: Counts {},
    load_count: 0,
    latest_token: 0,
  }
}

// Whether the resource takes up space, as it does from the moment that its load begins.
pub fn Pool.is_loaded(self, key: K) -> Bool { @loaded.has(key) }

// The load that's now held for a key.
pub fn Pool.id_of(self, key: K) -> LoadId? { @loaded.get(key)?.id }

// When the load that's now held for a key began, unless an open use names it.
pub fn Pool.unused_load_began_at(self, key: K) -> MonotonicTime? {
  resource = try @loaded.get(key)
  if @is_named(key, resource.id) { none } else { resource.began_at }
}

pub fn Pool.is_in_use(self, key: K) -> Bool {
  claim every use: Use<K> {
    if use.key == key and @is_open(use) { result }
  }

  @open.has(key)
}

// Whether an open use names this load.
pub fn Pool.is_named(self, key: K, id: LoadId) -> Bool {
  claim result == any use: Use<K> { use.key == key and use.load.id == id and @is_open(use) }

  prove if @open.get(key) is some(loads) and loads.get(id) is some(uses) {
    uses.keys().first() is some(UseId { number, token })
      and @is_open(Use { key, start: :cold, load: Load { key, id }, number, token })
  }

  @open.get(key) is some(loads) and loads.has(id)
}

// Whether the resource may be unloaded for space, and that would free some.
pub fn Pool.is_evictable(self, key: K) -> Bool {
  claim result == (not @is_in_use(key) and @resource(key) is some(resource) and resource.size > 0)

  (@loaded.get(key)?.size else 0) > 0 and not @open.has(key)
}

pub fn Pool.is_open(self, use: Use<K>) -> Bool {
  @open.get(use.key) is some(loads) and loads.get(use.load.id) is some(uses) and uses.has(use.id())
}

// Counts a use. If it's cold, its resource begins to load.
pub fn Pool.begin_use(edit self, key: K, size: Size, startup: Span, now: MonotonicTime) -> Use<K> {
  claim result.key == key and @is_open(result) and @is_loaded(key)
  claim result.start == (old self).start_at(key, now)
  claim is_counted_once(old @counts, @counts, result.start)
  claim result.number == old @use_count
  claim result.load.key == key
  claim if (old self).id_of(key) is some(id) {
    result.load.id == id and @load_count == old @load_count
  } else {
    result.load.id.number == old @load_count and @load_count == old @load_count + 1
  }

  claim @resource(key) == Loaded {
    id: result.load.id,
    size,
    began_at: (old self).resource(key)?.began_at else now,
    ready_at: (old self).resource(key)?.ready_at else (now + startup),
  }

  claim @differs_only_at(key, old self)
  claim @is_named(key, result.load.id) and @has_same_uses_apart_from(key, old self)
  claim every use: Use<K> {
    @is_open(use) == ((old self).is_open(use) or use.is_same_as(result))
  }

  token = @draw_token()
  id = @id_of(key) else @new_id()
  var start = Start.cold, began_at = now, ready_at = now + startup
  if @loaded.get(key) is some(resource) {
    start = if resource.ready_at <= now { :warm } else { :loading }
    began_at = resource.began_at
    ready_at = resource.ready_at
  }

  @hold(key, Loaded { id, size, began_at, ready_at })
  match start {
    :warm => @counts.warm += 1
    :loading => @counts.loading += 1
    :cold => @counts.cold += 1
  }

  number = @use_count
  @use_count += 1
  if not @open.has(key) { @space_in_use += size }
  @open.get_or_insert(key, Map()).get_or_insert(id, Set()).add(UseId { number, token })
  Use { key, start, load: Load { key, id }, number, token }
}

pub fn Pool.end_use(edit self, use: Use<K>) {
  proved require @is_open(use)
  claim every other: Use<K> {
    @is_open(other) == ((old self).is_open(other) and not other.is_same_as(use))
  }

  claim @has_same_uses_apart_from(use.key, old self)
  claim every id: LoadId {
    id == use.load.id or @is_named(use.key, id) == (old self).is_named(use.key, id)
  }

  edit loads = @open[use.key]
  loads[use.load.id].swap_remove(use.id())
  if loads[use.load.id].is_empty() { loads.swap_remove(use.load.id) }
  if loads.is_empty() {
    @open.swap_remove(use.key)
    @space_in_use -= @loaded.get(use.key)?.size else 0
  }
}

pub fn Pool.preload(
  edit self,
  key: K,
  size: Size,
  began_at: MonotonicTime,
  ready_at: MonotonicTime,
) -> LoadId {
  claim @resource(key) == Loaded { id: result, size, began_at, ready_at }
    and @differs_only_at(key, old self)
  claim result == LoadId { number: old @load_count, token: old @latest_token }
  claim @load_count == result.number + 1

  id = @new_id()
  @hold(key, Loaded { id, size, began_at, ready_at })
  id
}

// Frees a resource's space, and returns which load that was, or none if it wasn't loaded.
pub fn Pool.release(edit self, key: K) -> LoadId? {
  claim result == (old self).id_of(key)
  claim not @is_loaded(key) and @differs_only_at(key, old self)

  resource = try @loaded.swap_remove(key)
  @space_used -= resource.size
  if @open.has(key) { @space_in_use -= resource.size }
  resource.id
}

// Sets the loads that begin from now on apart from those of any other pool.
pub fn Pool.draw_token(edit self) -> Int {
  @latest_token = Random.below(Int.max_value())
  @latest_token
}

fn Pool.new_id(edit self) -> LoadId {
  id = LoadId { number: @load_count, token: @latest_token }
  @load_count += 1
  id
}

fn Pool.hold(edit self, key: K, resource: Loaded) {
  proved require resource.id.number < @load_count

  growth = resource.size - (@loaded.put(key, resource)?.size else 0)
  @space_used += growth
  if @open.has(key) { @space_in_use += growth }
}

pub spec fn Use.is_same_as(self, other: Use<K>) -> Bool {
  @key == other.key
    and @load.id == other.load.id
    and @number == other.number
    and @token == other.token
}

// What's on record for a resource, or none if it isn't loaded.
pub spec fn Pool.resource(self, key: K) -> Loaded? { @loaded.get(key) }

spec fn total_in_use<K: Key + Copy + Owned>(loaded: Map<K, Loaded>, open: Map<K, OpenUses>) -> Int {
  loaded.entry_list().sum(entry => if open.has(entry.key) { entry.value.size } else { 0 })
}

// Every other resource is as it was, and the space used has changed only by this one's size.
pub spec fn Pool.differs_only_at(self, key: K, earlier: Pool<K>) -> Bool {
  @space_used - (@resource(key)?.size else 0)
      == earlier.space_used - (earlier.resource(key)?.size else 0)
    and every other: K { other == key or @resource(other) == earlier.resource(other) }
}

// What a use that began at this time would find.
pub spec fn Pool.start_at(self, key: K, now: MonotonicTime) -> Start {
  resource = @loaded.get(key) else return :cold
  if now < resource.ready_at { :loading } else { :warm }
}

pub spec fn is_counted_once(before: Counts, after: Counts, start: Start) -> Bool {
  after.warm == before.warm + (if start == :warm { 1 } else { 0 })
    and after.loading == before.loading + (if start == :loading { 1 } else { 0 })
    and after.cold == before.cold + (if start == :cold { 1 } else { 0 })
}

// No use has begun or ended, and no count has changed.
pub spec fn Pool.has_same_uses(self, other: Pool<K>) -> Bool {
  identical(@open, other.open) and @counts == other.counts
}

pub spec fn Pool.has_same_uses_apart_from(self, key: K, earlier: Pool<K>) -> Bool {
  every other: K {
    other == key or identical(@open.get(other), earlier.open.get(other))
  }
}
