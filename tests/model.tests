// A plain version of the planner, which keeps every gap, has no queues, and looks at every key on
// every call. Its plans come from the plain version of planning. traffic.tests runs it.

import warmup { Plan, Settings }
import ./helpers { Move }
import ./host { Name }
import ./plans { Stretch, bin_around, plain_plan, plain_window_end }

pub data Item {
  gaps: List<Stretch> = [],
  plan: Plan,
  window_end: Duration = 0s,
  size: Int = 0,
  startup: Duration = 0s,
  latest_use: Int = 0,
  idle_since: MonotonicTime,
  is_loaded: Bool = false,
  // These three are of its latest load.
  load_number: Int = 0,
  began_at: MonotonicTime,
  ready_at: MonotonicTime,
  // The idle time from which a preload may be tried, or none once there's no call for one.
  next_try: Duration? = none,
}

// The load that it names may since have been lost.
pub data OpenUse { key: Name, load_number: Int }

pub data Model {
  budget: Int,
  settings: Settings,
  items: Map<Name, Item> = Map(),
  use_count: Int = 0,
  load_count: Int = 0,
  // These are in the same order as the host's.
  uses: List<OpenUse> = [],
  displaced_count: Int = 0,
  // How many lifetimes have ended inside a preload window.
  renewal_count: Int = 0,
  // How many have ended while the key had a use of a lost load.
  replacement_count: Int = 0,
}

// How much less a use after this gap waits than a cold one would. If the resource isn't loaded, its
// load begins now.
fn Item.wait_avoided(self, gap: Duration, now: MonotonicTime) -> Duration {
  ready_at = if @is_loaded { @ready_at } else { now + @startup }
  wait = max(ready_at - (@idle_since + gap), 0s)
  max(@startup - wait, 0s)
}

fn Item.saving(self, now: MonotonicTime) -> Duration {
  if @gaps.is_empty() { return @startup / 10 }
  if @plan.policy == :default { return @startup / 2 }
  idle = now - @idle_since
  var until = @plan.expire_after
  if @plan.pause is some(pause) and idle < pause.unload_after { until = pause.unload_after }
  possible = @gaps.filter(gap => gap.end > idle)
  in_time = possible.filter(gap => gap.start < until)
  in_time.sum(gap => @wait_avoided(gap.end, now).micros()) / (possible.size + 1) * 1us
}

fn Item.is_unwanted(self, now: MonotonicTime) -> Bool {
  idle = now - @idle_since
  idle >= @plan.expire_after
    or (@plan.pause is some(pause) and pause.unload_after <= idle < pause.preload_after)
}

// Counts a try that found no room, unless the pause isn't over yet.
fn Item.miss_try(edit self, now: MonotonicTime) {
  idle = now - @idle_since
  if @plan.pause is some(pause) and idle >= pause.preload_after {
    @next_try = idle + (@window_end - pause.preload_after) / 8 + 1us
  }
}

// Each time in an idle period at which something may have to be done.
fn Item.wakes(self, forget_after: Duration) -> List<MonotonicTime> {
  var times: List<Duration> = [@plan.expire_after, max(@plan.expire_after, forget_after)]
  if @plan.pause is some(pause) { times += [pause.unload_after, pause.preload_after] }
  if @next_try is some(time) and time < @window_end { times.push(time) }
  times.map(time => @idle_since + time)
}

fn Model.is_idle(self, key: Name) -> Bool { @uses.all(use => use.key != key) }

fn Model.lifetime_end(self, key: Name) -> MonotonicTime? {
  item = @items[key]
  if not item.is_loaded or @uses.any(use => use.load_number == item.load_number) { return none }
  item.began_at + (try @settings.lifetime)
}

// This is only right just after a call at this time.
pub fn Model.next_wake(self, now: MonotonicTime) -> MonotonicTime? {
  if not @due(now).is_empty() { return now }
  idle = @items.keys().filter(key => @is_idle(key))
  wakes = idle.flat_map(key => @items[key].wakes(@settings.forget_after))
    + @items.keys().filter_map(key => @lifetime_end(key))
  wakes.filter(time => time > now).min()
}

pub fn Model.plan(self, key: Name) -> Plan {
  @items.get(key)?.plan else plain_plan([], 0s, @settings)
}

pub fn Model.gap_count(self, key: Name) -> Int { @items.get(key)?.gaps.size else 0 }

fn Model.space(self) -> Int {
  @items.values().sum(item => if item.is_loaded { item.size } else { 0 })
}

// The idle keys that pass a test, with the lowest-ranked first.
fn Model.ranked(self, now: MonotonicTime, passes: fn(Item) -> Bool) -> List<Name> {
  keys = @items.keys().filter(key => @is_idle(key) and passes(@items[key]))
  keys.sorted_by(key => (@items[key].saving(now), @items[key].latest_use))
}

// The lowest-ranked keys that would have to go for this much more to fit, or all that may go.
fn Model.victims(self, now: MonotonicTime, size: Int) -> List<Name> {
  var keys = @ranked(now, item => item.is_loaded and item.size > 0)
  while keys.size > 0 and @fits_without(keys[..keys.size - 1], size) { _ = keys.pop() }
  for key in keys.reversed() {
    others = keys.filter(other => other != key)
    if @fits_without(others, size) { keys = others }
  }

  keys
}

fn Model.fits_without(self, keys: [Name], size: Int) -> Bool {
  @space() - keys.sum(key => @items[key].size) + size <= @budget
}

fn Model.load(edit self, key: Name, now: MonotonicTime) {
  edit item = @items[key]
  item.is_loaded = true
  item.load_number = @load_count
  item.began_at = now
  item.ready_at = now + item.startup
  @load_count += 1
}

fn Model.unload(edit self, keys: [Name]) -> List<Move<Name>> {
  for key in keys { @items[key].is_loaded = false }
  keys.map(key => Move<Name>.unload(key))
}

fn Model.displace(edit self, keys: [Name], now: MonotonicTime) -> List<Move<Name>> {
  for key in keys { @items[key].miss_try(now) }
  @unload(keys)
}

fn Model.end_lifetimes(edit self, now: MonotonicTime) -> List<Move<Name>> {
  keys = @items.keys().filter(key => @lifetime_end(key) is some(end) and end <= now)
  for key in keys {
    item = @items[key]
    idle = now - item.idle_since
    if not @is_idle(key) {
      @replacement_count += 1
    } else if item.plan.pause is some(pause) and pause.preload_after <= idle < item.window_end {
      @items[key].next_try = idle
      @renewal_count += 1
    }
  }

  @unload(keys)
}

pub fn Model.begin(
  edit self,
  key: Name,
  size: Int,
  startup: Duration,
  now: MonotonicTime,
) -> List<Move<Name>> {
  unloads = @end_lifetimes(now)
  if @is_idle(key) and edit @items.get(key) is some(known) {
    known.gaps.push(bin_around(now - known.idle_since))
    if known.gaps.size > @settings.max_gaps { _ = known.gaps.remove(0) }
  }

  plan = plain_plan(@items.get(key)?.gaps else [], startup, @settings)
  item = @items.get(key) else Item { plan, idle_since: now, began_at: now, ready_at: now }
  load: List<Move<Name>> = if item.is_loaded { [] } else { [:load(key)] }
  @use_count += 1
  @items[key] = Item {
    ..item,
    plan,
    window_end: plain_window_end(item.gaps, @settings),
    size,
    startup,
    latest_use: @use_count,
  }

  if not @items[key].is_loaded { @load(key, now) }
  @uses.push(OpenUse { key, load_number: @items[key].load_number })
  unloads + load + @advance(now)
}

pub fn Model.end(edit self, position: Int, now: MonotonicTime) -> List<Move<Name>> {
  key = @uses.remove(position).key
  edit item = @items[key]
  item.idle_since = now
  item.next_try = item.plan.pause?.preload_after
  @advance(now)
}

pub fn Model.lose(edit self, key: Name, load_number: Int) {
  if @items.get(key)?.load_number == load_number { @items[key].is_loaded = false }
}

pub fn Model.forget(edit self, key: Name) -> List<Move<Name>> {
  if not @is_idle(key) { return [] }
  if @items.swap_remove(key)?.is_loaded == true { [:unload(key)] } else { [] }
}

// What's left after a save at one time is restored at another, on a different clock.
pub fn Model.restart(
  edit self,
  saved_at: MonotonicTime,
  age: Duration,
  now: MonotonicTime,
  budget: Int,
  settings: Settings,
) {
  @budget = budget
  @settings = settings
  for key in @items.keys() {
    item = @items[key]
    gaps = item.gaps.last_items(settings.max_gaps)
    plan = plain_plan(gaps, item.startup, settings)
    idle = if @is_idle(key) { saved_at - item.idle_since } else { 0s }
    @items[key] = Item {
      ..item,
      gaps,
      plan,
      window_end: plain_window_end(gaps, settings),
      idle_since: now - idle - (if age < 0s { 0s } else { age }),
      is_loaded: false,
      next_try: plan.pause?.preload_after,
    }
  }

  @uses = []
  @load_count = 0
  @drop_forgotten(now)
}

fn Model.drop_forgotten(edit self, now: MonotonicTime) {
  forgotten = @ranked(
    now,
    item => now - item.idle_since >= max(item.plan.expire_after, @settings.forget_after),
  )
  for key in forgotten { @items.swap_remove(key) }
}

// The keys whose preload may be tried now.
fn Model.due(self, now: MonotonicTime) -> List<Name> {
  @ranked(
    now,
    item => item.next_try is some(time) and time <= now - item.idle_since < item.window_end,
  ).filter(key => @settings.lifetime is not some(lifetime) or @items[key].startup < lifetime)
}

pub fn Model.advance(edit self, now: MonotonicTime) -> List<Move<Name>> {
  var actions = @end_lifetimes(now)
  actions += @unload(@ranked(now, item => item.is_loaded and item.is_unwanted(now)))
  @drop_forgotten(now)

  due = @due(now)
  wanted = due.filter(key => not @items[key].is_loaded)
  for key in due { @items[key].next_try = none }
  actions += @displace(@victims(now, 0), now)
  for key in reverse wanted { actions += @try_preload(key, now) }
  actions
}

fn Model.try_preload(edit self, key: Name, now: MonotonicTime) -> List<Move<Name>> {
  item = @items[key]
  victims = @victims(now, item.size)
  lost = victims.sum(victim => @items[victim].saving(now).micros())
  if @fits_without(victims, item.size)
      and (victims.is_empty() or lost < item.saving(now).micros()) {
    @displaced_count += victims.size
    @load(key, now)
    return @displace(victims, now) + [:preload(key)]
  }

  @items[key].miss_try(now)
  []
}
