// Compares the planner with a plain version that keeps every gap, has no queues, and looks at every
// key on every call. Its plans come from the plain version of planning.

import random
import warmup { Action, Capacity, Lifetime, Percent, Plan, Settings, Span }
import ./helpers { Move, moves }
import ./host { Host, Name }
import ./plans { Stretch, bin_around, plain_plan, plain_window_end }

data Item {
  gaps: List<Stretch> = [],
  plan: Plan,
  window_end: Duration = 0s,
  size: Int = 0,
  startup: Duration = 0s,
  latest_use: Int = 0,
  idle_since: MonotonicTime,
  is_loaded: Bool = false,
  // These three are of its latest load.
  load_number: Int = 0,
  began_at: MonotonicTime,
  ready_at: MonotonicTime,
  // The idle time from which a preload may be tried, or none once there's no call for one.
  next_try: Duration? = none,
}

// The load that it names may since have been lost.
data OpenUse { key: Name, load_number: Int }

data Model {
  budget: Int,
  settings: Settings,
  items: Map<Name, Item> = Map(),
  use_count: Int = 0,
  load_count: Int = 0,
  // These are in the same order as the host's.
  uses: List<OpenUse> = [],
  displaced_count: Int = 0,
  // How many lifetimes have ended inside a preload window.
  renewal_count: Int = 0,
  // How many have ended while the key had a use of a lost load.
  replacement_count: Int = 0,
}

// How much less a use after this gap waits than a cold one would. If the resource isn't loaded, its
// load begins now.
fn Item.wait_avoided(self, gap: Duration, now: MonotonicTime) -> Duration {
  ready_at = if @is_loaded { @ready_at } else { now + @startup }
  wait = max(ready_at - (@idle_since + gap), 0s)
  max(@startup - wait, 0s)
}

fn Item.saving(self, now: MonotonicTime) -> Duration {
  if @gaps.is_empty() { return @startup / 10 }
  if @plan.policy == :default { return @startup / 2 }
  idle = now - @idle_since
  var until = @plan.expire_after
  if @plan.pause is some(pause) and idle < pause.unload_after { until = pause.unload_after }
  possible = @gaps.filter(gap => gap.end > idle)
  in_time = possible.filter(gap => gap.start < until)
  in_time.sum(gap => @wait_avoided(gap.end, now).micros()) / (possible.size + 1) * 1us
}

fn Item.is_unwanted(self, now: MonotonicTime) -> Bool {
  idle = now - @idle_since
  idle >= @plan.expire_after
    or (@plan.pause is some(pause) and pause.unload_after <= idle < pause.preload_after)
}

// Counts a try that found no room, unless the pause isn't over yet.
fn Item.miss_try(edit self, now: MonotonicTime) {
  idle = now - @idle_since
  if @plan.pause is some(pause) and idle >= pause.preload_after {
    @next_try = idle + (@window_end - pause.preload_after) / 8 + 1us
  }
}

// Each time in an idle period at which something may have to be done.
fn Item.wakes(self, forget_after: Duration) -> List<MonotonicTime> {
  var times: List<Duration> = [@plan.expire_after, max(@plan.expire_after, forget_after)]
  if @plan.pause is some(pause) { times += [pause.unload_after, pause.preload_after] }
  if @next_try is some(time) and time < @window_end { times.push(time) }
  times.map(time => @idle_since + time)
}

fn Model.is_idle(self, key: Name) -> Bool { @uses.all(use => use.key != key) }

fn Model.lifetime_end(self, key: Name) -> MonotonicTime? {
  item = @items[key]
  if not item.is_loaded or @uses.any(use => use.load_number == item.load_number) { return none }
  item.began_at + (try @settings.lifetime)
}

// This is only right just after a call at this time.
fn Model.next_wake(self, now: MonotonicTime) -> MonotonicTime? {
  if not @due(now).is_empty() { return now }
  idle = @items.keys().filter(key => @is_idle(key))
  wakes = idle.flat_map(key => @items[key].wakes(@settings.forget_after))
    + @items.keys().filter_map(key => @lifetime_end(key))
  wakes.filter(time => time > now).min()
}

fn Model.space(self) -> Int {
  @items.values().sum(item => if item.is_loaded { item.size } else { 0 })
}

// The idle keys that pass a test, with the lowest-ranked first.
fn Model.ranked(self, now: MonotonicTime, passes: fn(Item) -> Bool) -> List<Name> {
  keys = @items.keys().filter(key => @is_idle(key) and passes(@items[key]))
  keys.sorted_by(key => (@items[key].saving(now), @items[key].latest_use))
}

// The lowest-ranked keys that would have to go for this much more to fit, or all that may go.
fn Model.victims(self, now: MonotonicTime, size: Int) -> List<Name> {
  var keys = @ranked(now, item => item.is_loaded and item.size > 0)
  while keys.size > 0 and @fits_without(keys[..keys.size - 1], size) { _ = keys.pop() }
  for key in keys.reversed() {
    others = keys.filter(other => other != key)
    if @fits_without(others, size) { keys = others }
  }

  keys
}

fn Model.fits_without(self, keys: [Name], size: Int) -> Bool {
  @space() - keys.sum(key => @items[key].size) + size <= @budget
}

fn Model.load(edit self, key: Name, now: MonotonicTime) {
  edit item = @items[key]
  item.is_loaded = true
  item.load_number = @load_count
  item.began_at = now
  item.ready_at = now + item.startup
  @load_count += 1
}

fn Model.unload(edit self, keys: [Name]) -> List<Move<Name>> {
  for key in keys { @items[key].is_loaded = false }
  keys.map(key => Move<Name>.unload(key))
}

fn Model.displace(edit self, keys: [Name], now: MonotonicTime) -> List<Move<Name>> {
  for key in keys { @items[key].miss_try(now) }
  @unload(keys)
}

fn Model.end_lifetimes(edit self, now: MonotonicTime) -> List<Move<Name>> {
  keys = @items.keys().filter(key => @lifetime_end(key) is some(end) and end <= now)
  for key in keys {
    item = @items[key]
    idle = now - item.idle_since
    if not @is_idle(key) {
      @replacement_count += 1
    } else if item.plan.pause is some(pause) and pause.preload_after <= idle < item.window_end {
      @items[key].next_try = idle
      @renewal_count += 1
    }
  }

  @unload(keys)
}

fn Model.begin(
  edit self,
  key: Name,
  size: Int,
  startup: Duration,
  now: MonotonicTime,
) -> List<Move<Name>> {
  unloads = @end_lifetimes(now)
  if @is_idle(key) and edit @items.get(key) is some(known) {
    known.gaps.push(bin_around(now - known.idle_since))
    if known.gaps.size > @settings.max_gaps { _ = known.gaps.remove(0) }
  }

  plan = plain_plan(@items.get(key)?.gaps else [], startup, @settings)
  item = @items.get(key) else Item { plan, idle_since: now, began_at: now, ready_at: now }
  load: List<Move<Name>> = if item.is_loaded { [] } else { [:load(key)] }
  @use_count += 1
  @items[key] = Item {
    ..item,
    plan,
    window_end: plain_window_end(item.gaps, @settings),
    size,
    startup,
    latest_use: @use_count,
  }

  if not @items[key].is_loaded { @load(key, now) }
  @uses.push(OpenUse { key, load_number: @items[key].load_number })
  unloads + load + @advance(now)
}

fn Model.end(edit self, position: Int, now: MonotonicTime) -> List<Move<Name>> {
  key = @uses.remove(position).key
  edit item = @items[key]
  item.idle_since = now
  item.next_try = item.plan.pause?.preload_after
  @advance(now)
}

fn Model.lose(edit self, key: Name, load_number: Int) {
  if @items.get(key)?.load_number == load_number { @items[key].is_loaded = false }
}

fn Model.forget(edit self, key: Name) -> List<Move<Name>> {
  if not @is_idle(key) { return [] }
  if @items.swap_remove(key)?.is_loaded == true { [:unload(key)] } else { [] }
}

// What's left after a save at one time is restored at another, on a different clock.
fn Model.restart(
  edit self,
  saved_at: MonotonicTime,
  age: Duration,
  now: MonotonicTime,
  budget: Int,
  settings: Settings,
) {
  @budget = budget
  @settings = settings
  for key in @items.keys() {
    item = @items[key]
    gaps = item.gaps.last_items(settings.max_gaps)
    plan = plain_plan(gaps, item.startup, settings)
    idle = if @is_idle(key) { saved_at - item.idle_since } else { 0s }
    @items[key] = Item {
      ..item,
      gaps,
      plan,
      window_end: plain_window_end(gaps, settings),
      idle_since: now - idle - (if age < 0s { 0s } else { age }),
      is_loaded: false,
      next_try: plan.pause?.preload_after,
    }
  }

  @uses = []
  @load_count = 0
  @drop_forgotten(now)
}

fn Model.drop_forgotten(edit self, now: MonotonicTime) {
  forgotten = @ranked(
    now,
    item => now - item.idle_since >= max(item.plan.expire_after, @settings.forget_after),
  )
  for key in forgotten { @items.swap_remove(key) }
}

// The keys whose preload may be tried now.
fn Model.due(self, now: MonotonicTime) -> List<Name> {
  @ranked(
    now,
    item => item.next_try is some(time) and time <= now - item.idle_since < item.window_end,
  ).filter(key => @settings.lifetime is not some(lifetime) or @items[key].startup < lifetime)
}

fn Model.advance(edit self, now: MonotonicTime) -> List<Move<Name>> {
  var actions = @end_lifetimes(now)
  actions += @unload(@ranked(now, item => item.is_loaded and item.is_unwanted(now)))
  @drop_forgotten(now)

  due = @due(now)
  wanted = due.filter(key => not @items[key].is_loaded)
  for key in due { @items[key].next_try = none }
  actions += @displace(@victims(now, 0), now)
  for key in reverse wanted { actions += @try_preload(key, now) }
  actions
}

fn Model.try_preload(edit self, key: Name, now: MonotonicTime) -> List<Move<Name>> {
  item = @items[key]
  victims = @victims(now, item.size)
  lost = victims.sum(victim => @items[victim].saving(now).micros())
  if @fits_without(victims, item.size)
      and (victims.is_empty() or lost < item.saving(now).micros()) {
    @displaced_count += victims.size
    @load(key, now)
    return @displace(victims, now) + [:preload(key)]
  }

  @items[key].miss_try(now)
  []
}

// The host checks the order of the actions.
fn expect_same(actual: [Action<Name>], expected: [Move<Name>]) {
  expect moves(actual).map(move => "{move}").sorted() == expected.map(move => "{move}").sorted()
}

// One key is periodic, one skips some of its runs, one comes in bursts and one comes at random.
fn next_gap(key: Name, edit rng: random.Rng) -> Duration {
  match key {
    :ann => 5m + 1s * rng.below(20)
    :bob => if rng.below(10) == 0 { 8m } else { 4m }
    :cat => if rng.below(3) == 0 { 6m } else { 1s * rng.below(30) }
    :dan => 1s * rng.below(500)
  }
}

// The plain version's clock is far ahead of the planner's, so that it can show when a restored
// key's idle period began.
fn model_time(time: MonotonicTime) -> MonotonicTime { time + 1000h }

// Some are shorter than a startup time or a preload window, and some outlast several uses.
fn draw_lifetime(edit rng: random.Rng) -> Lifetime {
  if rng.below(2) == 0 { 5s + 1s * rng.below(60) } else { 1m + 1s * rng.below(600) }
}

// Restarts both, with a new budget, other settings and a clock that may have only just started.
fn restart(edit host: Host, edit model: Model, edit rng: random.Rng) {
  (age, budget) = (1s * rng.below(330) - 30s, Size(4 + rng.below(12)))
  now = MonotonicTime.distant_past() + 1m * rng.below(3)
  settings = Settings {
    ..host.settings,
    min_gaps: Capacity(4 + rng.below(5)),
    max_gaps: Capacity(8 + rng.below(13)),
    margin_percent: Percent(rng.below(20)),
    forget_after: 7m + 1m * rng.below(10),
    lifetime: if host.settings.lifetime is none { none } else { draw_lifetime(edit rng) },
  }

  model.restart(model_time(host.now), age, model_time(now), budget, settings)
  host.restart(age, now, budget, settings)
  expect host.planner.next_wake().map(model_time) == model.next_wake(model_time(now))
  for key in Name.all {
    gaps = model.items.get(key)?.gaps else []
    expect host.planner.gap_count(key) == gaps.size
    expect host.planner.plan(key) == (model.items.get(key)?.plan else plain_plan([], 0s, settings))
  }
}

// Runs both through five hours of traffic, and returns the plain version.
fn compare(
  seed: Int,
  longest_startup: Duration,
  default_keep_alive: Span,
  has_restarts: Bool,
  has_lifetime: Bool = false,
) -> Model {
  var rng = random.new(u64(seed))
  budget = Size(4 + rng.below(12))
  settings = Settings {
    min_gaps: 5,
    max_gaps: 20,
    default_keep_alive,
    irregular_keep_alive: 5m,
    outlier_percent: Percent(rng.below(12)),
    margin_percent: Percent(rng.below(20)),
    min_margin: 1s * rng.below(20),
    forget_after: 7m + 1m * rng.below(10),
    lifetime: if has_lifetime { draw_lifetime(edit rng) } else { none },
  }

  var host = Host.new(budget, settings), model = Model { budget, settings }
  var next_use = Map.of(Name.all, key => (key, host.now))
  for _ in 0..1500 {
    now = host.now + 1s * rng.below(25)

    // Some calls come at just the time that was asked for, and the rest are late.
    while host.planner.next_wake() is some(wake) and wake <= now and rng.below(2) == 0 {
      host.now = max(host.now, wake)
      expect_same(host.advance(), model.advance(model_time(host.now)))
      expect host.planner.next_wake().map(model_time) == model.next_wake(model_time(host.now))
    }

    host.now = now
    for key in Name.all {
      if next_use[key] > host.now { continue }
      next_use[key] = host.now + next_gap(key, edit rng)
      (size, startup) = (Size(rng.below(8)), 1s * rng.below(longest_startup / 1s))
      actions = host.begin(key, size, startup)
      expect_same(actions, model.begin(key, size, startup, model_time(host.now)))
      expect host.planner.plan(key) == model.items[key].plan
      expect host.planner.gap_count(key) == model.items[key].gaps.size
    }

    while not host.uses.is_empty() and rng.below(3) > 0 {
      position = rng.below(host.uses.size)

      // A use whose load was lost tends to hang.
      if not host.holds(host.uses[position].load) and rng.below(50) > 0 { continue }
      expect_same(host.end(position), model.end(position, model_time(host.now)))
    }

    if rng.below(4) > 0 {
      expect_same(host.advance(), model.advance(model_time(host.now)))
    }

    // Of the latest loads, some are still held, and some have been replaced.
    if rng.below(25) == 0 and not host.loads.is_empty() {
      var position = host.loads.size - 1 - rng.below(min(host.loads.size, 8))
      if rng.below(2) == 0 and host.uses.last() is some(use) { position = use.load.id.number }
      host.lose(position)
      model.lose(host.loads[position].key, position)
    }

    if rng.below(500) == 0 {
      key = Name.all[rng.below(Name.all.size)]
      expect_same(host.forget(key), model.forget(key))
    }

    if has_restarts and rng.below(100) == 0 {
      stopped_at = host.now
      restart(edit host, edit model, edit rng)
      for key in Name.all { next_use[key] = host.now + (next_use[key] - stopped_at) }
    }
  }

  model
}

test "the planner acts as the plain version does" {
  set_time_limit(120s)

  // Loads that take much of a gap are often still under way when keys are ranked.
  longest_startup = each(15s, 2m)

  // The longer of these outlasts every preload window.
  default_keep_alive = each(3m, 12m)
  has_restarts = each(false, true)
  var displaced_count = 0
  for seed in 0..30 {
    displaced_count += compare(
      seed, longest_startup, default_keep_alive, has_restarts,
    ).displaced_count
  }

  // The runs would show little if preloads never had to compete.
  expect displaced_count > 100
}

test "with a lifetime, the planner acts as the plain version does" {
  set_time_limit(120s)
  longest_startup = each(15s, 2m)
  default_keep_alive = each(3m, 12m)
  has_restarts = each(false, true)
  models = List.filled_by(
    20,
    seed => compare(seed, longest_startup, default_keep_alive, has_restarts, has_lifetime: true),
  )
  expect models.sum(model => model.displaced_count) > 50
  expect models.sum(model => model.renewal_count) > 50
  expect models.sum(model => model.replacement_count) > 10
}
