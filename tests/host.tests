// A caller that does as it's told, and checks that no action harms it.

import bytes { Bytes }
import warmup { Action, Counts, Load, Planner, Settings, Span, Use }
import ../src/save_format { SavedKey }

pub type Name = ann | bob | cat | dan

pub Name is Bytes

// `position` is where its load is in the host's list.
data Held { position: Int, size: Size, began_at: MonotonicTime, ready_at: MonotonicTime }

pub data Host {
  planner: Planner<Name>,
  settings: Settings,
  now: MonotonicTime = MonotonicTime.distant_past(),
  uses: List<Use<Name>> = [],
  // Every load and preload that it has ever carried out.
  loads: List<Load<Name>> = [],
  held: Map<Name, Held> = Map(),
  reported: Map<Name, (Size, Span)> = Map(),
  counts: Counts = Counts {},
}

pub fn Host.new(budget: Size, settings: Settings) -> Host {
  Host { planner: Planner.new(budget, settings), settings }
}

pub fn Host.begin(edit self, key: Name, size: Size, startup: Span) -> List<Action<Name>> {
  (use, actions) = @planner.begin_use(key, size, startup, @now)

  // What has outlived its lifetime is unloaded before the use begins.
  outlived = @outlived()
  for action in actions[..outlived.size] {
    :unload(load) = action else panic("{action} came before an unload for a lifetime")
    expect outlived.has(load.key)
    @release(load)
  }

  if edit @held.get(key) is some(resource) {
    resource.size = size
    is_ready = resource.ready_at <= @now
    expect use.start == if is_ready { :warm } else { :loading }
    if is_ready { @counts.warm += 1 } else { @counts.loading += 1 }
  } else {
    expect use.start == :cold
    @counts.cold += 1
  }

  @uses.push(use)
  @reported[key] = (size, startup)
  @carry_out(actions[outlived.size..])
  expect @loads[@held[key].position] == use.load
  expect @outlived().is_empty()
  actions
}

pub fn Host.end(edit self, position: Int) -> List<Action<Name>> {
  actions = @planner.end_use(@uses.remove(position), @now)
  @carry_out(actions)
  expect @outlived().is_empty()
  actions
}

pub fn Host.advance(edit self) -> List<Action<Name>> {
  wake = @planner.next_wake()
  actions = @planner.advance(@now)
  if not actions.is_empty() { expect wake is some(time) and time <= @now }
  @carry_out(actions)
  expect @outlived().is_empty()

  // A caller that sleeps until the next wake must never spin.
  if @planner.next_wake() is some(time) { expect time > @now }
  actions
}

// Reports that one of its loads is gone. That may be old news, and then it holds what it did
// before.
pub fn Host.lose(edit self, position: Int) {
  load = @loads[position]
  @planner.report_lost(load)
  if @held.get(load.key)?.position == position { @held.swap_remove(load.key) }
  @carry_out([])
}

pub fn Host.forget(edit self, key: Name) -> List<Action<Name>> {
  if @is_using(key) {
    expect @planner.forget(key) fails warmup.InUse {}
    return []
  }

  actions = @planner.forget(key)
  @carry_out(actions)
  expect not @held.has(key)
  actions
}

// Drops all that it holds, and goes on with a planner that's restored from its own save.
pub fn Host.restart(
  edit self,
  age: Duration,
  now: MonotonicTime,
  budget: Size,
  settings: Settings,
) {
  planner = Planner<Name>.restore(@planner.save(@now), age, now, budget, settings)
  self = Host { planner, settings, now, reported: @reported }
  @carry_out([])
}

pub fn Host.holds(self, load: Load<Name>) -> Bool {
  @held.get(load.key) is some(resource) and @loads[resource.position] == load
}

fn Host.is_using(self, key: Name) -> Bool { @uses.any(use => use.key == key) }

fn Host.is_using_load(self, load: Load<Name>) -> Bool { @uses.any(use => use.load == load) }

// When a load's lifetime is over, unless an open use names it.
fn Host.lifetime_end(self, key: Name) -> MonotonicTime? {
  resource = try @held.get(key)
  if @is_using_load(@loads[resource.position]) { return none }
  resource.began_at + (try @settings.lifetime)
}

fn Host.outlived(self) -> List<Name> {
  Name.all.filter(key => @lifetime_end(key) is some(end) and end <= @now)
}

fn Host.space(self) -> Int { @held.values().sum(resource => resource.size) }

fn Host.carry_out(edit self, actions: [Action<Name>]) {
  for action in actions {
    match action {
      :unload(load) => @release(load)
      :load(load) => {
        expect @is_using(load.key)
        @hold(load)
      }
      :preload(load) => {
        expect @planner.gap_count(load.key) >= @settings.min_gaps
        @hold(load)
        expect @space() <= @planner.budget
      }
    }
  }

  expect @planner.counts() == @counts and @planner.space_used() == @space()
  for key in Name.all {
    expect @planner.is_loaded(key) == @held.has(key) and @planner.is_in_use(key) == @is_using(key)
    if @lifetime_end(key) is some(end) { expect @planner.next_wake() is some(wake) and wake <= end }
  }

  if @space() > @planner.budget {
    expect @held.all((key, resource) => @is_using(key) or resource.size == 0)
  }
}

fn Host.hold(edit self, load: Load<Name>) {
  expect not @held.has(load.key) and load.id.number == @loads.size
  (size, startup) = @reported[load.key]
  @held[load.key] = Held { position: @loads.size, size, began_at: @now, ready_at: @now + startup }
  @loads.push(load)
}

fn Host.release(edit self, load: Load<Name>) {
  expect not @is_using_load(load)
  if @is_using(load.key) { expect @outlived().has(load.key) }
  expect @held.swap_remove(load.key) is some(resource) and @loads[resource.position] == load
}

type Step =
  | begin(Name, Size, Span)
  | end(u8)
  | repeat(Name, Size, Span)
  | wait(Span)
  | wake
  | lose(u8)
  | forget(Name)
  | restart(Duration, MonotonicTime, Size, Settings)

fn take_steps(take host: Host, steps: [Step]) {
  for step in steps {
    match step {
      :begin(key, size, startup) => _ = host.begin(key, size, startup)
      :end(pick) => if not host.uses.is_empty() { _ = host.end(Int(pick) % host.uses.size) }
      :repeat(key, size, gap) => for _ in 0..12 {
        host.now += gap
        _ = host.begin(key, size, 1ms)
        _ = host.end(host.uses.size - 1)
      }
      :wait(time) => host.now += time
      :wake => {
        host.now = max(host.now, host.planner.next_wake() else host.now)
        _ = host.advance()
      }
      :lose(pick) => if not host.loads.is_empty() {
        host.lose(host.loads.size - 1 - Int(pick) % host.loads.size)
      }
      :forget(key) => _ = host.forget(key)
      :restart(age, now, budget, settings) => host.restart(age, now, budget, settings)
    }
  }

  // Everything is let go in the end.
  while not host.uses.is_empty() { _ = host.end(0) }
  host.now = MonotonicTime.distant_future()
  _ = host.advance()
  expect host.held.is_empty() and host.planner.next_wake() is none
}

test "no calls or settings harm a caller" (budget: Size, settings: Settings, steps: List<Step>) {
  take_steps(Host.new(budget, settings), steps)
}

// With one key and a short lifetime, uses often outlive the loads that they name.
type LossStep = begin | end(u8) | lose | wait(u8) | wake

test "no order of uses, losses and lifetimes harms a caller" (drawn: List<LossStep>) {
  steps = drawn.map(step => match step {
    :begin => Step.begin(:ann, 60, 20s)
    :end(pick) => Step.end(pick)
    :lose => Step.lose(0)
    :wait(minutes) => Step.wait(1m * minutes)
    :wake => Step.wake
  })

  take_steps(Host.new(each(0, 100), Settings { lifetime: each(5m, 30m) }), steps)
}

test "no values in a save harm a caller" (
  drawn: Map<Name, SavedKey>,
  age: Duration,
  now: MonotonicTime,
  budget: Size,
  settings: Settings,
  steps: List<Step>,
) {
  // Gaps are repeated so that some keys have a pattern.
  var keys = Map<Name, SavedKey>(), reported = Map<Name, (Size, Span)>()
  for key, saved in drawn {
    keys[key] = SavedKey { ..saved, gaps: saved.gaps.flat_map(gap => List.filled(5, gap)) }
    reported[key] = (saved.size, saved.startup)
  }

  planner = Planner<Name>.restore(save_format.encode(keys), age, now, budget, settings)
  var host = Host { planner, settings, now, reported }
  for _ in 0..each(0, 3, 50) {
    host.now = host.planner.next_wake() else host.now
    _ = host.advance()
  }

  take_steps(host, steps)
}
