// A caller who does as it's told, for the planner's claims. None of this is built.
//
// It knows only what it has reported and the actions that it was given, so it shares no records
// with the planner.

import ../warmup { Action }
import ./histogram { Span }
import ./pool { Loaded, Start }

pub data Report { size: Size, startup: Span }

pub spec data Caller<K: Key + Copy + Owned> {
  budget: Size,
  // The latest time that it has given.
  now: MonotonicTime,
  // What each key's latest use reported.
  reports: SpecMap<K, Report>,
  held: SpecMap<K, Loaded>,
  // The key of a cold use that's waiting to be told to load. Its space is already set aside.
  waiting_for: K?,
  // Whether it has ever been given an action that it couldn't carry out.
  is_harmed: Bool,
}

pub spec fn Caller.new(budget: Size) -> Caller<K> {
  Caller {
    budget,
    now: MonotonicTime.distant_past(),
    reports: SpecMap<K, Report>(),
    held: SpecMap<K, Loaded>(),
    waiting_for: none,
    is_harmed: false,
  }
}

pub spec fn Caller.space(self) -> Int { space_of(@held) }

spec fn space_of<K: Key + Copy + Owned>(held: SpecMap<K, Loaded>) -> Int {
  opaque
  held.entry_list().sum(entry => entry.value.size)
}

spec fn Caller.hold(self, key: K, resource: Loaded) -> Caller<K> {
  claim result.space() == @space() - (@held.get(key)?.size else 0) + resource.size

  Caller { ..self, held: @held.with_entry(key, resource) }
}

pub spec fn Caller.at(self, now: MonotonicTime) -> Caller<K> {
  Caller { ..self, now: max(@now, now) }
}

// What a use that began now would find.
pub spec fn Caller.start_of(self, key: K) -> Start {
  resource = @held.get(key) else return :cold
  if @now < resource.ready_at { :loading } else { :warm }
}

pub spec fn Caller.begin_use(self, key: K, size: Size, startup: Span) -> Caller<K> {
  ready_at = @held.get(key)?.ready_at else (@now + startup)
  Caller {
    ..@hold(key, Loaded { size, ready_at }),
    reports: @reports.with_entry(key, Report { size, startup }),
    waiting_for: if @held.has(key) { none } else { key },
  }
}

pub spec fn Caller.lose(self, key: K) -> Caller<K> {
  claim result.space() == @space() - (@held.get(key)?.size else 0)

  Caller { ..self, held: @held.without(key) }
}

pub spec fn Caller.carry_out(self, actions: [Action<K>]) -> Caller<K> {
  last = actions.last() else return self
  @carry_out(actions[..actions.size - 1]).after(last)
}

pub spec fn Caller.after(self, action: Action<K>) -> Caller<K> {
  harmed = Caller { ..self, is_harmed: true }
  match action {
    :load(key) => if @waiting_for == key { Caller { ..self, waiting_for: none } } else { harmed }
    :unload(key) => if @held.has(key) { @lose(key) } else { harmed }
    :preload(key) => {
      report = @reports.get(key) else return harmed
      if @held.has(key) or @space() + report.size > @budget { return harmed }
      @hold(key, Loaded { size: report.size, ready_at: @now + report.startup })
    }
  }
}
