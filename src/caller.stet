// A caller who does as it's told, for the planner's claims. None of this is built.
//
// It knows only what it has reported and the actions that it was given, so it shares no records
// with the planner.

import ../warmup { Action }
import ./histogram { Span }
import ./pool { Load, Loaded, Start }

pub data Report { size: Size, startup: Span }

pub spec data Caller<K: Key + Copy + Owned> {
  budget: Size,
  // The latest time that it has given.
  now: MonotonicTime,
  // What each key's latest use reported.
  reports: SpecMap<K, Report>,
  held: SpecMap<K, Loaded>,
  // The number of every load that it has ever held.
  seen: SpecSet<Int>,
  // The load that a cold use began, until it's told to carry that out. Its space is set aside.
  waiting_for: Load<K>?,
  // Whether it has ever been given an action that it couldn't carry out, or the wrong identity.
  is_harmed: Bool,
}

pub spec fn Caller.new(budget: Size) -> Caller<K> {
  Caller {
    budget,
    now: MonotonicTime.distant_past(),
    reports: SpecMap<K, Report>(),
    held: SpecMap<K, Loaded>(),
    seen: SpecSet<Int>(),
    waiting_for: none,
    is_harmed: false,
  }
}

// After a restore, a key's latest report is the one in the save.
pub spec fn Caller.recall(self, key: K, report: Report) -> Caller<K> {
  Caller { ..self, reports: @reports.with_entry(key, report) }
}

pub spec fn Caller.space(self) -> Int { space_of(@held) }

spec fn space_of<K: Key + Copy + Owned>(held: SpecMap<K, Loaded>) -> Int {
  opaque
  held.entry_list().sum(entry => entry.value.size)
}

spec fn Caller.hold(self, key: K, resource: Loaded) -> Caller<K> {
  claim result.space() == @space() - (@held.get(key)?.size else 0) + resource.size

  Caller { ..self, held: @held.with_entry(key, resource), seen: @seen.with_key(resource.id.number) }
}

pub spec fn Caller.at(self, now: MonotonicTime) -> Caller<K> {
  Caller { ..self, now: max(@now, now) }
}

// What a use that began now would find.
pub spec fn Caller.start_of(self, key: K) -> Start {
  resource = @held.get(key) else return :cold
  if @now < resource.ready_at { :loading } else { :warm }
}

// A use has to name the load that's held, or a new one if there's none.
pub spec fn Caller.begin_use(self, load: Load<K>, size: Size, startup: Span) -> Caller<K> {
  Load { key, id } = load
  is_misnamed = if @held.has(key) { not @holds(load) } else { @seen.has(id.number) }
  began_at = @held.get(key)?.began_at else @now
  ready_at = @held.get(key)?.ready_at else (@now + startup)
  Caller {
    ..@hold(key, Loaded { id, size, began_at, ready_at }),
    reports: @reports.with_entry(key, Report { size, startup }),
    waiting_for: if @held.has(key) { none } else { load },
    is_harmed: @is_harmed or is_misnamed,
  }
}

pub spec fn Caller.holds(self, load: Load<K>) -> Bool { @held.get(load.key)?.id == load.id }

pub spec fn Caller.lose(self, key: K) -> Caller<K> {
  claim result.space() == @space() - (@held.get(key)?.size else 0)

  Caller { ..self, held: @held.without(key) }
}

pub spec fn Caller.carry_out(self, actions: [Action<K>]) -> Caller<K> {
  last = actions.last() else return self
  @carry_out(actions[..actions.size - 1]).after(last)
}

pub spec fn Caller.after(self, action: Action<K>) -> Caller<K> {
  harmed = Caller { ..self, is_harmed: true }
  match action {
    :load(load) => if @waiting_for == load { Caller { ..self, waiting_for: none } } else { harmed }
    :unload(load) => if @holds(load) { @lose(load.key) } else { harmed }
    :preload(Load { key, id }) => {
      report = @reports.get(key) else return harmed
      if @held.has(key) or @seen.has(id.number) or @space() + report.size > @budget {
        return harmed
      }

      @hold(key, Loaded { id, size: report.size, began_at: @now, ready_at: @now + report.startup })
    }
  }
}
