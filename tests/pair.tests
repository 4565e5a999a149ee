// Makes each call of both the planner and its plain version, and checks that they agree.

import warmup { Action, Settings, Span }
import ./helpers { Move, moves }
import ./host { Host, Name }
import ./model { Model }

pub type Pair { pub readonly host: Host, pub readonly model: Model }

pub fn Pair.new(budget: Size, settings: Settings) -> Pair {
  Pair { host: Host.new(budget, settings), model: Model { budget, settings } }
}

// Lets time pass, without making a call.
pub fn Pair.move_to(edit self, now: MonotonicTime) { @host.now = max(@host.now, now) }

pub fn Pair.begin(edit self, key: Name, size: Size, startup: Span) {
  actions = @host.begin(key, size, startup)
  expect_same(actions, @model.begin(key, size, startup, model_time(@host.now)))
  @expect_same_plan(key)
}

pub fn Pair.end(edit self, position: Int) {
  expect_same(@host.end(position), @model.end(position, model_time(@host.now)))
}

pub fn Pair.advance(edit self) {
  expect_same(@host.advance(), @model.advance(model_time(@host.now)))
  @expect_same_wake()
}

pub fn Pair.lose(edit self, load_number: Int) {
  @host.lose(load_number)
  @model.lose(@host.loads[load_number].key, load_number)
}

pub fn Pair.forget(edit self, key: Name) { expect_same(@host.forget(key), @model.forget(key)) }

pub fn Pair.restart(
  edit self,
  age: Duration,
  now: MonotonicTime,
  budget: Size,
  settings: Settings,
) {
  @model.restart(model_time(@host.now), age, model_time(now), budget, settings)
  @host.restart(age, now, budget, settings)
  @expect_same_wake()
  for key in Name.all { @expect_same_plan(key) }
}

fn Pair.expect_same_wake(self) {
  expect @host.planner.next_wake().map(model_time) == @model.next_wake(model_time(@host.now))
}

fn Pair.expect_same_plan(self, key: Name) {
  expect @host.planner.gap_count(key) == @model.gap_count(key)
  expect @host.planner.plan(key) == @model.plan(key)
}

// The host checks the order of the actions.
fn expect_same(actual: [Action<Name>], expected: [Move<Name>]) {
  expect moves(actual).map(move => "{move}").sorted() == expected.map(move => "{move}").sorted()
}

// The plain version's clock is far ahead of the planner's, so that it can show when a restored
// key's idle period began.
fn model_time(time: MonotonicTime) -> MonotonicTime { time + 1000h }
