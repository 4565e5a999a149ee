// Draws settings and traffic, on which a Pair compares the planner with its plain version.

import random
import warmup { Capacity, Lifetime, Percent, Settings, Span }
import ./helpers { at }
import ./host { Name }
import ./model { Model }
import ./pair { Pair }

test "the planner acts as the plain version does" {
  set_time_limit(120s)
  models = run_each_mix(30, _ => none)

  // The runs would show little if preloads never had to compete.
  expect models.sum(model => model.displaced_count) > 100
}

test "with a lifetime, the planner acts as the plain version does" {
  set_time_limit(120s)
  models = run_each_mix(20, (edit rng) => draw_lifetime(edit rng))
  expect models.sum(model => model.displaced_count) > 50
  expect models.sum(model => model.renewal_count) > 50
  expect models.sum(model => model.replacement_count) > 10
}

// What may happen now and then, besides uses and wakes.
type Upset = loss | forgetting | restart

// Has the test run once for each mix of traffic, and returns the plain version that each seed left.
fn run_each_mix(seed_count: Size, first_lifetime: fn(edit random.Rng) -> Lifetime?) -> List<Model> {
  // Loads that take much of a gap are often still under way when keys are ranked.
  longest_startup = each(15s, 2m)

  // The longer of these outlasts every preload window.
  default_keep_alive = each(3m, 12m)
  upsets: List<Upset> = each([:loss, :forgetting], [:loss, :forgetting, :restart])
  List.filled_by(seed_count, seed => {
    var rng = random.new(u64(seed))
    budget = draw_budget(edit rng)
    var settings = draw_settings(default_keep_alive, edit rng)
    settings.lifetime = first_lifetime(edit rng)
    var traffic = Traffic.new(Pair.new(budget, settings), rng, longest_startup)

    // This is about five hours.
    for _ in 0..1500 { traffic.take_turn(upsets) }
    traffic.pair.model
  })
}

type Traffic {
  pair: Pair,
  rng: random.Rng,
  longest_startup: Duration,
  next_use: Map<Name, MonotonicTime>,
}

fn Traffic.new(take pair: Pair, take rng: random.Rng, longest_startup: Duration) -> Traffic {
  next_use = Map.of(Name.all, key => (key, pair.host.now))
  Traffic { pair, rng, longest_startup, next_use }
}

fn Traffic.take_turn(edit self, upsets: [Upset]) {
  @pass_time()
  @begin_due_uses()
  @end_some_uses()
  if @rng.below(4) > 0 { @pair.advance() }
  for upset in upsets {
    match upset {
      :loss => if @rng.below(25) == 0 { @lose_recent_load() }
      :forgetting => if @rng.below(500) == 0 { @pair.forget(Name.all[@rng.below(Name.all.size)]) }
      :restart => if @rng.below(100) == 0 { @restart() }
    }
  }
}

fn Traffic.pass_time(edit self) {
  now = @pair.host.now + 1s * @rng.below(25)

  // Some calls come at just the time that was asked for, and the rest are late.
  while @pair.host.planner.next_wake() is some(wake) and wake <= now and @rng.below(2) == 0 {
    @pair.move_to(wake)
    @pair.advance()
  }

  @pair.move_to(now)
}

fn Traffic.begin_due_uses(edit self) {
  now = @pair.host.now
  for key in Name.all {
    if @next_use[key] > now { continue }
    @next_use[key] = now + draw_gap(key, edit @rng)
    (size, startup) = (Size(@rng.below(8)), 1s * @rng.below(@longest_startup / 1s))
    @pair.begin(key, size, startup)
  }
}

fn Traffic.end_some_uses(edit self) {
  while not @pair.host.uses.is_empty() and @rng.below(3) > 0 {
    position = @rng.below(@pair.host.uses.size)

    // A use whose load was lost tends to hang.
    is_lost = not @pair.host.holds(@pair.host.uses[position].load)
    if is_lost and @rng.below(50) > 0 { continue }
    @pair.end(position)
  }
}

// Of the latest loads, some are still held, and some have been replaced.
fn Traffic.lose_recent_load(edit self) {
  load_count = @pair.host.loads.size
  if load_count == 0 { return }
  var number = load_count - 1 - @rng.below(min(load_count, 8))
  if @rng.below(2) == 0 and @pair.host.uses.last() is some(use) { number = use.load.id.number }
  @pair.lose(number)
}

// Restarts with a new budget, other settings and a clock that may have only just started.
fn Traffic.restart(edit self) {
  (age, budget) = (1s * @rng.below(330) - 30s, draw_budget(edit @rng))
  now = at(1m * @rng.below(3))
  for key in Name.all { @next_use[key] = now + (@next_use[key] - @pair.host.now) }
  @pair.restart(age, now, budget, redraw_settings(@pair.host.settings, edit @rng))
}

// One key is periodic, one skips some of its runs, one comes in bursts and one comes at random.
fn draw_gap(key: Name, edit rng: random.Rng) -> Duration {
  match key {
    :ann => 5m + 1s * rng.below(20)
    :bob => if rng.below(10) == 0 { 8m } else { 4m }
    :cat => if rng.below(3) == 0 { 6m } else { 1s * rng.below(30) }
    :dan => 1s * rng.below(500)
  }
}

fn draw_budget(edit rng: random.Rng) -> Size { 4 + rng.below(12) }

fn draw_settings(default_keep_alive: Span, edit rng: random.Rng) -> Settings {
  Settings {
    min_gaps: 5,
    max_gaps: 20,
    default_keep_alive,
    irregular_keep_alive: 5m,
    outlier_percent: Percent(rng.below(12)),
    margin_percent: Percent(rng.below(20)),
    min_margin: 1s * rng.below(20),
    forget_after: 7m + 1m * rng.below(10),
  }
}

fn redraw_settings(earlier: Settings, edit rng: random.Rng) -> Settings {
  Settings {
    ..earlier,
    min_gaps: Capacity(4 + rng.below(5)),
    max_gaps: Capacity(8 + rng.below(13)),
    margin_percent: Percent(rng.below(20)),
    forget_after: 7m + 1m * rng.below(10),
    lifetime: if earlier.lifetime is none { none } else { draw_lifetime(edit rng) },
  }
}

// Some are shorter than a startup time or a preload window, and some outlast several uses.
fn draw_lifetime(edit rng: random.Rng) -> Lifetime {
  if rng.below(2) == 0 { 5s + 1s * rng.below(60) } else { 1m + 1s * rng.below(600) }
}
