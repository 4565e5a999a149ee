// A plain version of planning, written from README.md and NOTES.md. It keeps every gap and tries
// every stretch, and it shares no code or constants with src/.

import random
import warmup { Capacity, Pause, Percent, Plan, Planner, Settings, Span }

// All that's known of a gap, or of a quiet stretch, is that it lies between two times.
pub data Stretch { start: Duration, end: Duration }

pub fn bin_around(gap: Duration) -> Stretch {
  var start = 0s, end = 1ms
  while end <= gap {
    start = end
    end += end / 20
  }

  Stretch { start, end }
}

pub fn plain_plan(gaps: [Stretch], startup: Duration, settings: Settings) -> Plan {
  if gaps.size < settings.min_gaps {
    return Plan { policy: :default, expire_after: settings.default_keep_alive }
  }

  most = gaps.size.mul_div(settings.outlier_percent, 100, :half_up) else panic("too many gaps")
  for outliers in reverse 0..=most {
    if learned_plan(gaps, outliers, startup, settings) is some(plan) { return plan }
  }

  Plan { policy: :irregular, expire_after: settings.irregular_keep_alive }
}

// Returns none if the gaps show no pattern with just this number of outliers.
fn learned_plan(gaps: [Stretch], outliers: Int, startup: Duration, settings: Settings) -> Plan? {
  longest = try gaps.map(gap => gap.end).sorted().reversed().get(outliers)
  usual = gaps.filter(gap => gap.end <= longest)
  quiet = try quiet_stretches(usual, outliers).min_by(it => (it.start - it.end, it.start))
  if quiet.end - quiet.start < longest / 100 * 40 { return none }

  unload_after = quiet.start + plain_margin(quiet.start, settings)
  ready_after = quiet.end - plain_margin(quiet.end, settings)
  pause = Pause { unload_after, preload_after: ready_after - startup }
  Plan {
    policy: :learned,
    pause: if pause.preload_after - pause.unload_after <= startup { none } else { pause },
    expire_after: max(longest + plain_margin(longest, settings), settings.default_keep_alive),
  }
}

// A preload window ends when the plan would expire if the gaps alone decided that.
pub fn plain_window_end(gaps: [Stretch], settings: Settings) -> Duration {
  plain_plan(gaps, 0s, Settings { ..settings, default_keep_alive: 0s }).expire_after
}

// Every stretch that has only outliers in it, and at least four gaps after it.
fn quiet_stretches(gaps: [Stretch], outliers: Int) -> List<Stretch> {
  var found = List<Stretch>()
  for start in [0s] + gaps.map(gap => gap.end) {
    for end in gaps.map(gap => gap.start) {
      inside = gaps.count(gap => start <= gap.start < end)
      after = gaps.count(gap => gap.start >= end)
      if inside <= outliers and after >= 4 { found.push(Stretch { start, end }) }
    }
  }

  found
}

fn plain_margin(time: Duration, settings: Settings) -> Duration {
  share = time / 100 * settings.margin_percent
  if share > settings.min_margin { share } else { settings.min_margin }
}

// Reports uses that have these gaps between them, and checks the plan that the last one leaves.
// The others report another startup time, which the plan has to ignore.
fn compare_plan(gaps: [Duration], startup: Span, settings: Settings) -> Plan {
  var planner = Planner<Int>.new(1, settings), now = MonotonicTime.distant_past()
  for at, gap in [0s] + gaps {
    now += gap
    (use, _) = planner.begin_use(0, 1, if at == gaps.size { startup } else { 7s }, now)
    now += 3s
    _ = planner.end_use(use, now)
  }

  plan = planner.plan(0)
  expect plan == plain_plan(gaps.last_items(settings.max_gaps).map(bin_around), startup, settings)
  plan
}

// Gaps in up to three clusters, each of which may be tight or wide.
fn clustered_gaps(edit rng: random.Rng) -> List<Duration> {
  var gaps = List<Duration>()
  for _ in 0..=rng.below(3) {
    (least, spread) = (1s * rng.below(1000), 1 + rng.below(1000))
    for _ in 0..=rng.below(12) { gaps.push(least + 1s * rng.below(spread)) }
  }

  rng.shuffle(edit gaps)
  gaps
}

test "plans are those of the plain version, for clustered gaps and many settings" {
  var rng = random.new(1), plans = List<Plan>()
  for _ in 0..2000 {
    settings = Settings {
      min_gaps: Capacity(1 + rng.below(10)),
      max_gaps: Capacity(10 + rng.below(20)),
      default_keep_alive: 1s * rng.below(1000),
      irregular_keep_alive: 1s * rng.below(1000),
      outlier_percent: Percent(rng.below(30)),
      margin_percent: Percent(rng.below(30)),
      min_margin: 1s * rng.below(60),
    }

    plans.push(compare_plan(clustered_gaps(edit rng), 1s * rng.below(300), settings))
  }

  // The runs would show little if some kind of plan were rare.
  expect plans.count(plan => plan.policy == :default) > 100
  expect plans.count(plan => plan.policy == :irregular) > 100
  expect plans.count(plan => plan.policy == :learned and plan.pause is none) > 100
  expect plans.count(plan => plan.pause is not none) > 100
}

type Gaps = List<u32> where it.size <= 20

test "plans are those of the plain version, for any settings" (
  millis: Gaps,
  startup: Span,
  settings: Settings,
) {
  gaps = millis.flat_map(count => List.filled(2, Duration.from_ms(count)))

  // A key that's forgotten has no gaps to plan from. model.tests compares when that happens.
  _ = compare_plan(gaps, startup, Settings { ..settings, forget_after: 1h })
}
