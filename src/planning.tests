import random
import ../tests/helpers { times_of }

fn histogram_of(gaps: [Duration]) -> Histogram {
  var histogram = Histogram.new()
  for gap in gaps { histogram.record(gap, 1000) }
  histogram
}

fn plan_of(gaps: [Duration], startup: Span = 2s, settings: Settings = Settings {}) -> Plan {
  schedule_for(histogram_of(gaps), startup, settings).plan
}

// Whether a use that comes after this gap finds its resource ready.
fn Plan.is_warm_after(self, gap: Duration, startup: Duration = 2s) -> Bool {
  if @pause is some(pause) and pause.unload_after <= gap < pause.preload_after + startup {
    return false
  }

  gap < @expire_after
}

test "the default policy lasts until the tenth gap" {
  expect plan_of(List.filled(each(0..10), 1h)) == Plan { policy: :default, expire_after: 10m }
  expect plan_of(List.filled(10, 1h)).policy == :learned
}

test "a periodic key is unloaded at once, and is ready shortly before its next use" {
  period = each(1m, 1h, 24h, 24h * 365)
  Schedule { plan, window_end } =
    schedule_for(histogram_of(List.filled(10, period)), 2s, Settings {})
  pause = plan.pause else panic("no pause")
  expect pause.unload_after == 10s
  expect period * 3 / 4 < pause.preload_after < period - 2s
  expect period < window_end < period * 5 / 4
  expect plan.expire_after == if period == 1m { 10m } else { window_end }
}

test "a slower start is preloaded that much earlier" {
  quick = plan_of(List.filled(10, 1h), 1s).pause else panic("no pause")
  slow = plan_of(List.filled(10, 1h), 61s).pause else panic("no pause")
  expect quick.preload_after - slow.preload_after == 1m
}

test "a resource stays loaded if its pause would be shorter than its start" {
  plan = plan_of(List.filled(10, 2m), 50s)
  expect plan.policy == :learned and plan.pause is none and plan.is_warm_after(2m)
}

test "a pause is kept only if it's longer than the startup time" {
  pause = plan_of(List.filled(10, 1h), 0s).pause else panic("no pause")

  // The load takes one startup time out of this, and the pause is what's left.
  half = (pause.preload_after - pause.unload_after) / 2
  expect plan_of(List.filled(10, 1h), half).pause is none
  expect plan_of(List.filled(10, 1h), half - 1us).pause is not none
}

// The bin for 2m ends at 120.6s, and the one for 1h runs from 3,494.1s to 3,668.8s.
test "each learned time is moved by the larger of the two margins" {
  (margin_percent, min_margin, seconds) = each(
    (0, 0s, [120, 3494, 3668]),
    (25, 0s, [150, 2620, 4586]),
    (0, 100s, [220, 3394, 3768]),
    (25, 100s, [220, 2620, 4586]),
  )
  gaps = List.filled(10, 2m) + List.filled(10, 1h)
  plan = plan_of(gaps, 0s, Settings { margin_percent, min_margin })
  pause = plan.pause else panic("no pause")
  expect [pause.unload_after / 1s, pause.preload_after / 1s, plan.expire_after / 1s] == seconds
}

test "the share of outliers is rounded to the nearest number of gaps" {
  (outlier_percent, is_covered) = each((0, true), (12, true), (13, false))
  gaps = List.filled(17, 1h) + List.filled(3, 2h)
  expect plan_of(gaps, settings: Settings { outlier_percent }).is_warm_after(2h) == is_covered
}

test "it takes four gaps after a quiet stretch to make a pattern" {
  (count, policy) = each((3, Policy.irregular), (4, Policy.learned))
  expect plan_of(List.filled(10, 1s) + List.filled(count, 1h)).policy == policy
}

// The quiet stretch from 0 is 39.6% of the time up to the longest gap, and then 41.6%.
test "it takes a quiet stretch of 40% to make a pattern" {
  (shortest, policy) = each((25m, Policy.irregular), (26m, Policy.learned))
  expect plan_of(List.filled(5, shortest) + [30m, 40m, 50m, 1h, 1h]).policy == policy
}

// Ties are rare, as the bins grow. These are from 1ms to 6.034ms, and from 6.335ms to 11.369ms.
test "even the shortest gaps show no pattern without a quiet stretch" {
  gaps = List.filled(each(1, 4, 100), 0s)
  expect plan_of(gaps, settings: Settings { min_gaps: 1 }).policy == :irregular
}

test "of two quiet stretches of the same length, the earlier is used" {
  gaps = List.filled(5, 0s) + [6034us] + List.filled(4, 11369us)
  plan = plan_of(gaps, 0s, Settings { outlier_percent: 0, margin_percent: 0, min_margin: 0s })
  expect plan.pause == Pause { unload_after: 1ms, preload_after: 6034us }
}

test "a key that's used in bursts stays loaded through a burst, and pauses between them" {
  plan = plan_of(List.filled_by(40, at => if at % 4 == 3 { 1h } else { 2m }))
  expect plan.is_warm_after(2m) and plan.is_warm_after(1h)
  expect not plan.is_warm_after(3m) and not plan.is_warm_after(45m)
}

test "the gaps between long bursts are only learned if they aren't taken for outliers" {
  gaps = List.filled_by(100, at => if at % 20 == 19 { 3h } else { 1m })
  (outlier_percent, is_learned) = each((5, false), (0, true))
  expect plan_of(gaps, settings: Settings { outlier_percent }).is_warm_after(3h) == is_learned
}

test "one early gap and one outage don't spoil a pattern" {
  expect plan_of(List.filled(10, 1h) + [20m, 90h]) == plan_of(List.filled(12, 1h))
}

test "gaps that show no pattern are judged again with fewer outliers" {
  gaps = List.filled(93, 1h) + [9h, 9h, 9h, 10h, 10h, 11h, each(11h, 90h)]
  expect times_of(plan_of(gaps, 20s)) == [4035.7s, 28235.1s, 39977.5s]
}

test "gaps that show a pattern aren't judged again" {
  gaps = List.filled(94, 1h) + [9h, 9h, 9h, 9h, 10h, 10h]
  expect times_of(plan_of(gaps, 20s)) == [4035.7s, 28235.1s, 36260.8s]
}

test "a job that sometimes skips a run is ready for either run" {
  plan = plan_of(List.filled_by(20, at => if at % 10 == 0 { 2h } else { 1h }))
  expect plan.is_warm_after(1h) and plan.is_warm_after(2h) and not plan.is_warm_after(30m)
}

test "gaps that are spread evenly get a plain keep-alive" {
  plan = plan_of(List.filled_by(30, at => 2m * at))
  expect plan == Plan { policy: :irregular, expire_after: 20m }
}

test "uses that come at random are seldom taken for a pattern" {
  (gap_count, most_mistakes) = each((10, 200), (20, 100), (50, 10), (100, 2))
  var rng = random.new(1), mistakes = 0
  for _ in 0..1000 {
    gaps = List.filled_by(gap_count, _ => {
      Duration.from_float_seconds(-600.0 * (1.0 - rng.float()).ln()) else panic("not finite")
    })

    if plan_of(gaps).policy == :learned { mistakes += 1 }
  }

  expect mistakes <= most_mistakes
}

// The generated gaps are moved away from zero, and repeated, so that many have a pattern.
test "a learned plan is warm for all but the outliers" (minutes: List<u8>, seconds: u8) {
  offset = each(0s, 3h)
  gaps = minutes.flat_map(count => List.filled(Int(count) % 3 + 1, offset + 1m * count))
  startup = Duration.from_seconds(seconds)
  plan = plan_of(gaps, startup)
  if plan.policy != :learned { return }

  outliers = (gaps.size + 10) / 20
  expect gaps.count(gap => gap >= plan.expire_after) <= outliers
  expect gaps.count(gap => gap < plan.expire_after and not plan.is_warm_after(gap, startup))
    <= outliers
}

data Cluster { minutes: u16, count: u8 }

test "allowing more outliers never makes a regular key irregular" (clusters: List<Cluster>) {
  gaps = clusters.flat_map(cluster => List.filled(cluster.count % 16, 1m * cluster.minutes))
  recorded = histogram_of(gaps)
  is_learned = List.filled_by(101, percent => {
    schedule_for(recorded, 2s, Settings { outlier_percent: Percent(percent) }).plan.policy
      == :learned
  })

  expect is_learned.is_sorted()
}

test "a plan's times are in order" (gaps: List<Span>, startup: Span, settings: Settings) {
  recorded = histogram_of(gaps.flat_map(gap => List.filled(4, gap)))
  Schedule { plan, window_end } = schedule_for(recorded, startup, settings)
  expect plan.expire_after >= 0s
  if plan.pause is some(pause) {
    expect 0s <= pause.unload_after < pause.preload_after <= window_end <= plan.expire_after
  }
}
