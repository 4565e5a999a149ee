// Turns a histogram of idle gaps into a plan for the next idle period.

import ./histogram { Bin, Capacity, Histogram, Span }

// A key is regular if a quiet stretch takes up at least this much of the range of its gaps. It's
// under half, so that a periodic job which sometimes skips a run is still regular.
const min_quiet_percent = 40

// It takes this many gaps after a quiet stretch to tell a pattern from a few long gaps by chance.
const min_cluster = 4

pub type Percent = Int where 0 <= it <= 100
pub type Lifetime = Duration where it > 0s

pub data Settings {
  // A key with fewer recorded gaps than this gets the default policy.
  min_gaps: Capacity = 10,
  // How many of its latest gaps a key remembers.
  max_gaps: Capacity = 100,
  // How long the default policy keeps an idle resource.
  default_keep_alive: Span = 10m,
  // How long an idle resource is kept if its key's gaps have no pattern.
  irregular_keep_alive: Span = 20m,
  // The share of gaps that may come after a learned expiry. As many again may fall in its pause.
  outlier_percent: Percent = 5,
  // A learned time is moved by this share of itself, in the direction that keeps a resource loaded.
  margin_percent: Percent = 10,
  // And it's moved by at least this much.
  min_margin: Span = 10s,
  // An expired key is forgotten once it has been idle this long, so no longer gap is learned.
  forget_after: Span = 24h * 35,
  // How long after it began a load or preload is due to be unloaded. Uses don't renew it.
  lifetime: Lifetime? = none,
} where min_gaps <= max_gaps, "min_gaps can't be more than max_gaps"

pub type Policy = default | irregular | learned

// What to do with an idle resource. Each time is measured from the end of its last use.
pub data Plan { policy: Policy, pause: Pause? = none, expire_after: Duration }

// A part of an idle period in which no use is expected, and so the resource isn't kept.
pub data Pause { unload_after: Duration, preload_after: Duration }

// A preload is only tried from the end of the pause until `window_end`, after which no use is
// expected. The plan may keep a loaded resource for longer.
pub data Schedule { plan: Plan, window_end: Duration = 0s }

// A stretch of idle time in which almost no gaps ended.
type Quiet { start: Duration, end: Duration }

pub fn schedule_for(gaps: Histogram, startup: Span, settings: Settings) -> Schedule {
  claim (result.plan.policy == :default) == (gaps.gap_count() < settings.min_gaps)
  claim result.plan.policy == :learned or result.plan.pause is none
  claim match result.plan.policy {
    :default => result.plan.expire_after == settings.default_keep_alive
    :irregular => result.plan.expire_after == settings.irregular_keep_alive
    :learned => result.plan.expire_after >= settings.default_keep_alive
  }

  if gaps.gap_count() < settings.min_gaps {
    return Schedule { plan: Plan { policy: :default, expire_after: settings.default_keep_alive } }
  }

  learn(gaps, startup, settings)
    else Schedule { plan: Plan { policy: :irregular, expire_after: settings.irregular_keep_alive } }
}

// Returns none if the gaps have no pattern.
fn learn(gaps: Histogram, startup: Span, settings: Settings) -> Schedule? {
  outliers = (gaps.gap_count() * settings.outlier_percent + 50) / 100
  bins = without_longest(gaps.bins, outliers)
  longest = (try bins.last()).end()
  quiet = try longest_quiet(bins, outliers)
  if quiet.end - quiet.start < percent_of(longest, min_quiet_percent) { return none }

  unload_after = quiet.start + margin(quiet.start, settings)
  preload_after = quiet.end - margin(quiet.end, settings) - startup

  // A pause that's no longer than the load that ends it would cost more than it saves.
  is_worthwhile = preload_after - unload_after > startup
  window_end = longest + margin(longest, settings)
  plan = Plan {
    policy: :learned,
    pause: if is_worthwhile { Pause { unload_after, preload_after } } else { none },
    expire_after: max(window_end, settings.default_keep_alive),
  }

  Schedule { plan, window_end }
}

// Leaves out the last bins, as long as they hold no more than `outliers` gaps between them.
fn without_longest(bins: [Bin], outliers: Int) -> [Bin] {
  var dropped = 0
  for at, bin in reverse bins {
    dropped += bin.count
    if dropped > outliers { return bins[..=at] }
  }

  bins[..0]
}

// Finds the longest stretch that has at most `outliers` gaps in it, and a cluster of gaps after it.
fn longest_quiet(bins: [Bin], outliers: Int) -> Quiet? {
  var best: Quiet? = none

  // The stretch that ends at `bin` covers the bins from `first` on, which hold `inside` gaps.
  var first = 0, inside = 0, after = bins.sum(bin => Int(bin.count))
  for bin in bins {
    if after < min_cluster { break }
    while inside > outliers {
      decreases bins.size - first

      inside -= bins[first].count
      first += 1
    }

    quiet = Quiet { start: if first == 0 { 0s } else { bins[first - 1].end() }, end: bin.start() }
    if best is not some(known) or quiet.end - quiet.start > known.end - known.start { best = quiet }
    inside += bin.count
    after -= bin.count
  }

  best
}

fn margin(time: Duration, settings: Settings) -> Duration {
  max(percent_of(time, settings.margin_percent), settings.min_margin)
}

// It divides first, since a long time would be clamped if it were multiplied.
fn percent_of(time: Duration, percent: Percent) -> Duration { time / 100 * percent }
