// Turns a histogram of idle gaps into a plan for the next idle period.

import ./histogram { Bin, Capacity, Histogram, Span }

// A key is regular if a quiet stretch takes up at least this much of the range of its gaps. It's
// under half, so that a periodic job which sometimes skips a run is still regular.
const min_quiet_percent = 40

// It takes this many gaps after a quiet stretch to tell a pattern from a few long gaps by chance.
const min_cluster = 4

pub type Percent = Int where 0 <= it <= 100
pub type Lifetime = Duration where it > 0s

pub data Settings {
  // A key with fewer recorded gaps than this gets the default policy.
  min_gaps: Capacity = 10,
  // How many of its latest gaps a key remembers.
  max_gaps: Capacity = 100,
  // How long the default policy keeps an idle resource.
  default_keep_alive: Span = 10m,
  // How long an idle resource is kept if its key's gaps have no pattern.
  irregular_keep_alive: Span = 20m,
  // The largest share of gaps that may come after a preload window. As many again may fall in the
  // quiet stretch before it.
  outlier_percent: Percent = 5,
  // A learned time is moved by this share of itself, in the direction that keeps a resource loaded.
  margin_percent: Percent = 10,
  // And it's moved by at least this much.
  min_margin: Span = 10s,
  // An expired key is forgotten once it has been idle this long, so no longer gap is learned.
  forget_after: Span = 24h * 35,
  // How long after it began a load or preload is due to be unloaded. Uses don't renew it.
  lifetime: Lifetime? = none,
} where min_gaps <= max_gaps, "min_gaps can't be more than max_gaps"

pub type Policy = default | irregular | learned

// What to do with an idle resource. Each time is measured from the end of its last use.
pub data Plan { policy: Policy, pause: Pause? = none, expire_after: Duration }

// A part of an idle period in which no use is expected, and so the resource isn't kept.
pub data Pause { unload_after: Duration, preload_after: Duration }

// A preload is only tried from the end of the pause until `window_end`, after which no use is
// expected. The plan may keep a loaded resource for longer.
pub data Schedule { plan: Plan, window_end: Duration = 0s }

// A stretch of idle time in which almost no gaps ended. It holds its length and not its end, since
// each use compares a length for every bin.
type Quiet { start: Duration, length: Duration }

// A quiet stretch that makes a key regular, and its longest gap, outliers aside.
type Pattern { quiet: Quiet, longest: Duration }

// A search that slides a stretch over the bins, from the shortest gaps up, and never moves it back.
type QuietSearch {
  // The next stretch to try covers the bins from `start_bin` up to, but not including, `end_bin`.
  start_bin: Int = 0,
  end_bin: Int = 0,
  gaps_before_start: Int = 0,
  gaps_before_end: Int = 0,
  // That stretch begins as the bin before `start_bin` ends.
  start: Duration = 0s,
  // This is empty at first, which is too short to make any key regular.
  longest_found: Quiet = Quiet { start: 0s, length: 0s },
}

pub fn default_plan(settings: Settings) -> Plan {
  Plan { policy: :default, expire_after: settings.default_keep_alive }
}

pub fn schedule_for(gaps: Histogram, startup: Span, settings: Settings) -> Schedule {
  claim (result.plan.policy == :default) == (gaps.gap_count() < settings.min_gaps)
  claim result.plan.policy == :learned or result.plan.pause is none
  claim match result.plan.policy {
    :default => result.plan.expire_after == settings.default_keep_alive
    :irregular => result.plan.expire_after == settings.irregular_keep_alive
    :learned => result.plan.expire_after >= settings.default_keep_alive
  }

  if gaps.gap_count() < settings.min_gaps { return Schedule { plan: default_plan(settings) } }
  learn(gaps, startup, settings)
    else Schedule { plan: Plan { policy: :irregular, expire_after: settings.irregular_keep_alive } }
}

// Returns none if the gaps have no pattern.
fn learn(gaps: Histogram, startup: Span, settings: Settings) -> Schedule? {
  outliers = (gaps.gap_count() * settings.outlier_percent + 50) / 100
  Pattern { quiet, longest } = try first_pattern(gaps, outliers)
  unload_after = quiet.start + margin(quiet.start, settings)
  preload_after = quiet.end() - margin(quiet.end(), settings) - startup

  // A pause that's no longer than the load that ends it would cost more than it saves.
  is_worthwhile = preload_after - unload_after > startup
  window_end = longest + margin(longest, settings)
  plan = Plan {
    policy: :learned,
    pause: if is_worthwhile { Pause { unload_after, preload_after } } else { none },
    expire_after: max(window_end, settings.default_keep_alive),
  }

  Schedule { plan, window_end }
}

// Judges the gaps with this many outliers, then with one fewer, and so on, until a pattern shows.
//
// The outliers are set aside from the longest gap down, in whole bins. Fewer of them can only
// shorten a quiet stretch and lengthen the longest gap, so a stretch that has fallen short once
// always will. Nothing new can show until another bin is kept. So this judges once for each bin
// that could be the last one kept, and a single search carries on through them all.
fn first_pattern(gaps: Histogram, most_outliers: Int) -> Pattern? {
  var search = QuietSearch {}, kept_count = 0
  for last_kept, bin in gaps.bins {
    kept_count += bin.count
    set_aside_count = gaps.gap_count() - kept_count
    if set_aside_count > most_outliers { continue }

    // With any more outliers than this, the bin would be set aside too.
    outliers = min(most_outliers, set_aside_count + bin.count - 1)
    search.try_new_stretches(gaps.bins[..=last_kept], kept_count, outliers)
    quiet = search.longest_found
    if quiet.length >= percent_of(bin.end(), min_quiet_percent) {
      return Pattern { quiet, longest: bin.end() }
    }
  }

  none
}

// Moves the stretch's end on for as long as a cluster of the bins' gaps comes after it. For each
// end, it tries the longest stretch that has at most `outliers` gaps inside.
fn QuietSearch.try_new_stretches(edit self, bins: [Bin], gap_count: Int, outliers: Int) {
  while gap_count - @gaps_before_end >= min_cluster {
    decreases bins.size - @end_bin

    while @gaps_before_end - @gaps_before_start > outliers {
      decreases bins.size - @start_bin

      @gaps_before_start += bins[@start_bin].count
      @start = bins[@start_bin].end()
      @start_bin += 1
    }

    quiet = Quiet { start: @start, length: bins[@end_bin].start() - @start }
    if quiet.length > @longest_found.length { @longest_found = quiet }

    @gaps_before_end += bins[@end_bin].count
    @end_bin += 1
  }
}

fn Quiet.end(self) -> Duration { @start + @length }

fn margin(time: Duration, settings: Settings) -> Duration {
  max(percent_of(time, settings.margin_percent), settings.min_margin)
}

// It divides first, since a long time would be clamped if it were multiplied.
fn percent_of(time: Duration, percent: Percent) -> Duration { time / 100 * percent }
