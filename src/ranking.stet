// Orders the resources that are loaded and idle by the startup time that they're expected to save.
//
// A saving changes as its key stays idle. So each key has a time at which its rank goes stale, and
// ranks are only brought up to date when space is short.

import ./history { History }
import ./keyed_queue { KeyedQueue }

// An expected saving, and then the number of the key's latest use, which settles a tie.
pub type Rank = (Duration, Int)

pub fn rank_of(known: History, now: MonotonicTime) -> Rank {
  claim result == rank_at(known, now)

  (known.expected_saving(now), known.latest_use)
}

pub type Ranking<K: Key + Copy + Owned> {
  ranks: KeyedQueue<K, Rank>,
  reviews: KeyedQueue<K, MonotonicTime>,
}

// The lowest-ranked keys, with the space that they hold and the total that they'd save.
pub data Lowest<K> { keys: List<K>, space: i128, saving: Duration }

pub fn Ranking.new() -> Ranking<K> {
  claim every key: K { not result.has(key) }

  Ranking { ranks: KeyedQueue.new(), reviews: KeyedQueue.new() }
}

pub fn Ranking.has(self, key: K) -> Bool { @ranks.has(key) or @reviews.has(key) }

// Adds a key, whose rank is worked out when it's first needed.
pub fn Ranking.add(edit self, key: K, now: MonotonicTime) {
  claim @reviews.priority(key) == now and @differs_only_at(key, old self)

  @reviews.set(key, now)
}

pub fn Ranking.remove(edit self, key: K) {
  claim not @has(key) and @differs_only_at(key, old self)

  @ranks.remove(key)
  @reviews.remove(key)
}

// Takes keys from the bottom until they hold enough space, their savings reach the limit, or there
// are no more. They stay in the ranking.
pub fn Ranking.lowest(
  edit self,
  histories: Map<K, History>,
  now: MonotonicTime,
  space_needed: i128,
  saving_limit: Duration? = none,
) -> Lowest<K> {
  proved require @is_fresh(histories, now)
  claim @is_fresh(histories, now)
  claim every key: K { @has(key) == (old self).has(key) }
  claim @starts_with(result.keys, histories, now)
  claim result.saving.micros() == min(total_saving(result.keys, histories, now), 1 << 60)

  @refresh(histories, now)
  var space: i128 = 0, saving = 0s
  spec var taken: [K] = []
  keys = @ranks.first_keys((key, rank) => {
    invariant saving.micros() == min(total_saving(taken, histories, now), 1 << 60)

    if space >= space_needed or (saving_limit is some(limit) and saving >= limit) { return false }
    space += histories[key].size
    saving += rank.0
    spec taken = taken + [key]
    true
  })

  prove keys == taken
  proof keyed_queue.front_is_lowest(@ranks, keys)
  Lowest { keys, space, saving }
}

fn Ranking.refresh(edit self, histories: Map<K, History>, now: MonotonicTime) {
  proved require @is_fresh(histories, now)
  claim @is_fresh(histories, now)
  claim every key: K { @has(key) == (old self).has(key) }
  claim every key: K {
    if @has(key) { @ranks.priority(key) == rank_at(histories[key], now) }
  }

  due = @reviews.keys_up_to(now)
  for at, key in due {
    invariant @is_fresh(histories, now)
    invariant every other: K { @has(other) == (old self).has(other) }
    invariant every other: K {
      if @reviews.priority(other) is some(time) and time <= now { due[at..].has(other) }
    }

    known = histories[key]
    @ranks.set(key, rank_of(known, now))
    if known.next_review(now) is some(time) {
      @reviews.set(key, time)
    } else {
      @reviews.remove(key)
    }
  }
}

pub spec fn rank_at(known: History, now: MonotonicTime) -> Rank {
  (known.saving_at(now), known.latest_use)
}

// In microseconds, since a sum of Durations would be clamped.
pub spec fn total_saving<K: Key + Copy + Owned>(
  keys: [K],
  histories: Map<K, History>,
  now: MonotonicTime,
) -> Int {
  keys.sum(key => if histories.get(key) is some(known) { known.saving_at(now).micros() } else { 0 })
}

// These are different keys of the ranking, and each is the lowest of those that don't come before
// it.
pub spec fn Ranking.starts_with(
  self,
  keys: [K],
  histories: Map<K, History>,
  now: MonotonicTime,
) -> Bool {
  keyed_queue.has_no_repeats(keys) and every at, key in keys {
    @has(key) and histories.get(key) is some(known) and every other, rival in histories {
      if @has(other) and rank_at(rival, now) < rank_at(known, now) { keys[..at].has(other) }
    }
  }
}

// Each key's stored rank is right from now until its review.
pub spec fn Ranking.is_fresh(self, histories: Map<K, History>, now: MonotonicTime) -> Bool {
  every key: K {
    if @has(key) {
      histories.get(key) is some(known)
        and holds_until(@ranks.priority(key), @reviews.priority(key), known, now)
    }
  }
}

spec fn holds_until(
  rank: Rank?,
  review: MonotonicTime?,
  known: History,
  now: MonotonicTime,
) -> Bool {
  every later: MonotonicTime {
    if now <= later and (review is not some(time) or later < time) { rank == rank_at(known, later) }
  }
}

pub spec fn Ranking.differs_only_at(self, key: K, earlier: Ranking<K>) -> Bool {
  every other: K {
    other == key
      or (@ranks.priority(other) == earlier.ranks.priority(other)
        and @reviews.priority(other) == earlier.reviews.priority(other))
  }
}
