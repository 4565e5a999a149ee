// Orders the resources that are loaded and idle by the startup time that they're expected to save.
//
// A saving changes as its key stays idle. So each key has a time at which its rank goes stale, and
// ranks are only brought up to date when space is short.

import ./history { History }
import ./keyed_queue { KeyedQueue }

// An expected saving, and then the number of the key's latest use, which settles a tie.
pub type Rank = (Duration, Int)

fn rank_of(known: History, now: MonotonicTime) -> Rank {
  claim result == rank_at(known, now)

  (known.expected_saving(now, known.ready_at), known.latest_use)
}

// A key that isn't loaded is ranked as a load that begins now.
pub fn rank_of_preload(known: History, now: MonotonicTime) -> Rank {
  claim result == (known.saving_at(now, now + known.startup), known.latest_use)

  (known.expected_saving(now, now + known.startup), known.latest_use)
}

pub type Ranking<K: Key + Copy + Owned> {
  ranks: KeyedQueue<K, Rank>,
  reviews: KeyedQueue<K, MonotonicTime>,
}

// The lowest-ranked keys, with the space that they hold.
pub data Lowest<K: Key + Copy + Owned> { keys: List<K>, space: i128 }

pub fn Ranking.new() -> Ranking<K> {
  claim every key: K { not result.has(key) }

  Ranking { ranks: KeyedQueue.new(), reviews: KeyedQueue.new() }
}

pub fn Ranking.has(self, key: K) -> Bool { @ranks.has(key) or @reviews.has(key) }

// Adds a key, whose rank is worked out when it's first needed.
pub fn Ranking.add(edit self, key: K, now: MonotonicTime) {
  claim @reviews.priority(key) == now and @differs_only_at(key, old self)

  @reviews.set(key, now)
}

pub fn Ranking.remove(edit self, key: K) {
  claim not @has(key) and @differs_only_at(key, old self)

  @ranks.remove(key)
  @reviews.remove(key)
}

// Takes keys from the bottom until they hold enough space, the next one's saving reaches the limit,
// or there are no more. They stay in the ranking.
pub fn Ranking.lowest(
  edit self,
  histories: Map<K, History>,
  now: MonotonicTime,
  space_needed: i128,
  saving_limit: Duration? = none,
) -> Lowest<K> {
  proved require @is_fresh(histories, now)
  claim @is_fresh(histories, now)
  claim every key: K { @has(key) == (old self).has(key) }
  claim @starts_with(result.keys, histories, now)
  claim result.space == total_size(result.keys, histories)

  @refresh(histories, now)
  var space: i128 = 0
  spec var taken: [K] = []
  keys = @ranks.first_keys((key, rank) => {
    invariant space == total_size(taken, histories)

    if space >= space_needed or (saving_limit is some(limit) and rank.0 >= limit) { return false }
    space += histories[key].size
    spec taken = taken + [key]
    true
  })

  prove keys == taken
  proof keyed_queue.front_is_lowest(@ranks, keys)
  Lowest { keys, space }
}

// Goes through the lowest keys from the top down, and spares each one whose space isn't needed.
// Returns the rest, lowest first.
pub fn Ranking.without_spared(
  self,
  lowest: Lowest<K>,
  histories: Map<K, History>,
  now: MonotonicTime,
  space_needed: i128,
) -> List<K> {
  proved require @starts_with(lowest.keys, histories, now)
  proved require lowest.space == total_size(lowest.keys, histories)
  claim @have_to_go(result, histories, now, space_needed)
  claim total_size(result, histories) >= min(lowest.space, space_needed)

  var keys = List<K>(), space = lowest.space
  spec var going: [K] = []
  for at, key in reverse lowest.keys {
    invariant going == keys.reversed()
    invariant space == total_size(lowest.keys[..at], histories) + total_size(going, histories)
    invariant space >= space_needed or going == lowest.keys[at..]
    invariant every other in going { lowest.keys[at..].has(other) }
    invariant every other in going { space - size_of(other, histories) < space_needed }
    invariant @are_in_order(going, histories, now)
    invariant @lower_ones_fall_short(going, histories, now, space_needed)

    size = histories[key].size
    if space - size >= space_needed {
      space -= size
    } else {
      proof holds_no_more(@keys_below(key, histories, now), lowest.keys[..at], histories)
      keys.push(key)
      spec going = [key] + going
    }
  }

  keys.reverse()
  prove keys == going
  keys
}

// Whether these keys are together expected to save less than the limit.
pub fn save_less_than<K: Key + Copy + Owned>(
  keys: [K],
  histories: Map<K, History>,
  now: MonotonicTime,
  limit: Duration,
) -> Bool {
  claim if result { total_saving(keys, histories, now) < limit.micros() }

  var saving = 0s
  for key in keys {
    known = histories[key]
    saving += known.expected_saving(now, known.ready_at)
    if saving >= limit { return false }
  }

  saving < limit
}

fn Ranking.refresh(edit self, histories: Map<K, History>, now: MonotonicTime) {
  proved require @is_fresh(histories, now)
  claim @is_fresh(histories, now)
  claim every key: K { @has(key) == (old self).has(key) }
  claim every key: K {
    if @has(key) { @ranks.priority(key) == rank_at(histories[key], now) }
  }

  due = @reviews.keys_up_to(now)
  for at, key in due {
    invariant @is_fresh(histories, now)
    invariant every other: K { @has(other) == (old self).has(other) }
    invariant every other: K {
      if @reviews.priority(other) is some(time) and time <= now { due[at..].has(other) }
    }

    known = histories[key]
    @ranks.set(key, rank_of(known, now))
    if known.next_review(now) is some(time) {
      @reviews.set(key, time)
    } else {
      @reviews.remove(key)
    }
  }
}

pub spec fn rank_at(known: History, now: MonotonicTime) -> Rank {
  (known.saving_at(now, known.ready_at), known.latest_use)
}

// In microseconds, since a sum of Durations would be clamped.
pub spec fn total_saving<K: Key + Copy + Owned>(
  keys: [K],
  histories: Map<K, History>,
  now: MonotonicTime,
) -> Int {
  keys.sum(key => if histories.get(key) is some(known) {
    known.saving_at(now, known.ready_at).micros()
  } else {
    0
  })
}

pub spec fn total_size<K: Key + Copy + Owned>(keys: [K], histories: Map<K, History>) -> Int {
  keys.sum(key => size_of(key, histories))
}

spec fn size_of<K: Key + Copy + Owned>(key: K, histories: Map<K, History>) -> Int {
  histories.get(key)?.size else 0
}

// These are the keys to unload for this much space, lowest first. None would fit in the room that's
// left, and a lower key stays only if there's room for it.
pub spec fn Ranking.have_to_go(
  self,
  keys: [K],
  histories: Map<K, History>,
  now: MonotonicTime,
  space_needed: Int,
) -> Bool {
  room_left = total_size(keys, histories) - space_needed
  @are_in_order(keys, histories, now)
    and @lower_ones_fall_short(keys, histories, now, space_needed)
    and (room_left >= 0 or @starts_with(keys, histories, now))
    and every key in keys { size_of(key, histories) > room_left }
}

spec fn Ranking.are_in_order(
  self,
  keys: [K],
  histories: Map<K, History>,
  now: MonotonicTime,
) -> Bool {
  keyed_queue.has_no_repeats(keys)
    and (every key in keys { @has(key) and histories.has(key) })
    and every later in 0..keys.size {
      every earlier in 0..later { not is_below(keys[later], keys[earlier], histories, now) }
    }
}

// No key could stay even if every key below it went.
spec fn Ranking.lower_ones_fall_short(
  self,
  keys: [K],
  histories: Map<K, History>,
  now: MonotonicTime,
  space_needed: Int,
) -> Bool {
  every at, key in keys {
    total_size(@keys_below(key, histories, now), histories) + total_size(keys[at + 1..], histories)
      < space_needed
  }
}

spec fn Ranking.keys_below(self, key: K, histories: Map<K, History>, now: MonotonicTime) -> [K] {
  opaque

  claim keyed_queue.has_no_repeats(result)
  claim every other in result { @has(other) and is_below(other, key, histories, now) }

  histories.keys().filter(other => @has(other) and is_below(other, key, histories, now))
}

spec fn is_below<K: Key + Copy + Owned>(
  key: K,
  other: K,
  histories: Map<K, History>,
  now: MonotonicTime,
) -> Bool {
  histories.get(key) is some(known)
    and histories.get(other) is some(rival)
    and rank_at(known, now) < rank_at(rival, now)
}

// These are different keys of the ranking, and each is the lowest of those that don't come before
// it.
pub spec fn Ranking.starts_with(
  self,
  keys: [K],
  histories: Map<K, History>,
  now: MonotonicTime,
) -> Bool {
  keyed_queue.has_no_repeats(keys) and every at, key in keys {
    @has(key) and histories.get(key) is some(known) and every other, rival in histories {
      if @has(other) and rank_at(rival, now) < rank_at(known, now) { keys[..at].has(other) }
    }
  }
}

// Each key's stored rank is right from now until its review.
pub spec fn Ranking.is_fresh(self, histories: Map<K, History>, now: MonotonicTime) -> Bool {
  every key: K {
    if @has(key) {
      histories.get(key) is some(known)
        and holds_until(@ranks.priority(key), @reviews.priority(key), known, now)
    }
  }
}

spec fn holds_until(
  rank: Rank?,
  review: MonotonicTime?,
  known: History,
  now: MonotonicTime,
) -> Bool {
  every later: MonotonicTime {
    if now <= later and (review is not some(time) or later < time) { rank == rank_at(known, later) }
  }
}

pub spec fn Ranking.differs_only_at(self, key: K, earlier: Ranking<K>) -> Bool {
  every other: K {
    other == key
      or (@ranks.priority(other) == earlier.ranks.priority(other)
        and @reviews.priority(other) == earlier.reviews.priority(other))
  }
}

proof fn holds_no_more<K: Key + Copy + Owned>(part: [K], whole: [K], histories: Map<K, History>) {
  require keyed_queue.has_no_repeats(part) and every key in part { whole.has(key) }
  claim total_size(part, histories) <= total_size(whole, histories)
  decreases part.size

  if part.last() is some(last) and whole.find(last) is some(at) {
    holds_no_more(part[..part.size - 1], whole.without(at), histories)
  }
}
