// Orders the resources that are loaded and idle by the startup time that they're expected to save.
//
// A saving changes as its key stays idle. So each key has a time at which its rank goes stale, and
// ranks are only brought up to date when space is short.

import ./history { History }
import ./keyed_queue { KeyedQueue }

// An expected saving, and then the number of the key's latest use, which settles a tie.
pub type Rank = (Duration, Int)

pub fn rank_of(known: History, now: MonotonicTime) -> Rank {
  (known.expected_saving(now), known.latest_use)
}

pub type Ranking<K: Key + Copy + Owned> {
  ranks: KeyedQueue<K, Rank>,
  reviews: KeyedQueue<K, MonotonicTime>,
}

// The lowest-ranked keys, with the space that they hold and the total that they'd save.
pub data Lowest<K> { keys: List<K>, space: i128, saving: Duration }

pub fn Ranking.new() -> Ranking<K> {
  Ranking { ranks: KeyedQueue.new(), reviews: KeyedQueue.new() }
}

pub fn Ranking.has(self, key: K) -> Bool { @ranks.has(key) or @reviews.has(key) }

// Adds a key, or notes that its rank has changed.
pub fn Ranking.review(edit self, key: K, now: MonotonicTime) { @reviews.set(key, now) }

pub fn Ranking.remove(edit self, key: K) {
  @ranks.remove(key)
  @reviews.remove(key)
}

// Takes keys from the bottom until they hold enough space, their savings reach the limit, or there
// are no more. They stay in the ranking.
pub fn Ranking.lowest(
  edit self,
  histories: Map<K, History>,
  now: MonotonicTime,
  space_needed: i128,
  saving_limit: Duration? = none,
) -> Lowest<K> {
  claim every key in result.keys { @has(key) }
  claim every key: K { @has(key) == (old self).has(key) }

  @refresh(histories, now)
  var space: i128 = 0, saving = 0s
  keys = @ranks.first_keys((key, rank) => {
    if space >= space_needed or (saving_limit is some(limit) and saving >= limit) { return false }
    space += histories[key].size
    saving += rank.0
    true
  })

  Lowest { keys, space, saving }
}

fn Ranking.refresh(edit self, histories: Map<K, History>, now: MonotonicTime) {
  claim every key: K { @has(key) == (old self).has(key) }

  for key in @reviews.keys_up_to(now) {
    known = histories[key]
    @ranks.set(key, rank_of(known, now))
    if known.next_review(now) is some(time) {
      @reviews.set(key, time)
    } else {
      @reviews.remove(key)
    }
  }
}
