// A priority queue in which a key can be moved or removed. Each change takes logarithmic time.

import sorted { SortedMap }

pub type KeyedQueue<K: Key + Copy + Owned, P: Key + Ordered + Copy + Owned> {
  // A key's place is its priority and a serial number, so that ties come out in their order of
  // entry.
  places: Map<K, (P, Int)>,
  order: SortedMap<(P, Int), K>,
  next_serial: Int,
}
  claim @order.is_valid()
  claim every entry in @order.entries() { @places.get(entry.value) == entry.key }
  claim every key, place in @places { @order.get(place) == key and place.1 < @next_serial }

pub fn KeyedQueue.new() -> KeyedQueue<K, P> {
  claim every key: K { not result.has(key) }

  KeyedQueue { places: Map(), order: SortedMap.new(), next_serial: 0 }
}

pub fn KeyedQueue.has(self, key: K) -> Bool { @places.has(key) }

pub spec fn KeyedQueue.priority(self, key: K) -> P? { (try @places.get(key)).0 }

// Adds a key, or moves it if it's already there.
pub fn KeyedQueue.set(edit self, key: K, priority: P) {
  claim @priority(key) == priority
  claim every other: K {
    other == key or @priority(other) == (old self).priority(other)
  }

  place = (priority, @next_serial)
  @next_serial += 1
  if @places.put(key, place) is some(earlier) { _ = @order.remove(earlier) }
  _ = @order.put(place, key)
}

pub fn KeyedQueue.remove(edit self, key: K) {
  claim not @has(key)
  claim every other: K {
    other == key or @priority(other) == (old self).priority(other)
  }

  if @places.swap_remove(key) is some(place) { _ = @order.remove(place) }
}

pub fn KeyedQueue.lowest_priority(self) -> P? {
  claim every key: K {
    if @priority(key) is some(priority) { result is some(lowest) and lowest <= priority }
  }

  (try @order.first()).key.0
}

// Returns the keys from the front of the queue, up to the first one that `accepts` refuses.
pub fn KeyedQueue.first_keys(self, accepts: fn(K, P) -> Bool) -> List<K> {
  claim @starts_with(result)

  var keys = List<K>()
  for entry in @order.iter() {
    invariant @starts_with(keys) and _rest.entries() == @order.entries()[keys.size..]

    if not accepts(entry.value, entry.key.0) { break }
    keys.push(entry.value)
  }

  keys
}

pub fn KeyedQueue.keys_up_to(self, limit: P) -> List<K> {
  claim every key: K {
    result.has(key) == (@priority(key) is some(priority) and priority <= limit)
  }

  claim has_no_repeats(result)

  @first_keys((_, priority) => priority <= limit)
}

pub spec fn KeyedQueue.starts_with(self, keys: [K]) -> Bool {
  keys.size <= @order.entries().size and every at, key in keys { key == @order.entries()[at].value }
}

// Each key at the front has the lowest priority of all those that don't come before it.
pub proof fn front_is_lowest<K: Key + Copy + Owned, P: Key + Ordered + Copy + Owned>(
  queue: KeyedQueue<K, P>,
  keys: [K],
) {
  require queue.starts_with(keys)
  claim has_no_repeats(keys)
  claim every key in keys { queue.has(key) }
  claim every at, key in keys {
    every other: K {
      if queue.priority(key) is some(own) and queue.priority(other) is some(its) and its < own {
        keys[..at].has(other)
      }
    }
  }
}

pub spec fn has_no_repeats<K: Key + Copy + Owned>(keys: [K]) -> Bool {
  every later in 0..keys.size {
    every earlier in 0..later { keys[earlier] != keys[later] }
  }
}
