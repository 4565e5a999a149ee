// A priority queue in which a key can be moved or removed. Each change takes logarithmic time.

import sorted { SortedMap }

pub type KeyedQueue<K: Key + Copy + Owned, P: Key + Ordered + Copy + Owned> {
  // A key's place is its priority and a serial number, so that ties come out in their order of
  // entry.
  places: Map<K, (P, Int)>,
  order: SortedMap<(P, Int), K>,
  next_serial: Int,
}
  claim @order.is_valid()
  claim every entry in @order.entries() { @places.get(entry.value) == entry.key }

pub fn KeyedQueue.new() -> KeyedQueue<K, P> {
  KeyedQueue { places: Map(), order: SortedMap.new(), next_serial: 0 }
}

pub fn KeyedQueue.has(self, key: K) -> Bool { @places.has(key) }

// Adds a key, or moves it if it's already there.
pub fn KeyedQueue.set(edit self, key: K, priority: P) {
  claim every other: K { @has(other) == (other == key or (old self).has(other)) }

  place = (priority, @next_serial)
  @next_serial += 1
  if @places.put(key, place) is some(earlier) { _ = @order.remove(earlier) }
  _ = @order.put(place, key)
}

pub fn KeyedQueue.remove(edit self, key: K) {
  claim every other: K { @has(other) == (other != key and (old self).has(other)) }

  if @places.swap_remove(key) is some(place) { _ = @order.remove(place) }
}

pub fn KeyedQueue.lowest_priority(self) -> P? { (try @order.first()).key.0 }

// Returns the keys from the front of the queue, up to the first one that `accepts` refuses.
pub fn KeyedQueue.first_keys(self, accepts: fn(K, P) -> Bool) -> List<K> {
  claim every key in result { @has(key) }
  claim has_no_repeats(result)

  var keys = List<K>()
  for entry in @order.iter() {
    if not accepts(entry.value, entry.key.0) { break }
    keys.push(entry.value)
  }

  keys
}

pub fn KeyedQueue.keys_up_to(self, limit: P) -> List<K> {
  claim every key in result { @has(key) }
  claim has_no_repeats(result)

  @first_keys((_, priority) => priority <= limit)
}

pub spec fn has_no_repeats<K: Key + Copy + Owned>(keys: [K]) -> Bool {
  every later in 0..keys.size {
    every earlier in 0..later { keys[earlier] != keys[later] }
  }
}
