import ../tests/helpers { at }

test "a use is cold, then still loading until the startup time has passed, and then warm" {
  var pool = Pool<Text>.new()
  starts = [0s, 1s, 2s - 1us, 2s].map(time => pool.begin_use("a", 5, 2s, at(time)).start)
  expect starts == [:cold, :loading, :loading, :warm]
  expect pool.counts == Counts { warm: 1, loading: 2, cold: 1 }
}

test "a resource is in use until the last of its uses ends" {
  var pool = Pool<Text>.new()
  first = pool.begin_use("a", 5, 2s, at(0s))
  second = pool.begin_use("a", 5, 2s, at(0s))
  pool.end_use(first)
  expect pool.is_in_use("a") and not pool.is_open(first) and pool.is_open(second)
  pool.end_use(second)
  expect not pool.is_in_use("a") and pool.is_loaded("a")
}

test "the space used follows each resource's latest size" {
  var pool = Pool<Text>.new()
  _ = pool.preload("a", 5, at(0s), at(0s))
  id = pool.preload("b", 20, at(0s), at(0s))
  _ = pool.begin_use("a", 7, 2s, at(0s))
  expect pool.space_used == 27
  expect pool.release("b") == id and pool.release("b") is none
  expect pool.space_used == 7
}

test "the space in use is that of the loads whose keys have any open use" {
  var pool = Pool<Text>.new()
  _ = pool.preload("idle", 20, at(0s), at(0s))
  hung = pool.begin_use("a", 5, 2s, at(0s))
  expect pool.space_in_use == 5
  _ = pool.release("a")
  expect pool.space_in_use == 0
  pool.end_use(pool.begin_use("a", 7, 2s, at(0s)))
  expect pool.space_in_use == 7
  pool.end_use(hung)
  expect pool.space_in_use == 0 and pool.space_used == 27
}

test "many resources of the largest size can be in use" {
  var pool = Pool<Int>.new()
  for key in 0..1024 { _ = pool.begin_use(key, 1 << 56, 0s, at(0s)) }
  expect pool.space_used == i128(1) << 66
}
