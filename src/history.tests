test "a key can have been idle for longer than the clock has run" {
  now = clock_start + each(0s, 1m, 100h)
  var known = History.new(Settings {}, now)
  known.set_idle(4m, now)
  expect known.idle_at(now + 1m) == 5m
  expect known.stage_at(now) == :kept(now + 6m)

  known.set_idle(10m, now)
  expect known.stage_at(now) == :expired
}
