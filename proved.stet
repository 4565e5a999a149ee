// This file is only here for its proofs. Generic code is proved for the types that it's used with,
// so these calls have the planner's claims proved for keys of Text as well as of Int.
import bytes { Anywhere, Bytes }
import ./src/save_format { SavedKey }
import ./warmup { Planner, Settings, Span }

fn make_every_call<K: Key + Copy + Owned + Bytes<Anywhere>>(
  key: K,
  size: Size,
  startup: Span,
  now: MonotonicTime,
) {
  var planner = Planner<K>.new(size, Settings {})
  (use, _) = planner.begin_use(key, size, startup, now)
  _ = planner.end_use(use, now)
  _ = planner.advance(now)
  _ = planner.plan(key)
  _ = Planner<K>.restore(planner.save(now), 0s, now, size)
  planner.report_lost(use.load)
  _ = planner.forget(key)
}

pub fn with_int_key(key: Int, size: Size, startup: Span, now: MonotonicTime) {
  make_every_call<Int>(key, size, startup, now)
}

pub fn with_text_key(key: Text, size: Size, startup: Span, now: MonotonicTime) {
  make_every_call<Text>(key, size, startup, now)
}

pub fn saves_read_back(numbers: Map<Int, SavedKey>, texts: Map<Text, SavedKey>) -> Bool {
  claim succeeds and result

  save_format.decode<Int>(save_format.encode(numbers)) == numbers
    and save_format.decode<Text>(save_format.encode(texts)) == texts
}
