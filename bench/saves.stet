// Times restoring and saving a planner whose keys each have 100 gaps. Half are hourly, and the rest
// have gaps of every length up to a day, which are the slowest to restore.
//
// Its argument is the number of keys.

import random
import warmup { Planner }
import ../src/histogram { BinIndex }
import ../src/save_format { SavedKey }

const gaps_per_key = 100
const hour_bin = 310
const day_bin = 375

// It's written directly, since reporting so many uses would take far longer than what's timed.
fn make_save(key_count: Size) -> List<u8> {
  var keys = Map<Text, SavedKey>(), rng = random.new(1)
  for key in 0..key_count {
    gaps = List.filled_by(
      gaps_per_key,
      _ => BinIndex(if key % 2 == 0 { hour_bin } else { rng.below(day_bin) }),
    )
    keys["resource-{key}"] = SavedKey { gaps, size: 1, startup: 5s, idle: 1s * rng.below(3600) }
  }

  save_format.encode(keys)
}

fn main() -> u8 {
  [some(key_count)] = Env.args().map(arg => Size.of(try arg.to_int())) else {
    Log.line("give the number of keys")
    return 2
  }

  save = make_save(key_count)
  start = Clock.monotonic()
  planner = Planner<Text>.restore(save, 0s, start, key_count)
  restored_at = Clock.monotonic()
  again = planner.save(start)
  saved_at = Clock.monotonic()
  if again != save { panic("the restored planner gave another save") }

  Console.print("{save.size} bytes")
  Console.print("{(restored_at - start).ms()} ms to restore")
  Console.print("{(saved_at - restored_at).ms()} ms to save")
  0
}
