# Notes

## What must always hold
1. A load is never unloaded while a use that names it is open. With no lifetime, no key is unloaded
   while any of its uses is open.
2. A new use is never given a load whose lifetime is over, unless an open use already names that
   load.
3. Preloading never takes me over my space budget.
4. When space is short, what's expected to save me the least startup time goes first. Each time that
   room is made, a lower resource stays only if it fits in the room that's left, and no resource is
   unloaded that would still fit there.
5. A key with too few recorded gaps gets the default policy.
6. A learned plan never expires sooner than the default policy would.
7. Each of my uses is counted exactly once, as warm, still loading or cold.
8. If I do what I'm told, I hold just what the planner thinks I hold, however late or often I report
   a load that was lost. I'm never told to load what I have, or to unload what I don't.
9. With the same settings and the true age, an idle key that's restored has the gaps and plan that
   it had, and later uses teach it just what they would have with no restart.
10. A save is restored or refused as a whole, and nothing in one can cause a panic.
11. Each of these rules also holds for a restored planner, under its own budget and settings.

## Other rules

### Time and wakes
- Nothing happens between calls. A use that arrives while its plan's unload is overdue is warm,
  unless the load's lifetime is over too. A late call skips a pause or a preload that it has missed.
- A wake may bring no actions. An idle key has one at the end of each stage of its plan, even if
  it was restored, its resource was lost, or it starts too slowly for the lifetime.

### Uses and loads
- A key's size and startup time are those of its latest use. A load takes up its space from the
  moment that it begins, and keeps the ready time that it began with. So one that's slower than was
  reported counts as warm too soon.
- Loads and preloads are numbered from 0, across all keys. A restored planner numbers its loads and
  uses from 0 again, and shares no identity with another.
- A copy of a planner accepts the uses that were open when it was copied, and no later ones of the
  original's. The two give the same identities until one of them begins a use.

### Gaps and plans
- A key's first use records no gap, and nor does a use that overlaps another.
- Gaps are known to within 5%, or a millisecond if that's more.
- A key is regular if a quiet stretch covers at least 40% of the time up to its longest gap, and at
  least four gaps come after it, outliers aside. Of two quiet stretches, the longer one is used, or
  the earlier if they're the same length.
- The largest number of outliers is rounded to the nearest. Each time that gaps are judged, one
  number is used both for the longest gaps and for the quiet stretch. The first pattern that's found
  gives the plan.
- A learned plan has no pause if the pause would be no longer than the startup time.

### Expected savings
- A saving is rounded down. For a key that has left the default policy, the chance of being used is
  the recorded gaps that would end before its unload, out of one more than those that could still
  end.
- If a load wouldn't be ready at the end of a recorded gap, the wait that's left is taken off what
  that gap saves. A preload is judged as a load that begins now. The default policy ignores this.
- The ranking isn't divided by size, so one large resource can outrank several small ones that
  together save more. Of two keys that save the same, the one whose latest use began earlier ranks
  lower.

### Making room and preloading
- A call makes room once for any excess, and then once for each preload. A resource that went for
  one of those isn't spared by a later one.
- A resource of size 0 is never unloaded to make room, and nothing is unloaded for a preload that
  still wouldn't fit.
- A preload that finds no room is tried again an eighth of its window later, so up to eight times in
  all. An unload for space during the window counts as such a try.
- A resource that's lost during its window isn't preloaded again in that idle period. One that's
  lost before its preload has been tried still gets it.

### Lifetimes
- A lifetime is over at the very moment that it ends, even if the load isn't ready yet.
- A load has no wake for its lifetime while an open use names it. Once it's unloaded or lost, its
  lifetime brings no wake or new preload.
- A call's unloads for lifetimes come before all its other actions. Whether one is inside the
  preload window goes by the time of the call.

### Saves
- A save has every key that the planner still knows, even one that's overdue to be forgotten.
  Restoring leaves a key out if, under the new settings, it has expired and reached `forget_after`.
- A restored key has been idle for its saved idle time plus the age, even if that's longer than the
  new clock has run. A negative age counts as zero.
- Any use after a restore is later than the latest use of every restored key.
- A restored key in its preload window is due at once, whatever was tried or lost before the save,
  unless it starts too slowly for the lifetime. One whose plan has no pause has no preload, so it
  isn't loaded until it's used.
- A save's checksum is tested before its version, so a changed version byte counts as damage.
- A save doesn't name its type of key, so it's accepted by any planner that can read all of its
  keys. One with a bad or repeated key is refused even if that key would have been left out.
