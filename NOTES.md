# Notes

## Open questions
None.

## What must always hold
1. A load is never unloaded while a use that names it is open. With no lifetime, no key is unloaded
   while any of its uses is open.
2. Preloading never takes me over my space budget.
3. A key with too few recorded gaps gets the default policy.
4. Each of my uses is counted exactly once, as warm, still loading or cold.
5. If I do what I'm told, I hold just what the planner thinks I hold, however late or often I report
   a load that was lost. I'm never told to load what I have, or to unload what I don't.
6. When space is short, what's expected to save me the least startup time goes first. A lower
   resource stays only if it fits in the room that's left.
7. A learned plan never expires sooner than the default policy would.
8. Each time that room is made, no resource is unloaded that would still fit in the room that's
   left.
9. With the same settings and the true age, an idle key that's restored has the gaps and plan that
   it had, and later uses teach it just what they would have with no restart.
10. Each of these rules also holds for a restored planner, under its own budget and settings.
11. A save is restored or refused as a whole, and nothing in one can cause a panic.
12. A new use is never given a load whose lifetime is over, unless an open use already names that
    load.

## Other rules
- The ranking isn't divided by size, so one large resource can outrank several small ones that
  together save more.
- A use is never refused, so resources in use can exceed the budget by any amount.
- A load ends when its startup time has passed, so one that's slower than was reported counts as
  warm too soon.
- `Random` may be used for tokens, so long as no decision depends on it.
- A time that's earlier than one already given counts as that later time.
- Nothing happens between calls. A use that arrives while its plan's unload is overdue is warm,
  unless the load's lifetime is over too. A late call skips a pause or a preload that it has missed.
- A copy of a planner accepts the uses that were open when it was copied, and no later ones of the
  original's.
- Loads and preloads are numbered from 0, across all keys. A report of another planner's load
  changes nothing. A planner and its copy give the same identities until one of them begins a use.
  A restored planner numbers its loads and uses from 0 again, and shares no identity with another.
- A key's first use records no gap, and nor does a use that overlaps another.
- A key's size and startup time are those of its latest use. A load that's under way keeps the ready
  time that it began with.
- A resource takes up its space from the moment that its load begins.
- Gaps are known to within 5%, or a millisecond if that's more.
- A key is regular if a quiet stretch covers at least 40% of the time up to its longest gap, and at
  least four gaps come after it, outliers aside. The number of outliers is rounded to the nearest.
- Gaps that show no pattern are judged again with one fewer outlier, down to none. Each time, that
  number is used both for the longest gaps and for the quiet stretch. The first pattern that's
  found gives the plan.
- Of two quiet stretches, the longer one is used, or the earlier if they're the same length.
- A learned plan has no pause if the pause would be no longer than the startup time.
- A key with no recorded gap is expected to save a tenth of its startup time, rounded down. From its
  first gap, a key with the default policy has an even chance of being used. For any other, the
  chance is the recorded gaps that would end before its unload, out of one more than those that
  could still end.
- If a load wouldn't be ready at the end of a recorded gap, the wait that's left is taken off what
  that gap saves. A preload is judged as a load that begins now. The default policy ignores this.
- Of two keys that save the same, the one whose latest use began earlier ranks lower.
- A resource of size 0 is never unloaded to make room.
- A call makes room once for any excess, and then once for each preload. A resource that went for
  one of those isn't spared by a later one.
- Nothing is unloaded for a preload that still wouldn't fit.
- A preload that finds no room is tried up to eight times in all, spread evenly over its window.
- An unload for space during the window counts as such a try, so the next is an eighth of the window
  later. No try comes after the window has ended.
- A resource that's lost during its window isn't preloaded again in that idle period. One that's
  lost before its preload has been tried still gets it.
- A lifetime is over at the very moment that it ends, even if the load isn't ready yet.
- A load that an open use names has no wake for its lifetime. If that's over when the last such use
  ends, that call unloads it. Until then, a new use finds the old load, and is warm or still
  loading. So a load whose own uses always overlap is kept until none is open.
- A call's unloads for lifetimes come before all its other actions.
- A load that's unloaded or lost has no lifetime left, and so brings no wake or new preload.
- Whether an unload for a lifetime is inside the preload window goes by the time of the call.
  There's no limit on how many new preloads that brings in one window.
- A key that starts too slowly for the lifetime still has a wake when its pause ends. If it's
  restored in its preload window, it isn't due at once.
- Saving changes nothing, not even the latest time. A key in use is saved as if its uses had just
  ended. The same calls give the same bytes.
- A save has every key that the planner still knows, even one that's overdue to be forgotten.
  Restoring leaves a key out if, under the new settings, it has expired and reached `forget_after`.
- A restored key has been idle for its saved idle time plus the age, even if that's longer than the
  new clock has run. A negative age counts as zero.
- Restored keys keep their order of latest uses, and any use after the restore is later than those.
- A restored key in its preload window is due at once, whatever was tried or lost before the save.
  One whose plan has no pause has no preload, so it isn't loaded until it's used.
- A restored key has the same wakes as one whose resource was lost, so a wake may bring no actions.
- A save's checksum is tested before its version, so a changed version byte counts as damage.
- A save with a bad or repeated key is refused even if that key would have been left out.
- A save doesn't name its type of key. It's accepted by any planner that can read all of its keys.
- Every later release has to read the saves of this one.
