# Notes

## Open questions
- **Should the ranking allow for size?** SPEC.md ranks keys by expected startup time saved, so that's
  what is done, and it isn't divided by size. One large resource can therefore outrank several small
  ones that together save more. A preload does have to beat the total of all that it displaces.
- **May a use go over the budget?** SPEC.md only limits preloading, and a use is reported and not
  requested. So a use is never refused, and resources in use can exceed the budget.
- **When is a load finished?** SPEC.md has the user report a startup time, and not the end of a load.
  So a resource counts as still loading until its startup time has passed.

## What must always hold
1. A resource that I'm using is never unloaded.
2. Preloading never takes me over my space budget.
3. A key with too few recorded gaps gets the default policy.
4. Each of my uses is counted exactly once, as warm, still loading or cold.
5. If I do what I'm told, I hold just what the planner thinks I hold. I'm never told to load what I
   have, or to unload what I don't.
6. When space is short, what's expected to save me the least startup time goes first.
