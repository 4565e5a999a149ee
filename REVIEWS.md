# Reviews

## 2027-01-07, of 030ff8f

This second review looked where the first didn't. **One bug was found,** and there are six more gaps
for the owner to decide on. Unless it's said otherwise, the settings are the defaults, the budget is
100, A has size 60 and startup 20s, the planner is advanced at each wake, and a use ends at once.

### The bug: a regular key is taken for irregular if its long gaps vary a little

**An hourly job stops being warm for good.**

- *Input.* For 90 days, A is used on each hour from 7:00. Its last use of the day is at 20:00, 21:00
  and 22:00 in turn. So 14 gaps in 15 are exactly an hour, and the rest are 11, 10 or 9 hours.
- *Right answer.* A keeps a learned plan, and nearly all of its uses are warm. SPEC.md gives the
  plain keep-alive to irregular keys, and README.md says that a key is learned "if there's a long
  quiet stretch in which almost no gaps end". None of A's ends in under an hour, or between 1 and 9
  hours. If every day ends at the same one of those three times, 98% of its uses are warm.
- *What it did.* **42 uses are warm and 1,308 are cold.** None is warm after the fifth day. The plan
  is `:irregular`, so A is kept for 20 minutes after each use, and is gone before the next. With an
  `outlier_percent` of either 3 or 7, over 90% are warm.

**Bursts within README.md's limit aren't preloaded.**

- *Input.* A has 200 hourly bursts of 15 uses, 30s apart. Every second burst begins 20s late.
- *Right answer.* Once they're learned, the bursts begin warm. README.md says that such a key "is
  preloaded for the next", for "up to about 16 uses a burst". With none late, the last 100 all do.
- *What it did.* **None of the last 100 begins warm,** and the plan is `:irregular` before each.
  Shorter bursts fail too. If each is up to five minutes late at random, 30% of bursts of 13 begin
  warm, 80% of bursts of 12, and over 99% of bursts of 11.

NOTES.md's rule for a regular key ("at least four gaps come after it, outliers aside") can be read
as allowing both. They count as a bug since README.md promises otherwise, and no owner would want an
hourly job to be always cold. The first review's gap 4 is about bursts that are over the limit.

### Gaps for the owner to decide on

The program follows README.md and NOTES.md in each of these. The worst is first.

1. **Keys that are used just once push out a busy one.** Each size is 10. A has startup 1s, and is
   used every 10s. Halfway between its uses, a new key with startup 2s is used, and never again. A
   is cold 3,591 times in 3,600, since a new key is given an even chance. If those keys have startup
   1s, it's cold once. A crawler that reads each document would do this.
2. **One time that's too late stops the planner's clock, with no warning.** The lifetime is 30
   minutes, and A is used hourly for a day. One `advance` is given a time a week ahead. Of A's next
   144 hourly uses, one is cold and 143 count as still loading. They share one load for six days,
   and A's plan becomes `:irregular`. Advancing to `distant_future()`, to unload everything before
   stopping, also forgets every key, so a save after that is empty.
3. **Nothing limits how many keys are remembered.** With a new key each second, as for documents,
   the planner grows to 980 MB, though the budget holds ten. With a `forget_after` of an hour it's
   13 MB or less, but a daily key then couldn't be learned.
4. **Retiring one key can lose the whole save.** The keys are cases of a variant, as in the demo:
   `report`, `sync` and `search`. The next release drops `sync`. Its restore fails with
   `:bad_contents`, even with `removed = ["sync"]`, so the other two lose what they had learned.
5. **A frequent key is loaded again for almost every use.** A has startup 1s, is used every 30s, and
   has the budget to itself. It's loaded 2,870 times in a day, where the default policy loads it
   once, for the same counts. Such short pauses also hurt a caller that polls. If A is used 59s into
   every second minute, and `advance` is only called each half minute, 710 of 720 uses are cold.
6. **README.md's restart example doesn't check its `saved_at`.** Of the 464 ways to flip one bit of
   a small file, 57 go unnoticed. Six of those drop all that was learned, and log nothing.

### What else was tried

It was all from a separate program that imports the package, or in a scratch copy.

- Opening hours, jobs that skip runs at random, and cold uses that last until their load is ready,
  so that a preload changes the next gap. Those last all settle. An hourly job that skips 10% of its
  runs is 98% warm, and one that skips 30% is 10% warm.
- The project's tests as JavaScript, as Wasm and optimized. All that can run there pass.
- Restoring after the key type has changed. Added or reordered cases and fields, and other types of
  whole number, keep each key's gaps. Optional keys work too.
- The restart example with its file cut at each byte, doubled, reached through a link, and shared by
  30 runs at once. None crashed.
- Four million keys that come and go, 500,000 keys that are multiples of 2^40, two keys with a
  million gaps that push each other out, and 100,000 restored keys that are all due at once. None
  took over 12s.
- 100,000 keys that are used at random, with room for half. A use takes 8 µs at first, and about
  60 µs once each key has 100 gaps. README.md's 15 to 30 µs is from 40 uses a key.

## 2027-01-07, of 55e52d6

**No bug was found.** There are some gaps for the owner to decide on, below.

### What was tried

All of it was from separate programs that import the package.

- About 10,000 random runs of 400 calls, with a caller that keeps its own record of what it holds.
  They had late wakes, overlapping uses, losses, lifetimes and restores under new settings, and half
  had extreme sizes, times and settings. There was no panic, no unload in use, no preload over the
  budget, no idle load past its lifetime and no wake that couldn't be cleared.
- With no lifetime, 1.1 million such calls got the same answers as before lifetimes were added.
- Known patterns: periods from a second to 36 days, each with five startup times, and also weekdays
  only, bursts, and a period that changes.
- Saves with ten types of key, including the ends of Int and u64, a record with no fields, empty
  text and 5 MB of text. That program also passed `stet release`. README.md's first example ran.
- 100,000 keys that all tie, a million open uses, and a million gaps on one key. Each took about
  two seconds or less.

### Gaps for the owner to decide on

The program follows README.md and NOTES.md in each of these, but they could hurt a user. The worst
is first. Unless it's said otherwise, the settings are the defaults, the budget is 100, A has size
60 and startup 20s, the planner is advanced at each wake, and a use ends at once.

1. **A key whose uses overlap never gets a fresh load.** The lifetime is 30 minutes. A use of A
   begins every minute for a day, and each lasts 61s. All 1,440 get load #0, and 1,439 are warm,
   with no unload or wake. Its credentials would have run out at 0:30. This is the popular key that
   the ticket is about, and it's the open question in NOTES.md.
2. **A use of a lost load keeps its replacement past its lifetime.** The lifetime is 30 minutes. A
   use of A begins at 0:00 and hangs, and its load #0 is reported lost. A use at 0:01 loads #1 and
   ends. No open use has #1, yet there's no wake and it isn't unloaded at 0:31. A use at 5:00 is
   warm, with #1. NOTES.md goes by whether the key is in use, and README.md by the resource. Here,
   #1 could go without touching anything that's being used.
3. **A short lifetime brings many preloads, and uses that wait for them.** With a lifetime of 5
   minutes, a daily key that misses its use is preloaded 71 times, and a weekly one 499 times. For a
   connection, each is a sign-in. An hourly key with up to a minute of jitter and a lifetime of 30s
   finds its load still under way in 55 of its 89 uses after learning.
4. **An hourly burst of 17 uses is never preloaded.** With bursts of 16 uses, 30s apart, 93 of 100
   bursts begin warm. With 17, none does, though `plan` says `:learned`. README.md gives the limit.
5. **A job that starts on the hour is never preloaded if its length varies a lot.** With uses that
   last from 1 to 40 minutes, all 200 are cold, since gaps run from a use's end.
6. **Making room is slow when many small idle resources rank below one large one.** README.md says
   so of preloads, but not of uses.
   - The budget is 300,000. There are 100,000 idle keys of size 1 and startup 1s, and one of size
     200,000. Each first use of another key of that size takes 1.6 ms, so 10,000 take 16s.
   - The budget is 50,000, and is filled at 10:52 by idle keys of size 1 and startup 1s. 50,000
     hourly keys of size 100,000, which could never fit, then come due. The wakes of that one window
     take 92s, and preload nothing. If their size is 1,000, they take 3s.

### What's called proved

In a scratch copy, `stet prove` still passed with all three of these slips. The committed code has
none of them. README.md now says that these parts are only tested.

- A key stays in use after its last use has ended, so that its lifetime never unloads it.
- A use makes one unit too little room, so that a lower resource stays though it doesn't fit.
- `restore` passes on the age with its sign changed.
