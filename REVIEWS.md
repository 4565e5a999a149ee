# Reviews

## 2027-01-07, of 55e52d6

**No bug was found.** There are some gaps for the owner to decide on, below.

### What was tried

All of it was from separate programs that import the package.

- About 10,000 random runs of 400 calls, with a caller that keeps its own record of what it holds.
  They had late wakes, overlapping uses, losses, lifetimes and restores under new settings, and half
  had extreme sizes, times and settings. There was no panic, no unload in use, no preload over the
  budget, no idle load past its lifetime and no wake that couldn't be cleared.
- With no lifetime, 1.1 million such calls got the same answers as before lifetimes were added.
- Known patterns: periods from a second to 36 days, each with five startup times, and also weekdays
  only, bursts, and a period that changes.
- Saves with ten types of key, including the ends of Int and u64, a record with no fields, empty
  text and 5 MB of text. That program also passed `stet release`. README.md's first example ran.
- 100,000 keys that all tie, a million open uses, and a million gaps on one key. Each took about
  two seconds or less.

### Gaps for the owner to decide on

The program follows README.md and NOTES.md in each of these, but they could hurt a user. The worst
is first. Unless it's said otherwise, the settings are the defaults, the budget is 100, A has size
60 and startup 20s, the planner is advanced at each wake, and a use ends at once.

1. **A key whose uses overlap never gets a fresh load.** The lifetime is 30 minutes. A use of A
   begins every minute for a day, and each lasts 61s. All 1,440 get load #0, and 1,439 are warm,
   with no unload or wake. Its credentials would have run out at 0:30. This is the popular key that
   the ticket is about, and it's the open question in NOTES.md.
2. **A use of a lost load keeps its replacement past its lifetime.** The lifetime is 30 minutes. A
   use of A begins at 0:00 and hangs, and its load #0 is reported lost. A use at 0:01 loads #1 and
   ends. No open use has #1, yet there's no wake and it isn't unloaded at 0:31. A use at 5:00 is
   warm, with #1. NOTES.md goes by whether the key is in use, and README.md by the resource. Here,
   #1 could go without touching anything that's being used.
3. **A short lifetime brings many preloads, and uses that wait for them.** With a lifetime of 5
   minutes, a daily key that misses its use is preloaded 71 times, and a weekly one 499 times. For a
   connection, each is a sign-in. An hourly key with up to a minute of jitter and a lifetime of 30s
   finds its load still under way in 55 of its 89 uses after learning.
4. **An hourly burst of 17 uses is never preloaded.** With bursts of 16 uses, 30s apart, 93 of 100
   bursts begin warm. With 17, none does, though `plan` says `:learned`. README.md gives the limit.
5. **A job that starts on the hour is never preloaded if its length varies a lot.** With uses that
   last from 1 to 40 minutes, all 200 are cold, since gaps run from a use's end.
6. **Making room is slow when many small idle resources rank below one large one.** README.md says
   so of preloads, but not of uses.
   - The budget is 300,000. There are 100,000 idle keys of size 1 and startup 1s, and one of size
     200,000. Each first use of another key of that size takes 1.6 ms, so 10,000 take 16s.
   - The budget is 50,000, and is filled at 10:52 by idle keys of size 1 and startup 1s. 50,000
     hourly keys of size 100,000, which could never fit, then come due. The wakes of that one window
     take 92s, and preload nothing. If their size is 1,000, they take 3s.

### What's called proved

In a scratch copy, `stet prove` still passed with all three of these slips. The committed code has
none of them. README.md now says that these parts are only tested.

- A key stays in use after its last use has ended, so that its lifetime never unloads it.
- A use makes one unit too little room, so that a lower resource stays though it doesn't fit.
- `restore` passes on the age with its sign changed.
