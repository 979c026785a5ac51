# Reviews

## 2027-01-09, second review, at 7bde38e
**One bug found.**

### Bug: a program that calls `wait_needed` or `trips_if_repeated` can't be released
**Input.** Make a program with `stet new DIR tool`, and empty its src/ and test/. Add this package
with `stet add`, as README.md says. Save README.md's example under "Planning a job", unchanged, as
src/main.stet, and run `stet release`.

**The right answer** is a release at out/main, as README.md's other two examples get by the same
steps. SPEC.md asks for "a package that other programs import", and a release is how a Stet program
ships.

**What it did.** It built nothing, and exited with 1:
```
deps/local.overload/overload.stet:370:41: error: unproved: This index may be out of range, and `must
only panic explicitly` covers it. This is in package `local/overload`. Its author needs to fix it.
Also at 426:44.
```
- Either call is enough, with Text or Int outcomes. Programs that use the other calls are released.
- It failed on every try, and also with `--no-tests` and after `stet prove deps`.
- Nothing warns the user sooner. Their `stet check`, `stet build` and `stet prove --thorough` pass,
  and the program that's built gives the right answers.
- It doesn't show from inside this project, where `stet release --scripts` and
  `stet release demo/plan.stet` both pass.

### What was tried
All of it ran in separate programs that added the package. No call gave a wrong answer.
- Long histories: 240 monitors of up to 1,500 calls each, with up to 60 unrelated durations in a
  table, matched a new model that finds waits and rests by search. They did so in an optimized
  build, a development build, JavaScript and WebAssembly.
- In the same four builds, 2,000 loads that were made to miss or pass the whole tolerance by the
  least possible fraction tripped, or didn't, as they should. So did the plans for them.
- A timer on the real clock, 50 tasks that share a monitor, a copied monitor, outcomes that are a
  function or 1 MB, and a negative position. A caller can't forge a Job or edit a monitor's tables.
- README.md's timings for samples and plans hold. A plan also slows with the monitor's past: a wait
  for 86,400 stages takes 8 ms from fresh, and 13 s after 86,400 changes to unrelated durations.

### For the owner to decide
None of these breaks a stated rule, and the first review lists none of them. Table A and the job are
the same as in that review, below.

1. **A restart gives all tolerance back.** A Monitor can't be saved as JSON or bytes, and no call
   starts one from a fraction used. A program has to keep its samples, rearms and changes, and make
   them all again. Neither README.md nor NOTES.md says so. Should a monitor be savable?
2. **One wrong time stops all protection.** After (0s, 0) and a stray (1000h, 0), the samples
   (1s, 600) and (1h, 600) fail with `OutOfOrder`, and nothing trips. The only way on before 1000h
   is a new monitor, or a copy from before the stray sample.
3. **A wait can have a deadline that isn't returned.** After (0s, 600) and (4s, 600), the job's wait
   is 0s, but if it starts 1s later it trips at 10s. Likewise, a caller who last sampled (0s, 600)
   and asks 8s later is told 0s, when no wait will do. Should the call give the latest start too?
4. **The planned rest allows for no overrun.** With the 18s from `rest_needed`, a job whose first
   stage takes 5.001s trips in run 5,000, two days later. A short trial wouldn't show it.
5. **`replay` passes a recording that ends in an overload.** A log that's only written when the
   level moves may end with (0s, 600). That replays with no trips, however long the level held.

## 2027-01-09, at 319806d
**No bug found.**

### What was tried
All of it ran in a separate program that added the package as README.md says.
- README.md's three examples and the ticket's six cases give the stated answers.
- 40,000 random monitors, with about 800,000 steps, matched a model in exact fractions that was
  written for this review. That covered every call but `permitted`, and `used` to the last bit. The
  inputs had ties, repeats, time going back, samples within 1us of a trip, steps and stages of 0s,
  no tables or 40, a table changed to one of the monitor's own, and the extremes of level, time and
  recovery.
- Outcomes that are a NaN, none, a Map or another table trip on time.
- A table of a million steps, its conflicts, 1,000 layers and 200,000 tied trips each take under
  0.3 s. With 10,000 steps, a replay of a million samples takes 18 s, and the three questions about
  a job of 86,400 stages take 5 s together. Both agree with README.md.

### For the owner to decide
README.md or NOTES.md names each of these, so none counts as a bug, but each could hurt a user.
Table A permits 200 for 10s and recovers 100% per 60s. B permits 200 for 20s and recovers 100% per
120s. Samples are (time, level), and the job is 5s at 600 and then 12s at 90.

1. **The planned rest can end in a trip.** `rest_needed([A], job)` is 18s, but that's from fresh.
   After (0s, 600) and (6s, 0), the first run trips at 10s. It also supposes that a rest recovers.
   Give A a second step that permits level 0 for 1h, and the answer is 30.2s, yet a fresh monitor
   that rests at level 0 trips in run 2, at 52.082778s. Should the call take the level of the rest?
2. **A trip that a change returns is easy to lose.** After (0s, 600) and (2s, 600), change A to a
   table that permits 200 for 0s, and discard the result. The sample (1h, 600) returns nothing, and
   `next_trip` is none, so only `has_tripped` shows it. This is the open question in NOTES.md.
3. **A change without a fresh sample is backdated.** After (0s, 600), a change from A to B that's
   made 8s later trips at 20s. With the repeat (8s, 600) first, it trips at 12s. So a caller who
   only samples when the level moves gives the motor 8s too much. The ticket asks for this, but
   SPEC.md says that a repeat never alters the trip time. Should the change take a time?
4. **A wrong table can't be taken back.** In case 2, A had used 0.2. Change straight back to A, and
   it has used 1 and can't be rearmed, though no time has passed. The ticket says that the fraction
   carries over exactly.
5. **A tripped table is silent until it's rearmed, even if it's changed.** After (0s, 600), (10s, 0)
   and (1h, 0), change A to B. An hour at 600 then returns no trip.
6. **Overload past a trip costs nothing.** Whether A is held at 600 for 10s or for an hour before
   it's switched off, the job's wait is 30.000001s.
7. **A table that's rerated all the time gets ever slower.** Each second, take a sample, read `used`
   and change to a table whose duration is from 9m to 11m, to the microsecond, with a load that
   keeps `used` near 0.5. The first day's calls take 11 s, and the fourth's 70 s, or 164 s in all. A
   live monitor keeps up, but at that rate of growth a simulation of a month would take hours.
8. **No conflicts doesn't mean that the primary acts first.** `conflicts([A, A])` is empty without a
   margin. A backup that permits 200 for 20s and recovers 100% per hour passes with a margin of 1s.
   Yet with 8s at 600 and 60s at 0, over and over, it trips at 140.666667s, and A doesn't trip.
