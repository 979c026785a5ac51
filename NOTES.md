# Notes

## Open questions about the spec
- **Is a tie a conflict?** The spec asks where a backup acts *before* its primary, so a backup that
  acts at the same instant isn't reported. Both would trip, though. A margin of `1us` reports ties.
- **What happens after a trip?** The spec doesn't say. The table stays tripped until the caller
  rearms it, and reports no later overload until then. The other tables carry on. Rearming doesn't
  give back any tolerance.
- **Should an overload that goes on after a trip take longer to recover from?** It doesn't. A table
  goes on using and recovering tolerance, but never uses more than all, so an hour past the trip
  counts the same as a moment. That may flatter a motor whose table only warns.
- **May a higher level be permitted for longer than a lower one?** Such a table is refused, since
  it's most likely a slip that would let a severe overload run on.

## Rules that must always hold
1. Repeating a sample at an unchanged level never alters the trip time.
2. Starting fresh, a steady level trips after exactly its listed duration.
3. Recovery never takes the tolerance used below zero, so a long rest earns no extra time.
4. Under a changing level, a table trips at the first microsecond when all of its tolerance is used,
   and never sooner or later.
5. Every trip is reported once, and the earliest comes first.
6. The check of layers finds every steady level at which a backup would act first, and no others.
7. Rearming a table keeps the tolerance that it has used, and leaves the other tables alone.

## Other rules
- Steps may be listed in any order. A table is refused if it has no steps, a level twice, a negative
  duration, a negative recovery percent, or a recovery period of 0s or less.
- A recovery of 0 percent means that tolerance never comes back.
- A level that falls at the very instant when the tolerance runs out still trips.
- Several samples may share a time. The last one's level holds, but any of them trips a step of 0s.
- Trips that tie are in the order of the tables. A live monitor holds no trip back, though, so two
  samples at one time may each return part of a tie.
- A table that's rearmed at a safe level with no tolerance left doesn't trip until it's overloaded.
- A backup that trips at a level where its primary never does is a conflict.
- Conflicts are split at each step of either table, and neighbors aren't merged.
- A trip that would come after the largest Duration, about 36,000 years, is forecast as none.
