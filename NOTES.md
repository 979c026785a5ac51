# Notes

## Open questions about the spec
- **Is a tie a conflict?** The spec asks where a backup acts *before* its primary, so a backup that
  acts at the same instant isn't reported. Both would trip, though. A margin of `1us` reports ties.
- **What happens after a trip?** The spec doesn't say. The table stays tripped until the caller
  rearms it, and the other tables carry on. Rearming doesn't give back any tolerance.
- **May a higher level be permitted for longer than a lower one?** Such a table is refused, since
  it's most likely a slip that would let a severe overload run on.

## Rules that must always hold
1. Repeating a sample at an unchanged level never alters the trip time.
2. Starting fresh, a steady level trips after exactly its listed duration.
3. Recovery never takes the tolerance used below zero, so a long rest earns no extra time.
4. Under a changing level, a table trips at the first microsecond when all of its tolerance is used,
   and never sooner or later.
5. Every trip is reported once, and the earliest comes first.
6. The check of layers finds every steady level at which a backup would act first, and no others.
