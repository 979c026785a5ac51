# Notes

## Open questions about the spec
- Should a rearm take a time too? It takes effect at the latest sample, so a repeat just before it
  can decide whether it's refused, which is an exception to rule 1. Say that a table permits 200 for
  10s, recovers in 60s, and gets (0s, 600), (10s, 0) and (40s, 600). A rearm then has it trip at
  45s, but after the repeat (46s, 600) it's refused. For now it stays, as the owner asked.

## Rules that must always hold
1. Repeating a sample at an unchanged level never alters a trip time, whatever changes of table come
   before or after it.
2. Starting fresh, a steady level trips after exactly its listed duration.
3. Recovery never takes the tolerance used below zero, so a long rest earns no extra time.
4. Under a changing level, a table trips at the first microsecond when all of its tolerance is used,
   and never sooner or later.
5. Every trip is reported once, and the earliest comes first.
6. The check of layers finds every steady level at which a backup would act first, and no others.
7. Rearming a table keeps the tolerance that it has used, and leaves the other tables alone.
8. A plan tells the truth. A monitor that's rearmed and then given the planned levels trips just
   when the plan said, and not at all if it said so.
9. A wait or a rest is never longer than needed: any shorter one ends in a trip.
10. Asking about a job changes nothing in the monitor.
11. Changing a table gives no tolerance back, and leaves the other tables alone.
12. Changing a table to one just like it does just what repeating the sample at that time would.
13. Nothing in the package stops a program that imports it from being released.
14. Starting fresh, the planned rest at the given level never ends in a trip.

## Other rules
- Steps may be listed in any order. A table is refused if it has no steps, a level twice, a negative
  duration, a negative recovery percent, or a recovery period of 0s or less.
- A table that permits a higher level for longer than a lower one is refused.
- A recovery of 0 percent means that tolerance never comes back.
- A level that falls at the very instant when the tolerance runs out still trips.
- Several samples may share a time. The last one's level holds, but any of them trips a step of 0s.
- Trips that tie are in the order of the tables. A live monitor holds no trip back, though, so two
  samples or changes at one time may each return part of a tie.
- A table stays tripped until it's rearmed, and reports no later overload until then.
- The tolerance used stops at the whole, so an hour past a trip recovers as fast as a moment.
- A table that's rearmed at a safe level with no tolerance left doesn't trip until it's overloaded.
- If a new table permits the present level for 0s, that uses up all that was left, as a sample at
  such a level does. Changing back doesn't undo it.
- A tripped table that's changed keeps its trip time, and isn't reported again with the new outcome.
  Whether it can be rearmed goes by the new table.
- A monitor that's changed before its first sample is as though it had been made with the new table.
- A backup that acts at the same instant as its primary is no conflict, unless there's a margin.
- A backup that trips at a level where its primary never does is a conflict.
- Conflicts are split at each step of either table, and neighbors aren't merged.
- A trip that would come after the largest Duration, about 36,000 years, is forecast as none.
- A job is refused if a stage's length is negative, or the total is zero or more than the largest
  Duration. A stage of 0s counts as a sample of no length does.
- Tolerance that runs out at the very instant when a job ends is a trip, and belongs to that run.
- A monitor's plans are lengths of time from its latest sample, and start from the tolerance used by
  then. A monitor with no sample is fresh and at rest.
- A plan goes by the tables that the monitor has when it's asked, and supposes that they stay.
- In a plan, a tripped table counts as rearmed. One that can't be rearmed trips at once, in run 1.
- The present level holds during a wait, so a table may run out while another recovers.
- A rest has to prevent every trip, even one past the largest Duration.
- A wait, a rest or a time to a planned trip that's longer than the largest Duration counts as
  never.
