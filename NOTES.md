# Notes

## Rules that must always hold
1. Repeating a sample at an unchanged level never alters a trip time, whatever changes of table come
   before or after it. Changing a table to one just like it does just what such a repeat does. A
   rearm takes effect at the latest sample, so one that follows a repeat is a later rearm.
2. A table trips at the first microsecond when it's overloaded and all of its tolerance is used, and
   never sooner or later. So starting fresh, a steady level trips after exactly its listed duration.
3. Recovery never takes the tolerance used below zero, so a long rest earns no extra time.
4. Every trip is reported once, and the earliest comes first.
5. The check of layers finds every steady level at which a backup would act first, and no others.
6. Rearming a table keeps the tolerance that it has used, and changing it gives none back. Both
   leave the other tables alone.
7. A plan tells the truth. A monitor that's rearmed and then given the planned levels trips just
   when the plan said, and not at all if it said so. A rest is planned for tables that start fresh,
   and for the level that was given.
8. A wait or a rest is never longer than needed: any shorter one ends in a trip.
9. Asking about a job changes nothing in the monitor.
10. Nothing in the package stops a program that imports it from being released.

## Other rules
- Steps may be listed in any order. A table is refused for the first of these faults that it has:
  no steps; a negative recovery percent, or a recovery period of 0s or less; a negative duration;
  a level that's listed twice, or is permitted for longer than a lower one.
- A recovery of 0 percent means that tolerance never comes back.
- Tolerance that runs out at the very instant when the level falls or a run ends is still a trip. In
  a plan, it belongs to the run that ends.
- Several samples may share a time. The last one's level holds, but any of them trips a step of 0s,
  and so does a job's stage of 0s.
- A live monitor holds no trip back, so two samples or changes at one time may each return part of a
  tie.
- A table that's rearmed at a safe level with no tolerance left doesn't trip until it's overloaded.
- A tripped table that's changed keeps its trip time, and isn't reported again with the new outcome.
  Whether it can be rearmed goes by the new table.
- Conflicts are split at each step of either table, and neighbors aren't merged.
- A trip that would come after the largest Duration, about 36,000 years, is forecast as none. A rest
  still has to prevent it.
- A monitor's plans start from the tolerance used by its latest sample, and suppose that the tables
  it has then will stay. A monitor with no sample is fresh and at rest.
