# overload
A motor, a network link or a quota can survive a mild overload for minutes and a severe one for
moments. Give this package stepped tables of level against permitted duration, and then a changing
level, and it says which table trips and when. It also finds the steady levels at which a backup
would act before its primary, and plans a job so that nothing trips.

## Getting started
This is a package for Stet programs to import. To try it, make a program with
`stet new motor tool empty`. In that new folder, run `stet add DIR local/overload`, where DIR is
this package's folder. Then save this example as src/main.stet, and run `stet run src/main.stet`.
It prints the two lines below it.

```stet
import local/overload { Monitor, Recovery, Step, Table, conflicts }

fn main() {
  cooling = Recovery { percent: 5, per: 1m }
  steps = [Step { level: 110, permitted: 9m }, Step { level: 150, permitted: 3m }]
  relay = Table<Text>.new(steps, cooling, "stop the motor")
  fuse = Table<Text>.new([Step { level: 400, permitted: 1m }], cooling, "cut the supply")

  // 3m at 120 uses a third of the relay's tolerance, and 2m at 160 uses the rest.
  var monitor = Monitor.new([relay, fuse])
  for (at, level) in [(0s, 120), (3m, 160), (10m, 0)] {
    for trip in monitor.sample(at, level) { Console.print("{trip.outcome} at {trip.at}") }
  }

  for conflict in conflicts([relay, fuse]) { Console.print("{conflict}") }
}
```
```
stop the motor at 300s
at 400 and above, backup 1 acts after 60s and primary 0 acts after 180s
```
For a longer example, with recovery and forecasts, run `stet run demo/main.stet` in this package's
folder.

## How it counts
- A level is a whole number in your own unit, and holds from its sample until the next. A time is a
  Duration from any origin, such as `Clock.monotonic() - started`.
- A step covers the levels from its own up to the next step's, with no interpolation. Time spent
  there uses `time / permitted` of the tolerance, and a step of `0s` trips at once.
- Below the lowest step, tolerance comes back evenly at the recovery rate.
- The sums are exact fractions. A table trips at the first microsecond when all of its tolerance is
  used, even if that's between two samples.
- The tolerance used stops at zero and at the whole. So a long rest earns no extra time, and an hour
  past a trip recovers as fast as a moment.
- A table stays tripped until it's rearmed, and reports no later overload until then.
- In a list of trips the earliest comes first, and ties are in the order of the tables.

NOTES.md has the finer rules, such as what happens when samples share a time.

## Following a level
| Call | What it does |
|-|-|
| `Table.new(steps, recovery, outcome)` | Makes a table, or fails with `InvalidTable`. The outcome is any value of yours. |
| `table.permitted(level)` | Says how long a steady level lasts from fresh. |
| `Monitor.new(tables)` | Starts every table fresh. The calls below name a table by its position. |
| `monitor.sample(at, level)` | Returns the new trips up to `at`. Fails with `OutOfOrder` if time goes back. |
| `monitor.next_trip()` | Says what trips next if the level holds, so that you can set a timer. |
| `monitor.used(table)` | Gives the fraction of tolerance used, from 0 to 1. |
| `monitor.has_tripped(table)`, `monitor.trip_time(table)` | Say whether it has tripped, and when it did or will. |
| `monitor.rearm(table)` | Lets it trip again, keeping what it has used. Fails with `StillOverloaded` if it would trip at once. **Take a sample first,** as the next paragraph explains. |
| `monitor.change_table(at, table, replacement)` | Repeats the latest sample at `at`, and then puts another table in its place. Returns the new trips up to `at`, and fails, as `sample` does. |
| `replay(tables, samples)` | Returns each table's first trip in a recording, up to its last sample. It never rearms, and fails as `sample` does. |

A rearm takes no time of its own, and takes effect at the latest sample. So take a sample at the
present time before you call `rearm`. A rearm that follows a repeated sample is a later rearm, and
is refused if by then the table is overloaded and has no tolerance left.

## Checking layers
List your tables in the order that they should act, and call `conflicts(layers, margin = 0s)`. It
returns the ranges of steady levels at which a later table, the backup, acts before an earlier one,
its primary, or less than `margin` after it. That includes any level at which only the backup acts.
**Pass a margin, even `1us`, to catch ties,** since without one a tie isn't a conflict.

The check supposes that both tables start fresh. Tables that pass it can still trip out of order
under a changing level, as when the backup recovers more slowly. So `replay` your real loads too, or
ask what trips if a job repeats.

## Changing a table
Ratings change in service. Any table can take the place of any other, with its own steps, recovery
and outcome. The time up to the change counts by the old table, and the rest by the new one.

```stet
import local/overload { Monitor, Recovery, Step, Table }

fn main() {
  cooling = Recovery { percent: 100, per: 1m }
  day = Table<Text>.new([Step { level: 200, permitted: 10s }], cooling, "stop")
  night = Table<Text>.new([Step { level: 200, permitted: 20s }], cooling, "slow")

  // 8s uses 80% of 10s, which leaves 20% of 20s.
  var monitor = Monitor.new([day])
  _ = monitor.sample(0s, 600)
  for trip in monitor.change_table(8s, 0, night) { Console.print("{trip.outcome} at {trip.at}") }
  if monitor.next_trip() is some(trip) { Console.print("{trip.outcome} at {trip.at}") }
}
```
```
slow at 12s
```
- The fraction of tolerance used carries over exactly. But a new table that permits the present
  level for `0s` uses all that was left, and changing back doesn't undo that.
- A table that has tripped stays so until it's rearmed.
- The present level holds up to the change, for every table, and the change then counts as the
  latest sample. A monitor with no sample ignores the time, and is as though made with the new
  table.
- **Act on the trips that a change returns,** since no sample returns them again. A table that runs
  out by then, even at that very instant, trips with its old outcome. The change itself trips a
  table, with the new outcome, if it permits the present level for `0s`, or overloads a rearmed
  table that has nothing left.
- A change may move the next trip, so reset your timer, and ask again about any job.

## Planning a job
A job is a list of stages, each a level held for a length of time. Ask about it before it runs:

```stet
import local/overload { Job, Monitor, Recovery, Stage, Step, Table, rest_needed }

fn main() {
  cooling = Recovery { percent: 100, per: 1m }
  relay = Table<Text>.new([Step { level: 200, permitted: 10s }], cooling, "stop the motor")
  job = Job.new([Stage { level: 600, length: 5s }, Stage { level: 90, length: 12s }])

  // A restart: the motor trips at 10s, and is switched off.
  var monitor = Monitor.new([relay])
  _ = monitor.sample(0s, 600)
  _ = monitor.sample(10s, 0)
  if monitor.wait_needed(job) is some(wait) { Console.print("rearm, and restart after {wait}") }

  // A cycle: each run uses half of the tolerance, and gives back only a fifth.
  for trip in Monitor.new([relay]).trips_if_repeated(job) {
    Console.print("{trip.outcome} after {trip.after}, in run {trip.run}")
  }

  // The motor is off between runs. If it idles, give the level that it idles at.
  if rest_needed([relay], job, level: 0) is some(rest) {
    Console.print("so rest for {rest} after each run")
  }
}
```
```
rearm, and restart after 30.000001s
stop the motor after 38s, in run 3
so rest for 18s after each run
```
`stet run demo/plan.stet` carries a restart through, and shows a backup that trips on a fifth start.

| Call | What it does |
|-|-|
| `Job.new(stages)` | Makes a job. Fails with `InvalidJob` if a length is negative, or the total is zero or more than the largest Duration. |
| `monitor.wait_needed(job)` | Gives the shortest wait such that nothing trips in the wait or the job. The present level holds meanwhile, so under an overload a longer wait may not do. |
| `monitor.trips_if_repeated(job)` | Lists each table's first trip if the job starts now and repeats with no gap, with its time, table, outcome and run. |
| `rest_needed(tables, job, level)` | Gives the shortest rest at `level` after each run that lets the job repeat for ever, starting fresh. The rest counts as any other time at that level does, so if that overloads a table, a longer rest may not do. |

- **A wait or a rest of `none` means never,** and `0s` means that none is needed. An answer that's
  longer than the largest Duration, about 36,000 years, counts as never.
- A rest of `0s` counts as a sample of no length does, so there's no safe rest at a level that a
  table permits for `0s`.
- A monitor's answers are lengths of time from its latest sample, so take a sample before you ask.
- A tripped table counts as rearmed, but asking changes nothing, so `rearm` it before the job. One
  that can't be rearmed counts as tripping at once, in run 1.
- The answers have no safety margin. A job that starts 1us before its wait is over trips.

## Limits
- **A monitor can't be saved, so a restart gives all tolerance back.** To carry on, log each sample,
  change and rearm that succeeds, and make those calls again, in order, on a new monitor of the
  first tables. That returns the old trips again too. Count times from an origin that outlasts the
  restart, which `Clock.monotonic()` may not. Or else keep the load off after a restart, for as long
  as the slowest table takes to recover fully.
- **One sample with a time far in the future makes the true ones after it fail** with `OutOfOrder`,
  so no overload is seen until that time. A change of table does the same. Check a time from outside
  against your own clock before you pass it, and treat `OutOfOrder` as an alarm. To get going again,
  go back to a copy of the monitor from before the bad time, or rebuild it from your log without it.
- **A recording that ends in an overload needs a closing sample to show its trip,** since `replay`
  stops at the last sample. Repeat the last level at the time when the recording ended.

## Speed
- A monitor keeps no history. With ten steps, a sample takes about 20 ns for each table, or under a
  microsecond if it moves to another step. That grows with the number of unrelated durations
  visited, to about 5 µs for 1,000 steps and 40 µs for 10,000.
- A change takes under a microsecond more than a sample while the same few tables take turns. The
  exact sums grow with each unrelated duration that's visited, until the table has used nothing or
  everything. After 10,000 such durations a change takes about 60 µs, and after 100,000 it takes
  about 0.5 ms.
- The time that a plan takes doesn't grow with the wait or the number of runs. With 100 stages at
  unrelated durations and ten tables, each takes about 2 ms. That grows with the square of the
  number of such durations, to about 0.1 s for 1,000 and 15 s for 10,000.

## What's proved
The three promises in SPEC.md are proved:
1. **Repeating a sample at an unchanged level never alters a trip time,** whatever changes of table
   come before or after it. A rearm straight after the repeat is a later rearm, and isn't covered.
2. **Starting fresh, a steady level trips after exactly its listed duration.**
3. **Recovery never takes the tolerance used below zero,** so no rest lets a level last longer than
   its listed duration.

These are proved too:
- **Counting.** After any samples, rearms and changes, the tolerance used and the trip times follow
  "How it counts" exactly. Each trip is returned once, in order, with its time and outcome, and
  `next_trip` foretells the next if nothing changes.
- **Rearms and changes.** Neither gives tolerance back or touches another table. A new table never
  trips before it's in place, and a change to an equal one does just what a repeated sample does.
- **Layers.** `conflicts` covers exactly the levels that "Checking layers" describes, and quotes the
  right durations.
- **Plans.** A monitor that's rearmed, keeps its tables and is given just the planned levels trips
  when the plan said, and not otherwise. A wait or a rest is the shortest that will do, and none
  means that none will. **A rest is proved safe only if every table starts fresh,** and each rest
  lasts just that long.
- **Failures.** `Table.new` refuses just the tables that NOTES.md lists. The other calls fail just
  when this page says, and then change nothing. Given a valid position and margin, `sample`,
  `rearm`, `change_table`, `replay`, `conflicts` and the three plans don't panic, short of running
  out of memory or stack.

The proofs cover times up to the largest Duration, so a rest that's too short may only trip after
that. They're about calls that return, are checked for the types of outcome that this project uses,
and take the claims of Stet's own libraries, such as `big`, as given. The exact claims are in
overload.stet and proved.stet, and `stet prove --thorough` checks them.

## What's only tested
- Only tests check the float that `used` gives, and the reason and wording of a refusal.
- Only tests check how conflicts are ordered, split and printed, and that the same steps in another
  order make an equal table.
- The scripts in test/ time plans and changes. Tests also check that the fractions don't grow with
  the number of samples, or of changes among the same tables.
- test/release.sh checks that a program which imports the package can be released. It releases each
  example above, and a program that makes every call.
- A table's position and a margin's sign are checked at run time. A bad one panics, which is tested.

Besides the proofs, the monitor is tested against two slow models, and plans against a monitor that
tries each wait or rest in turn. `stet test --thorough --scripts` runs all of the tests.
