// Applies tables that tolerate small excesses for a long time and large ones briefly, and checks
// that layered tables act in the intended order. It also plans a job, so that nothing trips.
//
// A level is a whole number in a unit of your choice, such as milliamps or percent of a rating.
//
// The calls come in this order:
// - To describe a limit: `Table.new` and `permitted`.
// - To follow a changing level: `Monitor.new`, `sample`, `used`, `has_tripped`, `trip_time`,
//   `next_trip`, `rearm` and `change_table`, or `replay` for a recording.
// - To plan a job that you've made with `Job.new`: `wait_needed`, `trips_if_repeated` and
//   `rest_needed`.
// - To check layers: `conflicts`.
//
// Each begins with its claims, whose terms are defined in src/terms.stet. To read this file without
// them, run `stet doc overload.stet --code`.

pub module

part src/terms

must only panic explicitly

import ./src/course { gets_through, repeats_safely, repeats_trip_by }
import ./src/curve { Curve, is_valid_table }
import ./src/ends { beginning }
import ./src/history { Spell, follows, follows_sample, has_run_out }
import ./src/job
import ./src/meter { Meter, starts_from }
import ./src/order { conflicts_between, is_out_of_order, is_true_conflict }
import ./src/pause { shortest_for_all }
import ./src/plan { first_trip, safe_rests, safe_waits }
import ./src/share { Share }

pub type Step = curve.Step
pub type Recovery = curve.Recovery
pub type InvalidTable = curve.InvalidTable
pub type Conflict = order.Conflict
pub type Stage = job.Stage
pub type Job = job.Job
pub type InvalidJob = job.InvalidJob

// How long each level is permitted, how fast tolerance comes back, and what to do once it has all
// been used. The outcome is any value of yours, and the package only hands it back.
pub type Table<Outcome: Owned + Copy> {
  internal readonly curve: Curve,
  pub readonly outcome: Outcome,
}

// The steps may come in any order, but a higher level can't be permitted for longer than a lower.
pub fn Table.new(steps: [Step], recovery: Recovery, take outcome: Outcome) -> Table<Outcome>
    fails InvalidTable {
  claim succeeds == is_valid_table(steps, recovery)
  claim if succeeds {
    is_permutation(result.curve.steps, steps)
      and result.curve.recovery == recovery
      and identical(result.outcome, outcome)
  }

  claim if succeeds {
    every step in steps { result.permitted(step.level) == step.permitted }
  }

  Table { curve: Curve.new(steps, recovery), outcome }
}

// Returns how long a steady level is permitted from fresh, or none if it's below every step.
pub fn Table.permitted(self, level: Int) -> Duration? { @curve.permitted(level) }

// `table` is the position of the table in the list that you gave.
pub data Trip<Outcome: Owned + Copy> { at: Duration, table: Size, outcome: Outcome }

// A sample or a change of table was earlier than the latest sample.
pub data OutOfOrder { at: Duration, previous: Duration }

OutOfOrder is Shown {
  fn text(self) -> Text { "a sample at {@at} came after one at {@previous}" }
}

// Applies several tables to one changing level. Each table is followed by itself, so one that has
// tripped doesn't stop the others. Methods name a table by its position in the list.
pub type Monitor<Outcome: Owned + Copy> {
  pub readonly tables: List<Table<Outcome>>,
  // One for each table. That's a `where` and not a claim, since a user's release proves the indexes
  // in this generic code again, and can't always do so from claims.
  internal readonly meters: List<Meter>,
  internal readonly now: Duration,
  // The latest sample's level, or none if there hasn't been one.
  internal readonly level: Int?,
} where meters.size == tables.size
  claim every meter in @meters { meter.since <= @now }
  // Each meter is on its own table's step for the latest level.
  claim if @level is some(level) {
    every index, meter in @meters { meter.permitted == @tables[index].permitted(level) }
  } else {
    @now == beginning and every meter in @meters { identical(meter, Meter.fresh()) }
  }

// Every table starts fresh, and uses nothing before the first sample.
pub fn Monitor.new(tables: [Table<Outcome>]) -> Monitor<Outcome> {
  claim identical(result.tables, tables) and result.now == beginning and result.level is none
  claim every meter in result.meters { identical(meter, Meter.fresh()) }

  meters = List.filled(tables.size, Meter.fresh())
  Monitor { tables: copy tables, meters, now: beginning, level: none }
}

// Says that the level is `level` from `at` until the next sample. Times count from any origin that
// you choose, and may repeat, but can't go back.
//
// Returns the trips up to and including `at` that haven't been returned before, each with its exact
// time. The earliest comes first, and ties are in the order of the tables.
pub fn Monitor.sample(edit self, at: Duration, level: Int) -> List<Trip<Outcome>> fails OutOfOrder {
  // The only recursion is in multiplying and dividing big integers.
  claim never panics except ["deep recursion"]
  claim fails == (at < old @now)
  claim if fails { identical(self, old self) }
  claim identical(@tables, old @tables)
  claim if succeeds {
    @now == at and @level == level and every index, table in @tables {
      (old @meters[index]).observed(table.curve, at, level) returns _
        and identical(@meters[index], (old @meters[index]).observed(table.curve, at, level))
    }
  }

  // A trip that has happened stands, and a new one isn't dated before the previous sample.
  claim every index, meter in old @meters {
    if meter.has_tripped(old @now) { @meters[index].trip_time == meter.trip_time }
  }

  claim if succeeds {
    every trip in result { old @now <= trip.at <= at }
  }

  // Exactly the new trips are returned, each with its own table's outcome.
  claim if succeeds { are_the_new_trips(result, old self, self) }
  claim if succeeds {
    every trip in result { identical(trip.outcome, @tables[trip.table].outcome) }
  }

  if at < @now { fail OutOfOrder { at, previous: @now } }

  var trips = List<Trip<Outcome>>()
  for index, table in @tables {
    invariant every j in 0..trips.size {
      trips[j].table < index and every i in 0..j { trips[i].table < trips[j].table }
    }

    edit meter = @meters[index]
    had_tripped = meter.has_tripped(@now)
    meter = meter.observed(table.curve, at, level)
    if not had_tripped and meter.trip_time is some(time) and time <= at {
      trips.push(Trip { at: time, table: index, outcome: table.outcome })
    }
  }

  @now = at
  @level = level

  // The trips were found in the order of the tables, and the sort is stable, so ties stay in it.
  trips.sort_by(trip => trip.at)
  trips
}

// Returns the fraction of a table's tolerance that was used as of the latest sample, from 0 to 1.
// It's rounded to a float for you to show, but trips are worked out exactly.
pub fn Monitor.used(self, table: Size) -> F64 {
  require table < @tables.size

  @meters[table].usage_at(@tables[table].curve, @now).fraction()
}

// A table that has tripped stays so until it's rearmed.
pub fn Monitor.has_tripped(self, table: Size) -> Bool {
  require table < @tables.size

  @meters[table].has_tripped(@now)
}

// Returns when a table tripped, or else when it will if the level holds, or none if it won't.
pub fn Monitor.trip_time(self, table: Size) -> Duration? {
  require table < @tables.size

  @meters[table].trip_time
}

// Returns the trip that will come next if the level holds, or the first table's of any that tie. A
// monitor has no clock, so set a timer for that time, and repeat the sample when it goes off.
pub fn Monitor.next_trip(self) -> Trip<Outcome>? {
  claim (result is none)
    == every meter in @meters { meter.trip_time is none or meter.has_tripped(@now) }
  claim if result is some(trip) {
    trip.table < @tables.size
      and trip.at > @now
      and @meters[trip.table].trip_time == trip.at
      and identical(trip.outcome, @tables[trip.table].outcome)
      and every index, meter in @meters {
        if meter.trip_time is some(time) and time > @now {
          trip.at < time or trip.at == time and trip.table <= index
        }
      }
  }

  var next: Trip<Outcome>? = none
  for index, meter in @meters {
    time = meter.trip_time else continue
    if time <= @now or next is some(earlier) and earlier.at <= time { continue }
    next = Trip { at: time, table: index, outcome: @tables[index].outcome }
  }

  next
}

// A table can't be rearmed while it's overloaded and has no tolerance left.
pub data StillOverloaded { table: Size }

StillOverloaded is Shown {
  fn text(self) -> Text {
    "table {@table} is still overloaded, and would trip again at once"
  }
}

// Lets a table that has tripped trip again. It keeps the tolerance that it has used, as a motor
// that's restarted is still hot. Does nothing if the table hasn't tripped.
//
// It takes no time of its own, and takes effect at the latest sample, so take a sample first.
pub fn Monitor.rearm(edit self, table: Size) fails StillOverloaded {
  require table < @tables.size
  spec before = old @meters[table]

  claim fails
    == (before.has_tripped(old @now)
      and before.permitted is not none
      and (old self).share_used(table).is_whole())
  claim never panics except ["deep recursion"]
  claim if succeeds { not @has_tripped(table) }
  claim if fails or not (old self).has_tripped(table) { identical(self, old self) }
  claim if succeeds and (old self).has_tripped(table) {
    before.rearmed(@tables[table].curve, @now) returns _
      and identical(@meters[table], before.rearmed(@tables[table].curve, @now))
  }

  // No tolerance is given back or taken away, and no other table is touched.
  claim identical(@tables, old @tables) and @now == old @now and @level == old @level
  claim @share_used(table).is_same((old self).share_used(table))
  claim every other, meter in @meters { other == table or identical(meter, old @meters[other]) }

  if not @has_tripped(table) { return }
  meter = @meters[table].rearmed(@tables[table].curve, @now)
  if meter.has_tripped(@now) { fail StillOverloaded { table } }
  @meters[table] = meter
}

// Repeats the latest sample at `at`, and then puts `replacement` in the place of a table. So the
// time up to then counts by the old table, and the time from then on by the new one. The fraction
// of tolerance used carries over exactly, and a table that has tripped stays so until it's rearmed.
// A monitor with no sample ignores `at`, and is as though it had been made with the new table.
//
// Returns the new trips up to and including `at`, as `sample` does. They include any that the
// change causes at once, as a step of 0s at the present level does.
pub fn Monitor.change_table(
  edit self,
  at: Duration,
  table: Size,
  take replacement: Table<Outcome>,
) -> List<Trip<Outcome>> fails OutOfOrder {
  require table < @tables.size
  spec before = old self
  spec curve = before.tables[table].curve
  spec used = before.meters[table].share_at(curve, at)

  claim never panics except ["deep recursion"]
  claim fails == (before.level is not none and at < before.now)
  claim if fails { identical(self, before) }
  claim @tables.size == before.tables.size and @level == before.level
  claim if succeeds { identical(@tables[table], replacement) }
  claim if succeeds and @level is some(level) {
    @now == at
      and before.meters[table].rerated(curve, replacement.curve, at, level) returns _
      and identical(
        @meters[table],
        before.meters[table].rerated(curve, replacement.curve, at, level),
      )
  }

  // The fraction used by then carries over exactly, and only a step of 0s then uses more at once.
  claim if succeeds {
    if @level is some(level) and replacement.permitted(level) == 0s {
      @share_used(table).is_whole()
    } else {
      @share_used(table).is_same(used)
    }
  }

  // No tolerance is given back, and every other table goes on as it was.
  claim if succeeds { @share_used(table).is_at_least(used) }
  claim every other in 0..@tables.size {
    other == table
      or identical(@tables[other], before.tables[other])
        and identical(@meters[other], before.meters[other])
  }

  // A trip that's due by then stands, and the new table can't trip before it's in place.
  claim if before.meters[table].has_tripped(at) {
    @trip_time(table) == before.trip_time(table)
  } else if @trip_time(table) is some(time) {
    time >= at
  }

  // Exactly the new trips are returned. Only one that wasn't due anyway has the new outcome.
  claim if succeeds { are_the_new_trips(result, before, self) }
  claim if succeeds {
    every trip in result {
      if before.meters[trip.table].has_tripped(at) {
        identical(trip.outcome, before.tables[trip.table].outcome)
      } else {
        trip.table == table and trip.at == at and identical(trip.outcome, replacement.outcome)
      }
    }
  }

  level = @level else {
    @tables[table] = replacement
    return []
  }

  var trips = @sample(at, level)
  had_tripped = @has_tripped(table)
  edit meter = @meters[table]
  meter = meter.rerated(@tables[table].curve, replacement.curve, at, level)
  proof starts_from(meter, replacement.curve, at, used)
  @tables[table] = replacement

  if not had_tripped and @has_tripped(table) {
    trips.push(Trip { at, table, outcome: @tables[table].outcome })
    trips.sort_by(trip => (trip.at, trip.table))
  }

  trips
}

// One line of a recording. The level holds from `at` until the next sample.
pub data Sample { at: Duration, level: Int }

// Runs a recording through a new monitor, and returns the trips up to its last sample. Each table
// trips at most once. The earliest comes first, and ties are in the order of the tables.
pub fn replay<Outcome: Owned + Copy>(
  tables: [Table<Outcome>],
  samples: [Sample],
) -> List<Trip<Outcome>> fails OutOfOrder {
  claim never panics except ["deep recursion"]
  claim succeeds == every i in 1..samples.size { samples[i - 1].at <= samples[i].at }

  // There's one trip for each table that runs out by the last sample, and it says just when.
  claim if succeeds {
    every index, table in tables {
      spells = spells_of(table.curve, samples)
      result.count(trip => trip.table == index)
        == if samples.last() is some(last) and has_run_out(spells, 0, last.at) { 1 } else { 0 }
    }
  }

  claim if succeeds {
    every trip in result { is_true_trip(trip, tables, samples) }
  }

  // That leaves only the order open, and it doesn't depend on which sample showed each trip.
  claim if succeeds { is_earliest_first(result, trip => (trip.at, trip.table)) }

  var monitor = Monitor.new(tables), trips = List<Trip<Outcome>>()
  for done, sample in samples {
    invariant identical(monitor.tables, tables)
    invariant monitor.now == if done == 0 { beginning } else { samples[done - 1].at }
    invariant every i in 1..done { samples[i - 1].at <= samples[i].at }
    invariant every index, table in tables {
      follows(monitor.meters[index], table.curve, spells_of(table.curve, samples[..done]), 0)
    }

    invariant every index in 0..tables.size {
      trips.count(trip => trip.table == index)
        == if monitor.meters[index].has_tripped(monitor.now) { 1 } else { 0 }
    }

    invariant every trip in trips {
      trip.table < tables.size
        and trip.at <= monitor.now
        and monitor.meters[trip.table].trip_time == trip.at
        and identical(trip.outcome, tables[trip.table].outcome)
    }

    spec before = monitor
    trips.append(monitor.sample(sample.at, sample.level))
    prove samples[..done + 1] == samples[..done] + [sample]
    prove every index, table in tables {
      follows(monitor.meters[index], table.curve, spells_of(table.curve, samples[..done + 1]), 0)
    } by {
      spells = spells_of(table.curve, samples[..done])
      next = Spell { at: sample.at, level: sample.level, curve: table.curve }
      prove identical(spells_of(table.curve, samples[..done + 1]), spells + [next])
      follows_sample(before.meters[index], monitor.meters[index], spells, 0, next)
    }
  }

  // Samples that share a time may have shown a tie in any order.
  trips.sort_by(trip => (trip.at, trip.table))
  trips
}

// Returns the shortest wait, from the latest sample, after which a job can run with no trip in the
// wait or the job. The present level holds during the wait. Returns none if no wait will do, or
// only one that's longer than the largest Duration.
//
// A table that has tripped counts as rearmed, so rearm it before the job.
pub fn Monitor.wait_needed(self, job: Job) -> Duration? {
  claim never panics except ["deep recursion"]
  claim if result is some(wait) {
    wait >= 0s and every table in 0..@tables.size { @can_start_after(wait, table, job) }
  }

  // No shorter wait will do, and if the answer is none, no wait at all.
  claim every wait: Duration {
    if wait >= 0s and every table in 0..@tables.size { @can_start_after(wait, table, job) } {
      result is some(least) and least <= wait
    }
  }

  shortest_for_all(
    @tables.size,
    table => safe_waits(@tables[table].curve, @meters[table], @now, job),
  )
}

// A trip that a job would cause, `after` the latest sample. Runs count from 1, and a trip at the
// instant when one ends belongs to it.
pub data PlannedTrip<Outcome: Owned + Copy> {
  after: Duration,
  table: Size,
  outcome: Outcome,
  run: Int,
}

// Returns each table's first trip if a job starts at the latest sample, and runs again and again
// with no gap. The earliest comes first, and ties are in the order of the tables. A table is left
// out if it never trips, or only after the largest Duration.
//
// A table that has tripped counts as rearmed, and one that can't be rearmed trips at once.
pub fn Monitor.trips_if_repeated(self, job: Job) -> List<PlannedTrip<Outcome>> {
  claim never panics except ["deep recursion"]
  claim every trip in result {
    trip.table < @tables.size and identical(trip.outcome, @tables[trip.table].outcome)
  }

  claim every trip in result { @is_first_trip(trip.table, job, trip.after, trip.run) }
  claim every table in 0..@tables.size {
    result.count(trip => trip.table == table) == if @never_trips(table, job) { 0 } else { 1 }
  }

  claim is_earliest_first(result, trip => (trip.after, trip.table))

  var trips = List<PlannedTrip<Outcome>>()
  for index, table in @tables {
    invariant every j in 0..trips.size {
      trips[j].table < index and every i in 0..j { trips[i].table < trips[j].table }
    }

    invariant every done in 0..@tables.size {
      trips.count(trip => trip.table == done)
        == if done >= index or @never_trips(done, job) { 0 } else { 1 }
    }

    (after, run) = first_trip(table.curve, @meters[index], @now, job) else continue
    prove @has_tripped_by(after, run, index, job)
    trips.push(PlannedTrip { after, table: index, outcome: table.outcome, run })
  }

  trips.sort_by(trip => (trip.after, trip.table))
  trips
}

// Returns the shortest rest at `level` after each run that lets a job repeat for ever with no trip,
// starting fresh. The rest counts as any other time at that level does, so a longer one may not do.
// Returns none if no rest will do, or only one that's longer than the largest Duration.
pub fn rest_needed<Outcome: Owned + Copy>(
  tables: [Table<Outcome>],
  job: Job,
  level: Int,
) -> Duration? {
  claim never panics except ["deep recursion"]
  claim if result is some(length) {
    length >= 0s and every table in tables {
      repeats_safely(table.curve, job.stages + [Stage { level, length }])
    }
  }

  // No shorter rest will do, and if the answer is none, no rest at all.
  claim every length: Duration {
    if length >= 0s and every table in tables {
      repeats_safely(table.curve, job.stages + [Stage { level, length }])
    } {
      result is some(least) and least <= length
    }
  }

  shortest_for_all(tables.size, table => safe_rests(tables[table].curve, job, level))
}

// Checks layers that are listed in the order they should act, so that each backs up all those
// before it. Returns every range of steady levels at which a backup would act before a primary, or
// less than `margin` after it. So a tie is only a conflict if there's a margin, such as 1us.
//
// The conflicts are in order of primary, then backup, then level.
pub fn conflicts<Outcome: Owned + Copy>(
  layers: [Table<Outcome>],
  margin: Duration = 0s,
) -> List<Conflict> {
  require margin >= 0s
  claim never panics
  claim every conflict in result { conflict.primary < conflict.backup < layers.size }
  claim every conflict in result {
    is_true_conflict(conflict, layers[conflict.primary].curve, layers[conflict.backup].curve)
  }

  claim every backup in 0..layers.size {
    every primary in 0..backup { is_pair_checked(result, layers, primary, backup, margin) }
  }

  var found = List<Conflict>()
  for primary in 0..layers.size {
    for backup in primary + 1..layers.size {
      invariant every conflict in found {
        conflict.primary < primary or conflict.primary == primary and conflict.backup < backup
      }

      invariant every a in 0..primary {
        every b in a + 1..layers.size { is_pair_checked(found, layers, a, b, margin) }
      }

      invariant every b in primary + 1..backup {
        is_pair_checked(found, layers, primary, b, margin)
      }

      found.append(
        conflicts_between(layers[primary].curve, layers[backup].curve, (primary, backup), margin)
      )
    }
  }

  found
}
