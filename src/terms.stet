// The terms that overload.stet's claims are written in. None of this is ever run.

part of overload

// The earliest trip comes first, and ties are in the order of the tables.
spec fn is_earliest_first<T: Exact>(trips: [T], time_and_table: fn(T) -> (Duration, Size)) -> Bool {
  every j in 0..trips.size {
    every i in 0..j { time_and_table(trips[i]) < time_and_table(trips[j]) }
  }
}

spec fn newly_tripped<Outcome: Owned + Copy>(
  table: Int,
  before: Monitor<Outcome>,
  after: Monitor<Outcome>,
) -> Bool {
  0 <= table < before.meters.size
    and table < after.meters.size
    and not before.meters[table].has_tripped(before.now)
    and after.meters[table].has_tripped(after.now)
}

// These are exactly the trips that came between two states of a monitor, once each and in order.
spec fn are_the_new_trips<Outcome: Owned + Copy>(
  trips: [Trip<Outcome>],
  before: Monitor<Outcome>,
  after: Monitor<Outcome>,
) -> Bool {
  (every trip in trips {
    newly_tripped(trip.table, before, after) and after.meters[trip.table].trip_time == trip.at
  })
    and (every table in 0..after.tables.size {
      trips.count(trip => trip.table == table)
        == if newly_tripped(table, before, after) { 1 } else { 0 }
    })
    and is_earliest_first(trips, trip => (trip.at, trip.table))
}

// The exact fraction that `used` rounds.
internal spec fn Monitor.share_used(self, table: Size) -> Share {
  require table < @tables.size

  @meters[table].share_at(@tables[table].curve, @now)
}

// The spells of a table that's never changed.
spec fn spells_of(curve: Curve, samples: [Sample]) -> [Spell] {
  samples.map(sample => Spell { at: sample.at, level: sample.level, curve })
}

// The trip has its table's outcome, and is at the first microsecond when that table had run out.
spec fn is_true_trip<Outcome: Owned + Copy>(
  trip: Trip<Outcome>,
  tables: [Table<Outcome>],
  samples: [Sample],
) -> Bool {
  trip.table < tables.size
    and identical(trip.outcome, tables[trip.table].outcome)
    and every time: Duration {
      has_run_out(spells_of(tables[trip.table].curve, samples), 0, time) == (trip.at <= time)
    }
}

// Whether one table, once it's rearmed, gets through a wait and then the job with no trip.
internal spec fn Monitor.can_start_after(self, wait: Duration, table: Size, job: Job) -> Bool {
  require table < @tables.size

  present = @meters[table].permitted
  gets_through(@tables[table].curve, @share_used(table), present, wait.micros(), job.stages)
}

// Whether one table, once it's rearmed, has tripped by `time` in the first `runs` runs of a job.
internal spec fn Monitor.has_tripped_by(
  self,
  time: Duration,
  runs: Int,
  table: Size,
  job: Job,
) -> Bool {
  require table < @tables.size

  present = @meters[table].permitted
  repeats_trip_by(
    @tables[table].curve,
    @share_used(table),
    present,
    job.stages,
    runs,
    time.micros(),
  )
}

// Whether that table first trips at just this time, in just this run.
internal spec fn Monitor.is_first_trip(
  self,
  table: Size,
  job: Job,
  after: Duration,
  run: Int,
) -> Bool {
  table < @tables.size and run >= 1 and every runs in 1..=Int.max_value() {
    every time: Duration {
      @has_tripped_by(time, runs, table, job) == (run <= runs and after <= time)
    }
  }
}

internal spec fn Monitor.never_trips(self, table: Size, job: Job) -> Bool {
  table < @tables.size and every runs in 1..=Int.max_value() {
    every time: Duration { not @has_tripped_by(time, runs, table, job) }
  }
}

// The conflicts that name this pair cover exactly the levels at which it's out of order.
spec fn is_pair_checked<Outcome: Owned + Copy>(
  found: [Conflict],
  layers: [Table<Outcome>],
  primary: Int,
  backup: Int,
  margin: Duration,
) -> Bool {
  0 <= primary < backup < layers.size and every level in Int.min_value()..=Int.max_value() {
    (any conflict in found {
      conflict.primary == primary and conflict.backup == backup and conflict.covers(level)
    }) == is_out_of_order(layers[primary].permitted(level), layers[backup].permitted(level), margin)
  }
}
