// Laws about several calls, each written as a function that makes them. This file is only here for
// its proofs, and the package's users can't import it.
import ./overload { Monitor, Table }
import ./src/meter { is_by }

// Repeating a sample moves no trip time. After the next sample, a monitor that saw the repeat is
// the same as one that didn't, so nothing later can differ either.
pub fn repeating_changes_nothing(
  take plain: Monitor<Int>,
  level: Int,
  first: Duration,
  repeat: Duration,
  next: Duration,
  next_level: Int,
) -> ProofOnly<Bool> {
  require first <= repeat <= next
  claim if succeeds { result }

  _ = plain.sample(first, level)
  var repeated = copy plain
  _ = repeated.sample(repeat, level)
  spec same_times = every table in 0..plain.tables.size {
    repeated.trip_time(table) == plain.trip_time(table)
  }

  _ = plain.sample(next, next_level)
  _ = repeated.sample(next, next_level)
  proof_only(same_times and identical(repeated, plain))
}

// A new monitor that's held at a step's level reports that table's trip after exactly the step's
// duration, and not before.
pub fn steady_level_trips_on_time(
  tables: [Table<Int>],
  table: Size,
  level: Int,
  permitted: Duration,
  start: Duration,
  end: Duration,
) -> ProofOnly<Bool> {
  require table < tables.size, tables[table].permitted(level) == permitted, start <= end
  claim succeeds and result

  var monitor = Monitor.new(tables)
  spec due = start.micros() + permitted.micros()
  first = monitor.sample(start, level)

  // The first sample fixes the trip time, unless that's later than any Duration.
  prove monitor.trip_time(table) is some(time) and time.micros() == due
    or due > 1 << 60 and monitor.trip_time(table) is none

  second = monitor.sample(end, level)
  spec reports =
    first.count(trip => trip.table == table) + second.count(trip => trip.table == table)
  proof_only(
    reports == (if due <= end.micros() { 1 } else { 0 }) and every trip in first + second {
      if trip.table == table { trip.at.micros() == due }
    }
  )
}

// Whatever came before, even a long rest, no level lasts longer than its listed duration without
// the table tripping.
pub fn nothing_earns_extra_time(
  take monitor: Monitor<Int>,
  table: Size,
  at: Duration,
  level: Int,
) -> ProofOnly<Bool> {
  require table < monitor.tables.size
  claim if succeeds { result }

  _ = monitor.sample(at, level)
  proof_only(
    if monitor.tables[table].permitted(level) is some(permitted) {
      is_by(monitor.trip_time(table), at.micros() + permitted.micros())
    }
  )
}
