// Laws about several calls, each written as a function that makes them. This file is only here for
// its proofs, and the package's users can't import it.
import ./overload { Monitor, Table }
import ./src/history { Sample, follows, follows_rearm, follows_sample, has_run_out, used_at }
import ./src/meter { beginning, is_by }

// Repeating a sample moves no trip time. After the next sample, a monitor that saw the repeat is
// the same as one that didn't, so nothing later can differ either.
pub fn repeating_changes_nothing(
  take plain: Monitor<Int>,
  level: Int,
  first: Duration,
  repeat: Duration,
  next: Duration,
  next_level: Int,
) -> ProofOnly<Bool> {
  require first <= repeat <= next
  claim if succeeds { result }

  _ = plain.sample(first, level)
  var repeated = copy plain
  _ = repeated.sample(repeat, level)
  spec same_times = every table in 0..plain.tables.size {
    repeated.trip_time(table) == plain.trip_time(table)
  }

  _ = plain.sample(next, next_level)
  _ = repeated.sample(next, next_level)
  proof_only(same_times and identical(repeated, plain))
}

// A new monitor that's held at a step's level reports that table's trip after exactly the step's
// duration, and not before.
pub fn steady_level_trips_on_time(
  tables: [Table<Int>],
  table: Size,
  level: Int,
  permitted: Duration,
  start: Duration,
  end: Duration,
) -> ProofOnly<Bool> {
  require table < tables.size, tables[table].permitted(level) == permitted, start <= end
  claim succeeds and result

  var monitor = Monitor.new(tables)
  spec due = start.micros() + permitted.micros()
  first = monitor.sample(start, level)

  // The first sample fixes the trip time, unless that's later than any Duration.
  prove monitor.trip_time(table) is some(time) and time.micros() == due
    or due > 1 << 60 and monitor.trip_time(table) is none

  second = monitor.sample(end, level)
  spec reports =
    first.count(trip => trip.table == table) + second.count(trip => trip.table == table)
  proof_only(
    reports == (if due <= end.micros() { 1 } else { 0 }) and every trip in first + second {
      if trip.table == table { trip.at.micros() == due }
    }
  )
}

// Whatever came before, even a long rest, no level lasts longer than its listed duration without
// the table tripping.
pub fn nothing_earns_extra_time(
  take monitor: Monitor<Int>,
  table: Size,
  at: Duration,
  level: Int,
) -> ProofOnly<Bool> {
  require table < monitor.tables.size
  claim if succeeds { result }

  _ = monitor.sample(at, level)
  proof_only(
    if monitor.tables[table].permitted(level) is some(permitted) {
      is_by(monitor.trip_time(table), at.micros() + permitted.micros())
    }
  )
}

pub type Call = sample(Sample) | rearm(Size)

// After any calls on a new monitor, a table has used what its samples add up to, and trips at the
// first microsecond when an overload has left it nothing, since it was last rearmed.
pub fn changing_level_trips_on_time(
  tables: [Table<Int>],
  table: Size,
  calls: [Call],
) -> ProofOnly<Bool> {
  require table < tables.size
  require every call in calls { call is not :rearm(position) or position < tables.size }
  claim result

  spec curve = tables[table].curve
  var monitor = Monitor.new(tables), samples = List<Sample>(), armed = 0
  for call in calls {
    invariant monitor.now == (samples.last()?.at else beginning)

    // The law follows from this, and each lemma below keeps it true through one kind of call.
    invariant follows(monitor.meters[table], curve, samples, armed)

    spec before = monitor
    match call {
      :sample(sample) => {
        _ = monitor.sample(sample.at, sample.level) catch _ { continue }
        proof follows_sample(
          before.meters[table],
          monitor.meters[table],
          curve,
          samples,
          armed,
          sample,
        )
        samples.push(sample)
      }
      :rearm(position) => {
        had_tripped = monitor.has_tripped(table)
        monitor.rearm(position) catch _ { continue }
        if position == table and had_tripped {
          proof follows_rearm(
            before.meters[table],
            monitor.meters[table],
            curve,
            samples,
            armed,
            monitor.now,
          )
          armed = samples.size - 1
        }
      }
    }
  }

  trip_time = monitor.trip_time(table)
  has_tripped = monitor.has_tripped(table)
  proof_only(
    (every time: Duration {
      (trip_time is some(at) and at <= time) == has_run_out(curve, samples, armed, time)
    })
      and if samples.last() is some(last) {
        has_tripped == has_run_out(curve, samples, armed, last.at)
          and monitor.share_used(table).is_same(used_at(curve, samples, last.at))
      }
  )
}

// A caller who sets a timer by `next_trip` gets just that trip first when it goes off, and would
// have got none by looking sooner.
pub fn forecast_comes_true(
  take monitor: Monitor<Int>,
  at: Duration,
  level: Int,
  later: Duration,
) -> ProofOnly<Bool> {
  require at <= later
  claim if succeeds { result }

  _ = monitor.sample(at, level)
  forecast = monitor.next_trip()
  spec before = monitor
  trips = monitor.sample(later, level)

  // The repeat moves no trip time, so the table that was forecast is among those that are reported.
  prove every index, meter in monitor.meters { identical(meter, before.meters[index]) }
  prove if forecast is some(next) and next.at <= later {
    trips.count(trip => trip.table == next.table) == 1
  }

  proof_only(
    if forecast is some(next) and next.at <= later {
      trips.first() == next
    } else {
      trips.is_empty()
    }
  )
}
