// Laws about several calls, each written as a function that makes them. This file is only here for
// its proofs, and the package's users can't import it.
import ./overload { Job, Monitor, Sample, Stage, Table, rest_needed }
import ./src/course {
  are_safe, runs_trip_by, runs_trip_within, trips_by, trips_in, trips_within, used_after,
  used_after_runs,
}
import ./src/ends { beginning, max_micros }
import ./src/history {
  Spell, follows, follows_change, follows_rearm, follows_sample, has_run_out, used_at,
}
import ./src/job { micros_in }
import ./src/meter { is_by }
import ./src/proofs/playback { held, waited }
import ./src/share { Share }

// Repeating a sample moves no trip time, whatever calls came before. After the next sample, a
// monitor that saw the repeat is the same as one that didn't, so nothing later can differ either.
pub fn repeating_changes_nothing(
  take plain: Monitor<Int>,
  level: Int,
  repeat: Duration,
  next: Duration,
  next_level: Int,
) -> ProofOnly<Bool> {
  require plain.level == level, plain.now <= repeat <= next
  claim succeeds and result

  var repeated = copy plain
  _ = repeated.sample(repeat, level)
  spec same_times = every table in 0..plain.tables.size {
    repeated.trip_time(table) == plain.trip_time(table)
  }

  _ = plain.sample(next, next_level)
  _ = repeated.sample(next, next_level)
  proof_only(same_times and identical(repeated, plain))
}

// The two are also the same if a change of table comes next.
pub fn repeating_moves_no_change(
  take plain: Monitor<Int>,
  level: Int,
  repeat: Duration,
  next: Duration,
  table: Size,
  replacement: Table<Int>,
) -> ProofOnly<Bool> {
  require plain.level == level, plain.now <= repeat <= next, table < plain.tables.size
  claim succeeds and result

  var repeated = copy plain
  _ = repeated.sample(repeat, level)
  _ = plain.change_table(next, table, replacement)
  _ = repeated.change_table(next, table, replacement)
  proof_only(identical(repeated, plain))
}

// A new monitor that's held at a step's level reports that table's trip after exactly the step's
// duration, and not before.
pub fn steady_level_trips_on_time(
  tables: [Table<Int>],
  table: Size,
  level: Int,
  permitted: Duration,
  start: Duration,
  end: Duration,
) -> ProofOnly<Bool> {
  require table < tables.size, tables[table].permitted(level) == permitted, start <= end
  claim succeeds and result

  var monitor = Monitor.new(tables)
  spec due = start.micros() + permitted.micros()
  first = monitor.sample(start, level)

  // The first sample fixes the trip time, unless that's later than any Duration.
  prove monitor.trip_time(table) is some(time) and time.micros() == due
    or due > max_micros and monitor.trip_time(table) is none

  second = monitor.sample(end, level)
  spec reports =
    first.count(trip => trip.table == table) + second.count(trip => trip.table == table)
  proof_only(
    reports == (if due <= end.micros() { 1 } else { 0 }) and every trip in first + second {
      if trip.table == table { trip.at.micros() == due }
    }
  )
}

// Whatever came before, even a long rest, no level lasts longer than its listed duration without
// the table tripping.
pub fn nothing_earns_extra_time(
  take monitor: Monitor<Int>,
  table: Size,
  at: Duration,
  level: Int,
) -> ProofOnly<Bool> {
  require table < monitor.tables.size
  claim if succeeds { result }

  _ = monitor.sample(at, level)
  proof_only(
    if monitor.tables[table].permitted(level) is some(permitted) {
      is_by(monitor.trip_time(table), at.micros() + permitted.micros())
    }
  )
}

// A monitor that's changed before its first sample is the same as one made with the new table.
pub fn early_change_is_like_new(
  take monitor: Monitor<Int>,
  at: Duration,
  table: Size,
  replacement: Table<Int>,
) -> ProofOnly<Bool> {
  require table < monitor.tables.size, monitor.level is none
  claim succeeds and result

  var tables = copy monitor.tables
  tables[table] = replacement
  made = Monitor.new(tables)
  trips = monitor.change_table(at, table, replacement)
  proof_only(trips.is_empty() and identical(monitor, made))
}

// A change to a table just like the old one does just what a repeat of the sample does.
pub fn equal_change_is_a_repeat(
  take changed: Monitor<Int>,
  level: Int,
  at: Duration,
  table: Size,
) -> ProofOnly<Bool> {
  require changed.level == level, changed.now <= at, table < changed.tables.size
  claim succeeds and result

  var repeated = copy changed
  expected = repeated.sample(at, level)
  trips = changed.change_table(at, table, changed.tables[table])
  proof_only(identical(changed, repeated) and trips == expected)
}

pub type Call = sample(Sample) | rearm(Size) | change(Duration, Size, Table<Int>)

// After any calls on a new monitor, a table has used what its samples add up to, each stretch of
// time by the table that was in place then. It trips at the first microsecond when an overload has
// left it nothing, since it was last rearmed.
pub fn changing_level_trips_on_time(
  tables: [Table<Int>],
  table: Size,
  calls: [Call],
) -> ProofOnly<Bool> {
  require table < tables.size
  require every call in calls { call is not :rearm(position) or position < tables.size }
  require every call in calls {
    call is not :change(_, position, _) or position < tables.size
  }

  claim result

  spec var curve = tables[table].curve
  spec var spells: [Spell] = []
  spec var armed = 0
  var monitor = Monitor.new(tables)
  for call in calls {
    invariant monitor.tables.size == tables.size and identical(monitor.tables[table].curve, curve)
    invariant monitor.now == (spells.last()?.at else beginning)
    invariant monitor.level == spells.last()?.level and armed <= spells.size

    // The law follows from this, and each lemma below keeps it true through one kind of call.
    invariant follows(monitor.meters[table], curve, spells, armed)

    spec before = monitor.meters[table]
    match call {
      :sample(sample) => {
        _ = monitor.sample(sample.at, sample.level) catch _ { continue }
        spec next = Spell { at: sample.at, level: sample.level, curve }
        proof follows_sample(before, monitor.meters[table], spells, armed, next)
        spec spells = spells + [next]
      }
      :rearm(position) => {
        had_tripped = monitor.has_tripped(table)
        monitor.rearm(position) catch _ { continue }
        if position == table and had_tripped {
          proof follows_rearm(before, monitor.meters[table], curve, spells, armed, monitor.now)
          spec armed = spells.size - 1
        }
      }
      :change(at, position, replacement) => {
        _ = monitor.change_table(at, position, replacement) catch _ { continue }
        spec next_curve = if position == table { replacement.curve } else { curve }
        if monitor.level is some(level) {
          spec next = Spell { at, level, curve: next_curve }
          proof if position == table {
            follows_change(before, monitor.meters[table], curve, spells, armed, next)
          } else {
            follows_sample(before, monitor.meters[table], spells, armed, next)
          }

          spec spells = spells + [next]
        }

        spec curve = next_curve
      }
    }
  }

  trip_time = monitor.trip_time(table)
  has_tripped = monitor.has_tripped(table)
  proof_only(
    (every time: Duration {
      (trip_time is some(at) and at <= time) == has_run_out(spells, armed, time)
    })
      and if spells.last() is some(last) {
        has_tripped == has_run_out(spells, armed, last.at)
          and monitor.share_used(table).is_same(used_at(spells, last.at))
      }
  )
}

// A caller who sets a timer by `next_trip` gets just that trip first when it goes off, and would
// have got none by looking sooner.
pub fn forecast_comes_true(
  take monitor: Monitor<Int>,
  at: Duration,
  level: Int,
  later: Duration,
) -> ProofOnly<Bool> {
  require at <= later
  claim if succeeds { result }

  _ = monitor.sample(at, level)
  forecast = monitor.next_trip()
  spec before = monitor
  trips = monitor.sample(later, level)

  // The repeat moves no trip time, so the table that was forecast is among those that are reported.
  prove every index, meter in monitor.meters { identical(meter, before.meters[index]) }
  prove if forecast is some(next) and next.at <= later {
    trips.count(trip => trip.table == next.table) == 1
  }

  proof_only(
    if forecast is some(next) and next.at <= later {
      trips.first() == next
    } else {
      trips.is_empty()
    }
  )
}

// Gives a monitor these stages from `start` on, and returns when they end. One of its tables has
// used `used` by the start.
fn run_stages(
  edit monitor: Monitor<Int>,
  stages: [Stage],
  start: Duration,
  table: Size,
  used: ProofOnly<Share>,
) -> Duration {
  require table < monitor.tables.size, monitor.now <= start
  spec curve = (old monitor).tables[table].curve
  spec first = (old monitor).meters[table]
  proved require every stage in stages { stage.length >= 0s }
  proved require start.micros() + micros_in(stages) <= max_micros
  proved require monitor.meters[table].share_at(monitor.tables[table].curve, start).is_same(used)
  claim succeeds and identical(monitor.tables, old monitor.tables) and monitor.now <= result
  claim succeeds and result.micros() == start.micros() + micros_in(stages)
  claim succeeds
    and monitor.meters[table].share_at(curve, result).is_same(used_after(curve, used, stages))
  claim succeeds and every time: Duration {
    monitor.meters[table].has_tripped(min(time, result))
      == (first.has_tripped(min(time, start))
        or trips_by(curve, used, stages, time.micros() - start.micros()))
  }

  var at = start
  for done, stage in stages {
    invariant at.micros() == start.micros() + micros_in(stages[..done])
    invariant monitor.meters[table].share_at(curve, at)
      .is_same(used_after(curve, used, stages[..done]))

    spec before = monitor.meters[table]
    _ = monitor.sample(at, stage.level)
    spec so_far = used_after(curve, used, stages[..done])
    proof held(before, monitor.meters[table], curve, so_far, stage.level, at, at + stage.length)
    at += stage.length
  }

  at
}

// A table that's rearmed, left to wait and then given a job doesn't trip if that was the planned
// wait. For any wait, it trips just when the claims of `wait_needed` take it to.
pub fn wait_comes_true(
  take monitor: Monitor<Int>,
  table: Size,
  job: Job,
  wait: Duration,
) -> ProofOnly<Bool> {
  require table < monitor.tables.size, wait >= 0s
  require monitor.now.micros() + wait.micros() + job.length.micros() <= max_micros
  claim succeeds and result

  planned = monitor.wait_needed(job)
  spec can_start = monitor.can_start_after(wait, table, job)
  spec curve = monitor.tables[table].curve
  spec used = monitor.share_used(table)
  spec rested = used.after(wait.micros(), monitor.meters[table].permitted, curve.recovery)
  monitor.rearm(table) catch _ { return proof_only(not can_start and planned != wait) }

  start = monitor.now + wait
  proof waited(monitor.meters[table], curve, used, monitor.now, start)
  end = run_stages(edit monitor, job.stages, start, table, proof_only(rested))
  proof trips_within(curve, rested, job.stages, job.length.micros())
  trips = monitor.trip_time(table) is some(time) and time <= end
  proof_only(trips == not can_start and not (trips and planned == wait))
}

// Gives a monitor some runs of these stages with no gap, and returns when they end.
fn repeat_stages(
  edit monitor: Monitor<Int>,
  stages: [Stage],
  runs: Int,
  start: Duration,
  table: Size,
  used: ProofOnly<Share>,
) -> Duration {
  spec period = micros_in(stages)
  spec curve = (old monitor).tables[table].curve
  spec first = (old monitor).meters[table]
  require table < monitor.tables.size, runs >= 0, monitor.now <= start
  proved require every stage in stages { stage.length >= 0s }
  proved require start.micros() + runs * period <= max_micros
  proved require monitor.meters[table].share_at(monitor.tables[table].curve, start).is_same(used)
  claim succeeds and identical(monitor.tables, old monitor.tables)
  claim succeeds and result.micros() == start.micros() + runs * period
  claim succeeds and every time: Duration {
    monitor.meters[table].has_tripped(min(time, result))
      == (first.has_tripped(min(time, start))
        or runs_trip_by(curve, used, stages, runs, time.micros() - start.micros()))
  }

  var at = start
  for done in 0..runs {
    invariant at.micros() == start.micros() + done * period

    // Each run starts from what the spec says that the earlier ones have left.
    invariant monitor.meters[table].share_at(curve, at)
      .is_same(used_after_runs(curve, used, stages, done))

    spec so_far = used_after_runs(curve, used, stages, done)
    at = run_stages(edit monitor, stages, at, table, proof_only(so_far))
  }

  at
}

// A table that's rearmed and then given some runs of a job trips at just the planned time, if the
// planned run is among them, and otherwise not at all. One that can't be rearmed is planned for 0s.
pub fn repeats_come_true(
  take monitor: Monitor<Int>,
  table: Size,
  job: Job,
  runs: Int,
) -> ProofOnly<Bool> {
  require table < monitor.tables.size, runs >= 1
  require max(monitor.now.micros(), 0) + runs * job.length.micros() <= max_micros
  claim succeeds and result

  planned = monitor.trips_if_repeated(job).first_where(trip => trip.table == table)
  spec asked = monitor
  spec used = monitor.share_used(table)
  start = monitor.now
  prove asked.has_tripped_by(0s, 1, table, job)
    == (planned is some(trip) and trip.run <= 1 and trip.after <= 0s)
  monitor.rearm(table) catch _ {
    // The planned trip is by 0s, and isn't before it.
    prove not asked.has_tripped_by(-1us, 1, table, job)
    return proof_only(planned is some(trip) and trip.after == 0s and trip.run == 1)
  }

  proof waited(monitor.meters[table], monitor.tables[table].curve, used, start, start)
  end = repeat_stages(edit monitor, job.stages, runs, start, table, proof_only(used))

  trip_time = monitor.trip_time(table)
  proof_only(
    every time: Duration {
      if start <= time <= end {
        (trip_time is some(at) and at <= time)
          == (planned is some(trip) and trip.run <= runs and trip.after <= time - start)
      }
    }
  )
}

// A new monitor never trips if it's given the planned rest after each run, whatever its level. With
// any rest, it trips just when the claims of `rest_needed` take it to.
pub fn rest_comes_true(
  tables: [Table<Int>],
  table: Size,
  job: Job,
  rest: Stage,
  runs: Int,
  start: Duration,
) -> ProofOnly<Bool> {
  require table < tables.size, runs >= 0, rest.length >= 0s
  require start.micros() + runs * (job.length.micros() + rest.length.micros()) <= max_micros
  claim succeeds and result

  spec curve = tables[table].curve
  planned = rest_needed(tables, job, rest.level)
  cycle = job.stages + [rest]
  var monitor = Monitor.new(tables)
  end = repeat_stages(edit monitor, cycle, runs, start, table, proof_only(Share.nothing()))
  trips = monitor.trip_time(table) is some(time) and time <= end
  proof runs_trip_within(curve, Share.nothing(), cycle, runs, end.micros() - start.micros())

  proof_only(
    trips == not are_safe(curve, Share.nothing(), cycle, runs)
      and not (trips and planned == rest.length)
  )
}
