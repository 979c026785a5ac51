// Compares the plans with what a monitor does when it's given the planned levels. The slow way to
// an answer tries each wait or rest in turn, and plays each run.
import overload { Job, Monitor, PlannedTrip, Recovery, Stage, Table, Trip, rest_needed }
import random { Rng }
import ./helpers { job_of, table_of }

// Cases are drawn from seeds. Generated parameters lean toward 0, where nearly every job trips at
// once, and seldom reach a wait that only just works.
const seeds = 3000

// A table that recovers at all has recovered fully by then, so no longer wait or rest can help.
const full_recovery = 40

// Levels are from 0 to 3, and 0 is safe for every table.
fn draw_tables(edit rng: Rng) -> List<Table<Text>> {
  List.filled_by(1 + rng.below(3), index => {
    durations = [rng.below(24) * 1us, rng.below(24) * 1us].sorted()
    percent = [100, 100, 30, 30, 250, 0][rng.below(6)]
    recovery = Recovery { percent, per: (1 + rng.below(12)) * 1us }
    table_of([(1 + rng.below(2), durations[1]), (3, durations[0])], recovery, "outcome {index}")
  })
}

// Some of the stages may last 0s.
fn draw_job(edit rng: Rng) -> Job {
  loop {
    stages = List.filled_by(1 + rng.below(5), _ => {
      length = rng.below(6) * 1us
      (Int(rng.below(4)), length)
    })

    if stages.any(stage => stage.1 > 0s) { return job_of(stages) }
  }
}

// A monitor with a clock, which keeps the trips that it's told of.
data Bench {
  monitor: Monitor<Text>,
  now: Duration = -7us,
  level: Int = 0,
  trips: List<Trip<Text>> = [],
}

fn Bench.hold(edit self, level: Int, length: Duration) {
  @trips.append(@monitor.sample(@now, level))
  @now += length
  @level = level
  @trips.append(@monitor.sample(@now, level))
}

fn Bench.run(edit self, job: Job) {
  for stage in job.stages { @hold(stage.level, stage.length) }
}

// The monitor may have had no sample, or have tripped.
fn draw_bench(edit rng: Rng) -> Bench {
  var bench = Bench { monitor: Monitor.new(draw_tables(edit rng)) }
  for _ in 0..rng.below(4) { bench.hold(rng.below(4), rng.below(10) * 1us) }
  bench
}

// Forgets the trips so far, and counts a table that can't be rearmed as tripping now.
fn Bench.rearm(edit self) {
  @trips.clear()
  for table in 0..@monitor.tables.size {
    @monitor.rearm(table) catch _ {
      @trips.push(Trip { at: @now, table, outcome: @monitor.tables[table].outcome })
    }
  }
}

// Repeats a job, and any rest, until each table has tripped or has started a run with no more used
// than it started the last with. Less used can't trip sooner, so such a table never will.
fn Bench.repeat(edit self, job: Job, rest: Stage?) -> List<PlannedTrip<Text>> {
  start = @now
  var found = List<PlannedTrip<Text>>(), run = 0
  loop {
    run += 1
    before = List.filled_by(@monitor.tables.size, table => @monitor.used(table))
    @run(job)
    if rest is some(stage) { @hold(stage.level, stage.length) }
    for trip in @trips[found.size..] {
      found.push(PlannedTrip {
        after: trip.at - start,
        table: trip.table,
        outcome: trip.outcome,
        run,
      })
    }

    is_settled = List.filled_by(before.size, table => {
      @monitor.has_tripped(table) or @monitor.used(table) <= before[table]
    })

    if not is_settled.has(false) { return found.sorted_by(trip => (trip.after, trip.table)) }
  }
}

fn first_that_works(works: fn(Duration) -> Bool) -> Duration? {
  for micros in 0..=full_recovery {
    if works(micros * 1us) { return micros * 1us }
  }

  none
}

fn Bench.first_wait(self, job: Job) -> Duration? {
  first_that_works(wait => {
    var trial = copy self
    trial.rearm()
    trial.hold(@level, wait)
    trial.run(job)
    trial.trips.is_empty()
  })
}

test "the wait is the first that gets a rearmed monitor through the job" {
  // It takes more cases to find one where a table runs out just as another has recovered.
  var rng = random.new(u64(each(0..10 * seeds)))
  (bench, job) = (draw_bench(edit rng), draw_job(edit rng))
  expect bench.monitor.wait_needed(job) == bench.first_wait(job)
}

test "the planned trips are those of a rearmed monitor that repeats the job" {
  var rng = random.new(u64(each(0..seeds)))
  var bench = draw_bench(edit rng)
  job = draw_job(edit rng)
  planned = bench.monitor.trips_if_repeated(job)
  bench.rearm()
  expect planned == bench.repeat(job, none)
}

test "plans go by a table that has just been changed" {
  var rng = random.new(u64(each(0..seeds)))
  var bench = draw_bench(edit rng)
  table = rng.below(bench.monitor.tables.size)
  _ = bench.monitor.change_table(bench.now, table, draw_tables(edit rng)[0])

  job = draw_job(edit rng)
  expect bench.monitor.wait_needed(job) == bench.first_wait(job)
  planned = bench.monitor.trips_if_repeated(job)
  bench.rearm()
  expect planned == bench.repeat(job, none)
}

test "the rest is the first that lets a new monitor repeat the job, at any level" {
  var rng = random.new(u64(each(0..seeds)))
  (tables, job) = (draw_tables(edit rng), draw_job(edit rng))
  level = each(0..=3)
  expect rest_needed(tables, job, level) == first_that_works(length => {
    var bench = Bench { monitor: Monitor.new(tables) }
    bench.repeat(job, Stage { level, length }).is_empty()
  })
}
