import overload { Job, Monitor, PlannedTrip, Recovery, Stage, Step, Table, Trip }

// The largest Duration, which is where `from_seconds` stops.
pub const longest = Duration.from_seconds(Int.max_value())

const slowly = Recovery { percent: 10, per: 1m }

// Each row is a level and how long it's permitted.
pub fn table_of(
  rows: [(Int, Duration)],
  recovery: Recovery = slowly,
  outcome: Str = "stop",
) -> Table<Text> {
  Table.new(rows.map(((level, permitted)) => Step { level, permitted }), recovery, outcome)
}

// A table of one step, which recovers all of its tolerance in `recovers_in`.
pub fn one_step(
  level: Int,
  permitted: Duration,
  recovers_in: Duration,
  outcome: Str = "stop",
) -> Table<Text> {
  table_of([(level, permitted)], Recovery { percent: 100, per: recovers_in }, outcome)
}

// Most of the worked cases use these three tables.
pub fn relay() -> Table<Text> { one_step(200, 10s, 60s) }
pub fn slow_relay() -> Table<Text> { one_step(200, 20s, 120s, "slow") }

pub fn motor() -> Table<Text> {
  table_of([(110, 600s), (600, 10s)], Recovery { percent: 5, per: 60s })
}

// Each stage is a level and how long it's held.
pub fn job_of(stages: [(Int, Duration)]) -> Job {
  Job.new(stages.map(((level, length)) => Stage { level, length }))
}

// Each sample is a time and a level, in the order that `sample` takes them.
pub fn monitor_after(tables: [Table<Text>], samples: [(Duration, Int)]) -> Monitor<Text> {
  var monitor = Monitor.new(tables)
  for (at, level) in samples { _ = monitor.sample(at, level) }
  monitor
}

pub fn trip(outcome: Str, at: Duration, table: Size = 0) -> Trip<Text> {
  Trip { at, table, outcome }
}

pub fn planned_trip(
  after: Duration,
  run: Int,
  table: Size = 0,
  outcome: Str = "stop",
) -> PlannedTrip<Text> {
  PlannedTrip { after, table, outcome, run }
}
