import overload { Job, Monitor, Recovery, Stage, Step, Table }

const slowly = Recovery { percent: 10, per: 1m }

pub fn table_of(
  rows: [(Int, Duration)],
  recovery: Recovery = slowly,
  outcome: Str = "stop",
) -> Table<Text> {
  Table.new(rows.map(((level, permitted)) => Step { level, permitted }), recovery, outcome)
}

// A table of one step, which recovers all of its tolerance in `recovers_in`.
pub fn one_step(
  level: Int,
  permitted: Duration,
  recovers_in: Duration,
  outcome: Str = "stop",
) -> Table<Text> {
  table_of([(level, permitted)], Recovery { percent: 100, per: recovers_in }, outcome)
}

pub fn job_of(stages: [(Duration, Int)]) -> Job {
  Job.new(stages.map(((length, level)) => Stage { level, length }))
}

pub fn monitor_after(tables: [Table<Text>], samples: [(Duration, Int)]) -> Monitor<Text> {
  var monitor = Monitor.new(tables)
  for (at, level) in samples { _ = monitor.sample(at, level) }
  monitor
}
