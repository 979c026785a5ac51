import overload { Job, Recovery, Stage, Step, Table }

const slowly = Recovery { percent: 10, per: 1m }

pub fn table_of(
  rows: [(Int, Duration)],
  recovery: Recovery = slowly,
  outcome: Str = "stop",
) -> Table<Text> {
  Table.new(rows.map(((level, permitted)) => Step { level, permitted }), recovery, outcome)
}

pub fn job_of(stages: [(Duration, Int)]) -> Job {
  Job.new(stages.map(((length, level)) => Stage { level, length }))
}
