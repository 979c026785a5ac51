import overload { Recovery, Step, Table }

const slowly = Recovery { percent: 10, per: 1m }

pub fn table_of(
  rows: [(Int, Duration)],
  recovery: Recovery = slowly,
  outcome: Str = "stop",
) -> Table<Text> {
  Table.new(rows.map(((level, permitted)) => Step { level, permitted }), recovery, outcome)
}
