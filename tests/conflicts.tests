import overload { Table, conflicts }
import ./helpers { longest, table_of }

fn report(layers: [Table<Text>], margin: Duration = 0s) -> List<Text> {
  conflicts(layers, margin).map(conflict => "{conflict}")
}

test "layers that act in order have no conflicts" {
  primary = table_of([(110, 60s), (200, 5s)])
  expect report([primary, table_of([(150, 90s), (300, 6s)])]) == []
  expect report([primary]) == [] and report([]) == []
}

test "each range where the backup is faster is found" {
  primary = table_of([(110, 60s), (200, 5s)])
  backup = table_of([(100, 90s), (180, 30s), (900, 0s)])
  expect report([primary, backup]) == [
    "at 100 to 109, backup 1 acts after 90s and primary 0 never acts",
    "at 180 to 199, backup 1 acts after 30s and primary 0 acts after 60s",
    "at 900 and above, backup 1 acts after 0s and primary 0 acts after 5s",
  ]
}

test "a tie or a narrow gap is only a conflict under a margin" {
  (first, second) = (table_of([(1, 5s)]), table_of([(1, 6s)]))
  expect report([first, first]) == [] and report([first, first], 1us).size == 1
  expect report([first, second], 1s) == [] and report([first, second], 1s + 1us).size == 1
}

test "the extreme levels and durations are checked too" {
  primary = table_of([(Int.min_value() + 1, longest)])
  backup = table_of([(Int.min_value(), longest), (Int.max_value(), 1s)])
  expect conflicts([primary, backup]).map(conflict => (conflict.lowest, conflict.highest))
    == [(Int.min_value(), some(Int.min_value())), (Int.max_value(), none)]
  expect report([primary, primary], longest).size == 1
}

test "conflicts are split at each step, even where both durations stay the same" {
  expect report([table_of([(200, 10s)]), table_of([(200, 5s), (300, 5s)])]) == [
    "at 200 to 299, backup 1 acts after 5s and primary 0 acts after 10s",
    "at 300 and above, backup 1 acts after 5s and primary 0 acts after 10s",
  ]
}
