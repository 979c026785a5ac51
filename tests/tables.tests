import overload { Recovery }
import ./helpers { table_of }

test "a step covers the levels from its own up to the next" {
  table = table_of([(110, 10m), (150, 1m), (600, 0s)])
  expect table.permitted(Int.min_value()) is none and table.permitted(109) is none
  expect table.permitted(110) == 10m and table.permitted(149) == 10m
  expect table.permitted(150) == 1m and table.permitted(599) == 1m
  expect table.permitted(600) == 0s and table.permitted(Int.max_value()) == 0s
  expect table.outcome == "stop"
}

test "steps may come in any order, share a duration and have negative levels" {
  freezer = table_of([(0, 5m), (-15, 1h), (-5, 5m)])
  expect freezer.permitted(-16) is none and freezer.permitted(-15) == 1h
  expect freezer.permitted(-5) == 5m and freezer.permitted(0) == 5m
}

test "a table that makes no sense is refused" {
  expect table_of([]) fails :no_steps
  expect table_of([(1, 1s), (2, -1us)]) fails :negative_duration(2)
  expect table_of([(1, 2s), (2, 1s), (1, 3s)]) fails :repeated_level(1)
  expect table_of([(2, 2s), (1, 1s)]) fails :longer_than_lower_level(2)
  expect table_of([(1, 1s)], Recovery { percent: -1, per: 1s }) fails :invalid_recovery
  expect table_of([(1, 1s)], Recovery { percent: 1, per: each(0s, -1s) }) fails :invalid_recovery
}

fn refusal(rows: [(Int, Duration)], percent: Int = 1) -> Text {
  table_of(rows, Recovery { percent, per: 1s }).outcome catch e { "{e}" }
}

test "a refusal says what's wrong, and names the step" {
  expect refusal([(1, 1s), (2, 2s)]) == "level 2 is permitted for longer than a lower level"
  expect refusal([(1, 1s), (2, -1s)]) == "level 2 is permitted for a negative time"
  expect refusal([(3, 1s), (3, 1s)]) == "level 3 is listed more than once"
  expect refusal([]) == "a table needs at least one step"
  expect refusal([(1, 1s)], -1)
    == "recovery needs a percent of 0 or more, per a time of more than 0s"
}

test "a table with two faults is refused for the one that's checked first" {
  negative = Recovery { percent: -1, per: 1m }
  expect table_of([], negative) fails :no_steps
  expect table_of([(200, -1s)], negative) fails :invalid_recovery
  expect table_of([(200, 1s), (200, -1s)]) fails :negative_duration(200)
}
