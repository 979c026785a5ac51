import overload { Recovery, Table, rest_needed }
import ./helpers { job_of, longest, one_step, relay, table_of }

test "a rest gives back what each run uses" {
  expect rest_needed([relay()], job_of([(600, 5s)]), 0) == 30s
  expect rest_needed([one_step(200, 1h, 1h)], job_of([(600, 2us), (0, 1us)]), 0) == 1us
}

test "the table that needs the longest rest decides" {
  backup = one_step(200, 30s, 1800s)
  job = job_of([(600, 8s), (90, 112s)])
  expect rest_needed([relay()], job, 0) == 0s
  expect rest_needed([relay(), backup], job, 0) == 368s
    and rest_needed([backup, relay()], job, 0) == 368s
  expect rest_needed(List<Table<Text>>(), job, 0) == 0s
}

test "a rest makes room for the next start, even if a run gives back more than it uses" {
  expect rest_needed([relay()], job_of([(600, 6s), (0, 600s), (600, 6s)]), 0) == 12.000001s
}

test "no rest will do for a job that trips from fresh, even at its very end" {
  expect rest_needed([relay()], job_of([(600, 10s)]), 0) is none
  expect rest_needed([relay()], job_of([(0, 1h), (600, 10s), (0, 1h)]), 0) is none
  expect rest_needed([one_step(200, 0s, 1s)], job_of([(0, 1s), (600, 0s)]), 0) is none
}

test "a table that never recovers can only repeat a job that uses nothing" {
  quota = table_of([(200, 10s)], Recovery { percent: 0, per: 60s })
  expect rest_needed([quota], job_of([(600, 3s), (0, 60s)]), 0) is none
  expect rest_needed([quota], job_of([(100, 3s), (0, 60s)]), 0) == 0s
  expect rest_needed([quota], job_of([(600, 0s), (0, 60s)]), 0) == 0s
}

test "a table that every level overloads recovers in no rest" {
  level = each(Int.min_value(), 0, Int.max_value())
  expect rest_needed([one_step(Int.min_value(), 10s, 60s)], job_of([(0, 5s)]), level) is none
}

test "a rest prevents a trip that would come after the largest duration" {
  expect rest_needed([one_step(200, longest, longest)], job_of([(600, 2us), (0, 1us)]), 0) == 1us
}

test "a rest that's longer than the largest duration is never" {
  slow = table_of([(200, 100s)], Recovery { percent: 1, per: longest })
  expect rest_needed([slow], job_of([(600, 1s)]), 0) == longest
  expect rest_needed([slow], job_of([(600, each(1.000001s, 99s))]), 0) is none
}

test "one table may run out in the rest that another needs" {
  job = job_of([(600, 5s), (90, 12s)])
  expect rest_needed([relay(), one_step(100, 100s, 60s)], job, 120) is none
  expect rest_needed([relay(), one_step(100, 100s, 60s)], job, 0) == 18s
  expect rest_needed([relay(), one_step(100, 115s, 60s)], job, 120) == 18s
  expect rest_needed([relay(), one_step(100, each(114s, 114.999999s), 60s)], job, 120) is none
}

test "a rest only recovers below the lowest step" {
  table = table_of([(200, 10s), (0, 1h)], Recovery { percent: 100, per: 60s })
  job = job_of([(600, 5s), (90, 12s)])
  expect rest_needed([table], job, 0) is none and rest_needed([table], job, -1) == 30.2s
}

test "a rest of 0s counts as a sample of no length does" {
  job = job_of([(600, 1s), (90, 12s)])
  expect rest_needed([relay()], job, 700) == 0s
  expect rest_needed([relay(), one_step(700, 0s, 60s)], job, 700) is none
}

test "a rest mustn't trip a table, or leave it too little, even if each run gives it all back" {
  idle_first = job_of([(0, 1s), (600, 5s), (0, 11s)])
  expect rest_needed([relay(), one_step(100, 18s, 1s)], idle_first, 120) is none
  expect rest_needed([relay(), one_step(100, 18.000001s, 1s)], idle_first, 120) == 18s

  start_first = job_of([(600, 5s), (0, 12s)])
  expect rest_needed([relay(), one_step(100, 23s, 1s)], start_first, 120) is none
  expect rest_needed([relay(), one_step(100, 23.000001s, 1s)], start_first, 120) == 18s
}
