import overload { Monitor, Recovery }
import ./helpers { job_of, longest, monitor_after, motor, one_step, planned_trip, relay, table_of }

test "a backup that recovers slowly trips on the fifth start, and its primary never does" {
  monitor = Monitor.new([relay(), one_step(200, 30s, 1800s, "cut")])
  expect monitor.trips_if_repeated(job_of([(600, 8s), (90, 112s)]))
    == [planned_trip(485.466667s, 5, 1, "cut")]
}

test "a trip at the instant when a run ends belongs to that run" {
  monitor = Monitor.new([relay()])
  expect monitor.trips_if_repeated(job_of([(600, 5s)])) == [planned_trip(10s, 2)]
  expect monitor.trips_if_repeated(job_of([(600, 10s)])) == [planned_trip(10s, 1)]
}

test "the end of one run and the start of the next may trip together" {
  job = job_of([(600, 6s), (0, 600s), (600, 6s)])
  expect Monitor.new([relay()]).trips_if_repeated(job) == [planned_trip(616s, 2)]
}

test "trips count from the latest sample, and one doesn't stop the others" {
  monitor = monitor_after([relay(), one_step(100, 32s, 60s)], [(0s, 600), (8s, 150)])
  expect monitor.trips_if_repeated(job_of([(600, 5s)]))
    == [planned_trip(2s, 1), planned_trip(24s, 5, 1)]
}

test "the earliest trip comes first, and ties go by table" {
  monitor = Monitor.new([one_step(200, 11s, 60s), relay(), relay()])
  expect monitor.trips_if_repeated(job_of([(600, 5s)]))
    == [planned_trip(10s, 2, 1), planned_trip(10s, 2, 2), planned_trip(11s, 3, 0)]
}

test "a tripped table counts as rearmed, and trips at once if it can't be" {
  cooling = monitor_after([motor()], [(0s, 600), (10s, 0), (11s, 0)])
  expect cooling.trips_if_repeated(job_of([(600, 8s)])) == [planned_trip(8334us, 1)]
  expect cooling.trips_if_repeated(job_of([(0, 8s)])) == [] and cooling.has_tripped(0)

  jammed = monitor_after([motor()], [(0s, 600), (10s, 600)])
  expect jammed.trips_if_repeated(job_of([(each(600, 0), 8s)])) == [planned_trip(0s, 1)]
}

test "a stage of 0s trips a step of 0s" {
  monitor = Monitor.new([one_step(200, 0s, 1s)])
  expect monitor.trips_if_repeated(job_of([(600, 0s), (0, 1s)])) == [planned_trip(0s, 1)]
  expect monitor.trips_if_repeated(job_of([(0, 1s), (600, 0s)])) == [planned_trip(1s, 1)]
}

test "a trip may be billions of runs away" {
  monitor = Monitor.new([one_step(200, 3600s, 3600s)])
  expect monitor.trips_if_repeated(job_of([(600, 2us), (0, 1us)]))
    == [planned_trip(10799.999996s, 3_599_999_999)]
}

test "a table that never recovers trips unless the job uses nothing" {
  quota = Monitor.new([table_of([(200, 10s)], Recovery { percent: 0, per: 60s })])
  expect quota.trips_if_repeated(job_of([(600, 3s), (0, 60s)])) == [planned_trip(190s, 4)]
  expect quota.trips_if_repeated(job_of([(100, 3s), (0, 60s)])) == []
}

test "a trip more than the largest duration away is left out, whatever the time is now" {
  monitor = monitor_after([one_step(200, longest, longest)], [(each(-longest, 0s, longest), 0)])
  expect monitor.trips_if_repeated(job_of([(600, 1us)])) == [planned_trip(longest, 1 << 60)]
  expect monitor.trips_if_repeated(job_of([(0, 1us), (600, longest - 1us)])) == []
  expect monitor.trips_if_repeated(job_of([(600, 2us), (0, 1us)])) == []
}
