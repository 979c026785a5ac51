import overload { Monitor, Recovery, Table }
import ./helpers { job_of, longest, monitor_after, motor, one_step, relay, table_of }

test "a job that fits now needs no wait" {
  layers = Monitor.new([relay(), one_step(200, 30s, 1800s)])
  expect layers.wait_needed(job_of([(600, 8s), (90, 112s)])) == 0s
  expect Monitor.new([relay()]).wait_needed(job_of([(600, 5s)])) == 0s
  expect Monitor.new([relay()]).wait_needed(job_of([(600, 6s), (0, 600s), (600, 6s)])) == 0s
  expect Monitor.new(List<Table<Text>>()).wait_needed(job_of([(600, 5s)])) == 0s
}

test "a motor that has tripped waits until its start just fits, and is still tripped" {
  monitor = monitor_after([motor()], [(0s, 600), (10s, 0)])
  expect monitor.wait_needed(job_of([(600, 8s)])) == 960.000001s
  expect monitor.has_tripped(0) and monitor.used(0) == 1.0
}

test "a wait counts from the latest sample, even a repeated one" {
  monitor = monitor_after([motor()], [(0s, 600), (10s, 0), (70s, 0)])
  expect monitor.wait_needed(job_of([(600, 8s)])) == 900.000001s
}

test "no wait will do for a table that can't be rearmed, however mild the job" {
  monitor = monitor_after([motor()], [(0s, 600), (10s, 600)])
  expect monitor.wait_needed(job_of([(each(600, 0), 8s)])) is none
}

test "no wait will do for a job that trips from fresh, even at its very end" {
  expect Monitor.new([relay()]).wait_needed(job_of([(600, 10s)])) is none
}

test "one table may run out while another recovers" {
  job = job_of([(600, 5s)])
  samples = [(0s, 600), (8s, 150)]
  expect monitor_after([relay(), one_step(100, 32s, 60s)], samples).wait_needed(job) == 18.000001s
  expect monitor_after([relay(), one_step(100, 31s, 60s)], samples).wait_needed(job) is none
}

test "a table may run out during the wait, though the job would spare it" {
  job = job_of([(0, 1us), (200, 5s)])
  permitted = each(26s, 26.000001s)
  slow = table_of([(100, permitted)], Recovery { percent: 100, per: 1us })
  monitor = monitor_after([relay(), slow], [(0s, 600), (8s, 150)])
  expect monitor.wait_needed(job) == if permitted == 26s { none } else { 18s }
}

test "a stage of 0s needs some tolerance left" {
  monitor = monitor_after([motor()], [(0s, 600), (10s, 0)])
  expect monitor.wait_needed(job_of([(600, 0s), (0, 1s)])) == 1us
  expect monitor.wait_needed(job_of([(0, 1s), (600, 0s)])) == 0s
}

test "a wait that's longer than the largest duration is never, whatever the time is now" {
  slow = table_of([(200, 100s)], Recovery { percent: 1, per: longest })
  end = each(0s, longest)
  monitor = monitor_after([slow], [(end - 50s, 600), (end, 0)])
  expect monitor.wait_needed(job_of([(600, 50.5s)])) == longest / 2 + 1us
  expect monitor.wait_needed(job_of([(600, each(51s, 99s))])) is none
}

test "under an overload a job soon stops fitting, but time past the trip adds no wait" {
  job = job_of([(600, 5s), (90, 12s)])
  var monitor = monitor_after([relay()], [(0s, 600), (4s, 600)])
  expect monitor.wait_needed(job) == 0s
  _ = monitor.sample(5s, 600)
  expect monitor.wait_needed(job) is none
  _ = monitor.sample(each(1h, 10s), 0)
  expect monitor.wait_needed(job) == 30.000001s
}
