import overload { Monitor, OutOfOrder, StillOverloaded, Table, Trip }
import random { Rng }
import ./helpers {
  job_of, longest, monitor_after, one_step, planned_trip, relay, slow_relay, table_of, trip,
}

test "a longer rating gives only the share of it that's left" {
  var monitor = monitor_after([relay()], [(0s, 600), (8s, 600)])
  expect monitor.change_table(8s, 0, slow_relay()) == []
  expect monitor.used(0) == 0.8 and monitor.next_trip() == trip("slow", 12s)
  expect monitor.sample(15s, 0) == [trip("slow", 12s)]
}

test "a shorter rating brings the trip forward" {
  var monitor = monitor_after([slow_relay()], [(0s, 600), (5s, 600)])
  expect monitor.change_table(5s, 0, relay()) == []
  expect monitor.used(0) == 0.25 and monitor.next_trip() == trip("stop", 12.5s)
}

test "a rest counts by the old recovery up to the change, and by the new one after it" {
  var monitor = monitor_after([relay()], [(0s, 600), (8s, 0), (20s, 0)])
  expect monitor.change_table(20s, 0, slow_relay()) == [] and monitor.used(0) == 0.6
  expect monitor.sample(44s, 0) == [] and monitor.used(0) == 0.4
  expect monitor.wait_needed(job_of([(600, 14s)])) == 12.000001s
}

test "a tripped table stays tripped, and the new table says whether it can be rearmed" {
  var monitor = monitor_after([relay()], [(0s, 600), (10s, 600)])
  expect monitor.rearm(0) fails StillOverloaded { table: 0 }
  expect monitor.change_table(10s, 0, one_step(700, 10s, 60s)) == []
  expect monitor.has_tripped(0) and monitor.trip_time(0) == 10s
  expect monitor.rearm(0) succeeds
  expect monitor.sample(40s, 600) == [] and monitor.used(0) == 0.5
}

test "changing one table leaves the other alone" {
  var monitor = monitor_after([relay(), relay()], [(0s, 600), (4s, 600)])
  expect monitor.change_table(4s, 0, slow_relay()) == []
  expect monitor.sample(30s, 0) == [trip("stop", 10s, table: 1), trip("slow", 16s)]
}

test "a monitor with no sample is as though it had been made with the new table" {
  var monitor = Monitor.new([relay()])
  expect monitor.change_table(9s, 0, slow_relay()) == []
  expect monitor.sample(5s, 600) == [] and monitor.next_trip() == trip("slow", 25s)
}

test "a monitor with no sample has no level, even for a table that permits none" {
  var monitor = Monitor.new([relay()])
  expect monitor.change_table(9s, 0, one_step(Int.min_value(), 0s, 60s)) == []
  expect not monitor.has_tripped(0) and monitor.used(0) == 0.0
  expect monitor.sample(-longest, 0) == [trip("stop", -longest)]
}

test "the new table goes by the latest level, even one that the old table didn't tell apart" {
  var monitor = monitor_after([relay()], [(0s, 200), (4s, 600)])
  expect monitor.sample(3s, 200) fails _
  expect monitor.change_table(4s, 0, one_step(500, 5s, 60s, "cut")) == []
  expect monitor.next_trip() == trip("cut", 7s)
}

test "a change to a step of 0s returns its trip, once, and uses all that was left" {
  var monitor = monitor_after([slow_relay(), relay()], [(0s, 600), (4s, 600)])
  expect monitor.change_table(4s, 1, one_step(600, 0s, 60s, "cut")) == [trip("cut", 4s, table: 1)]
  expect monitor.trip_time(1) == 4s and monitor.next_trip() == trip("slow", 20s)
  expect monitor.change_table(4s, 1, relay()) == [] and monitor.used(1) == 1.0
  expect monitor.sample(each(4s, 15s), 600) == []
}

test "a change that overloads a table with nothing left trips it, if it has been rearmed" {
  var monitor = monitor_after([relay()], [(0s, 600), (10s, 100)])
  is_rearmed = each(true, false)
  if is_rearmed { monitor.rearm(0) }
  caused = monitor.change_table(10s, 0, one_step(100, 1h, 60s, "cut"))
  expect caused == if is_rearmed { [trip("cut", 10s)] } else { [] }
  expect monitor.rearm(0) fails StillOverloaded { table: 0 }
  expect monitor.sample(2h, 100) == []
}

test "the fraction carries over exactly, however little time a table has for it" {
  var monitor = monitor_after([one_step(200, 9s, 60s)], [(0s, 600), (3s, 600)])
  expect monitor.change_table(3s, 0, one_step(200, 1us, 60s)) == []
  expect monitor.trip_time(0) == 3.000001s
  expect monitor.change_table(3s, 0, one_step(200, 300_000h, 60s)) == []
  expect monitor.trip_time(0) == 3s + 200_000h
}

test "a change can put a trip past the largest Duration, and bring it back" {
  var monitor = monitor_after([relay()], [(longest - 10s, 600), (longest - 5s, 600)])
  expect monitor.change_table(longest - 5s, 0, slow_relay()) == [] and monitor.trip_time(0) is none
  expect monitor.change_table(longest - 5s, 0, relay()) == [] and monitor.trip_time(0) == longest
}

test "the same steps in another order do just what a repeat does" {
  rows = [(110, 9s), (150, 7s), (600, 0s)]
  var plain = monitor_after([table_of(rows)], [(0s, 110), (3s, each(0, 110, 150, 600)), (4s, 150)])
  var changed = copy plain
  at = each(4s, 5s, 1h)
  expect changed.change_table(at, 0, table_of(rows.reversed())) == plain.sample(at, 150)
  expect changed == plain
}

test "a table that differs only in its outcome trips at the same time, with the new outcome" {
  var monitor = monitor_after([relay()], [(0s, 600), (8s, 600)])
  expect monitor.change_table(8s, 0, one_step(200, 10s, 60s, "warn")) == []
  expect monitor.next_trip() == trip("warn", 10s)
  expect monitor.trips_if_repeated(job_of([(600, 1s)])) == [planned_trip(2s, 2, 0, "warn")]
}

test "a change takes effect at its own time, whether or not the sample was repeated" {
  var monitor = monitor_after([relay()], [(0s, 600)])
  if each(none, some(4s), some(8s)) is some(at) { _ = monitor.sample(at, 600) }
  expect monitor.change_table(8s, 0, slow_relay()) == []
  expect monitor.used(0) == 0.8 and monitor.next_trip() == trip("slow", 12s)

  before = copy monitor
  expect monitor.sample(7s, 0) fails refusal and refusal == OutOfOrder { at: 7s, previous: 8s }
  expect monitor.change_table(7s, 0, relay()) fails refusal
    and refusal == OutOfOrder { at: 7s, previous: 8s }
  expect monitor == before
}

test "a new table doesn't count the time before it was in place" {
  var monitor = monitor_after([relay()], [(0s, 150)])
  expect monitor.change_table(1h, 0, one_step(100, 100s, 60s)) == []
  expect monitor.next_trip() == trip("stop", 3700s)
}

test "a change returns the trips that were due, even at that instant, with their old outcomes" {
  var monitor = monitor_after([relay(), relay()], [(0s, 600)])
  expect monitor.change_table(each(15s, 10s), 0, slow_relay())
    == [trip("stop", 10s), trip("stop", 10s, table: 1)]
  expect monitor.sample(30s, 0) == []
}

test "a trip that a change causes ties with one that was due, in the order of the tables" {
  var monitor = monitor_after([slow_relay(), relay()], [(0s, 600)])
  expect monitor.change_table(10s, 0, one_step(200, 0s, 60s, "cut"))
    == [trip("cut", 10s), trip("stop", 10s, table: 1)]
  expect monitor.sample(30s, 0) == []
}

test "plans count from a change, as they do from a sample" {
  var monitor = monitor_after([relay()], [(0s, 600)])
  expect monitor.change_table(8s, 0, slow_relay()) == []
  job = job_of([(600, 5s), (90, 12s)])
  expect monitor.wait_needed(job) is none
  expect monitor.trips_if_repeated(job) == [planned_trip(4s, 1, 0, "slow")]
}

// Durations are a few microseconds, so that calls often come at the very instant of a trip.
fn draw_table(edit rng: Rng) -> Table<Text> {
  (permitted, recovers_in) = (rng.below(12) * 1us, (1 + rng.below(12)) * 1us)
  one_step(1 + rng.below(2), permitted, recovers_in, "outcome {rng.below(100)}")
}

test "repeats among any samples and changes alter no trip" {
  var rng = random.new(u64(each(0..3000)))
  var plain = Monitor.new(List.filled_by(3, _ => draw_table(edit rng)))
  var now = 0s, level: Int = rng.below(3)
  _ = plain.sample(now, level)
  var repeated = copy plain

  for _ in 0..8 {
    var trips = List<Trip<Text>>()
    for _ in 0..rng.below(3) {
      now += rng.below(3) * 1us
      trips.append(repeated.sample(now, level))
    }

    now += rng.below(3) * 1us
    expected = if rng.below(2) == 0 {
      level = rng.below(3)
      trips.append(repeated.sample(now, level))
      plain.sample(now, level)
    } else {
      (table, replacement) = (rng.below(3), draw_table(edit rng))
      trips.append(repeated.change_table(now, table, replacement))
      plain.change_table(now, table, replacement)
    }

    expect trips.sorted_by(found => (found.at, found.table)) == expected
    for table in 0..3 { expect repeated.trip_time(table) == plain.trip_time(table) }
  }
}
