import overload { Monitor, OutOfOrder, Recovery, Sample, StillOverloaded, Table, Trip, replay }
import ./helpers { job_of, longest, monitor_after, one_step, relay, table_of, trip }

fn fresh_monitor() -> Monitor<Text> { Monitor.new([table_of([(110, 9m), (150, 3m), (600, 0s)])]) }

fn stop_at(at: Duration) -> List<Trip<Text>> { [trip("stop", at)] }

test "a steady level trips after exactly its listed duration, and is reported once" {
  var monitor = fresh_monitor()
  start = each(-1h, 0s, 7us)
  expect monitor.sample(start, 150) == [] and monitor.trip_time(0) == start + 3m
  expect monitor.sample(start + 3m - 1us, 150) == []
  expect monitor.sample(start + 3m, each(0, 150, 600)) == stop_at(start + 3m)
  expect monitor.sample(start + 1h, 600) == [] and monitor.trip_time(0) == start + 3m
}

test "a trip between samples has its own time" {
  var monitor = fresh_monitor()
  _ = monitor.sample(0s, 110)
  expect monitor.sample(1h, 0) == stop_at(9m) and monitor.used(0) == 1.0
}

test "a step of 0s trips in the sample that reaches it" {
  var monitor = fresh_monitor()
  expect monitor.sample(5s, 600) == stop_at(5s) and monitor.used(0) == 1.0
}

test "tolerance used at one level carries over to the next" {
  var monitor = fresh_monitor()
  _ = monitor.sample(0s, 110)
  _ = monitor.sample(3m, 150)
  expect monitor.used(0) == 1.0 / 3.0 and monitor.trip_time(0) == 5m
}

test "a level that falls just in time doesn't trip" {
  var monitor = fresh_monitor()
  _ = monitor.sample(0s, 150)
  expect monitor.sample(3m - 1us, 109) == [] and monitor.trip_time(0) is none
}

test "tolerance comes back at the recovery rate, and a long rest earns no extra time" {
  var monitor = fresh_monitor()
  _ = monitor.sample(0s, 150)
  _ = monitor.sample(90s, 100)
  _ = monitor.sample(210s, 100)
  expect monitor.used(0) == 0.3
  _ = monitor.sample(24h, 150)
  expect monitor.used(0) == 0.0 and monitor.trip_time(0) == 24h + 3m
}

test "with a recovery of 0 percent, nothing comes back" {
  var quota = Monitor.new([table_of([(1, 10s)], Recovery { percent: 0, per: 1s })])
  _ = quota.sample(0s, 1)
  _ = quota.sample(4s, 0)
  _ = quota.sample(24h, 1)
  expect quota.trip_time(0) == 24h + 6s
}

test "trips come in order of time, and ties in the order of the tables" {
  var monitor = Monitor.new([3s, 1s, 3s, 2s].map(permitted => table_of([(1, permitted)])))
  _ = monitor.sample(0s, 1)
  expect monitor.sample(9s, 1).map(found => found.table) == [1, 3, 0, 2]
}

test "a sample that goes back in time changes nothing" {
  var monitor = fresh_monitor()
  _ = monitor.sample(10s, 150)
  expect monitor.sample(9s, 600) fails OutOfOrder { at: 9s, previous: 10s }
  expect monitor.sample(1h, 150) == stop_at(190s)
}

test "times at the ends of a Duration's range are exact" {
  var monitor = Monitor.new([table_of([(1, longest), (2, 0s)]), table_of([(2, 1us)])])
  _ = monitor.sample(-longest, 1)
  expect monitor.sample(longest, 2) == stop_at(0s) and monitor.trip_time(1) is none

  var instant = fresh_monitor()
  expect instant.sample(-longest, 600) == stop_at(-longest)
}

// The model's fractions all fit in an Int, and these need about 700 bits.
test "usage stays exact across many unrelated durations" {
  shares = List.filled_by(20, i => 1_000_000_000_039 - 2 * i)
  rows = List.filled_by(20, i => (i + 1, (20 * shares[i] + 1) * 1us))
  var monitor = Monitor.new([table_of(rows)]), now = 0s

  // Each stay falls just short of a twentieth, and together they're short by just over 1us.
  for i, share in shares {
    expect monitor.sample(now, i + 1) == []
    now += share * 1us
  }

  _ = monitor.sample(now, 1)
  expect monitor.trip_time(0) == now + 2us
}

test "the next trip is the earliest that's still to come" {
  rows = [(3s, "shed"), (1s, "warn"), (3s, "stop")]
  var monitor = Monitor.new(rows.map(((time, outcome)) => table_of([(1, time)], outcome: outcome)))
  expect monitor.next_trip() is none
  _ = monitor.sample(0s, 1)
  expect monitor.next_trip() == trip("warn", 1s, table: 1)
  _ = monitor.sample(1s, 1)
  expect monitor.next_trip() == trip("shed", 3s)
  _ = monitor.sample(2s, 0)
  expect monitor.next_trip() is none
}

test "a replay ends at its last sample" {
  tables = fresh_monitor().tables
  start = Sample { at: 0s, level: 150 }
  expect replay(tables, []) == [] and replay(tables, [start]) == []
  expect replay(tables, [start, Sample { at: 1h, level: 0 }]) == stop_at(3m)
  expect replay(tables, [start, Sample { at: -1s, level: 0 }]) fails OutOfOrder { .. }
}

test "a replay lists each table's trip once, and a tie by table even if a sample is repeated" {
  tables = [table_of([(2, 0s)], outcome: "cut"), table_of([(1, 5s)], outcome: "warn")]
  cut = trip("cut", 5s)
  warn = trip("warn", 5s, table: 1)
  (start, surge) = (Sample { at: 0s, level: 1 }, Sample { at: 5s, level: 2 })
  expect replay(tables, [start, surge, Sample { at: 1h, level: 2 }]) == [cut, warn]
  expect replay(tables, [start, Sample { at: 5s, level: 1 }, surge]) == [cut, warn]
}

test "a rearmed table keeps what it has used, and can trip again" {
  var monitor = fresh_monitor()
  _ = monitor.sample(0s, 150)
  _ = monitor.sample(3m, 150)
  expect monitor.rearm(0) fails StillOverloaded { table: 0 }
  _ = monitor.sample(4m, 0)
  _ = monitor.sample(9m, 0)
  expect monitor.has_tripped(0)

  monitor.rearm(0)
  expect not monitor.has_tripped(0) and monitor.used(0) == 0.5
  _ = monitor.sample(9m, 150)
  expect monitor.sample(1h, 0) == stop_at(630s)
}

test "rearming one table leaves the others as they were" {
  var monitor = Monitor.new([1m, 2m, 4m].map(permitted => table_of([(1, permitted)])))
  _ = monitor.sample(0s, 1)
  _ = monitor.sample(2m, 0)
  _ = monitor.sample(7m, 1)
  monitor.rearm(1)
  expect [0, 1, 2].map(table => monitor.used(table)) == [0.5, 0.5, 0.0]
  expect [0, 1, 2].map(table => monitor.trip_time(table)) == [some(1m), some(8m), some(11m)]
}

test "a table that's rearmed with nothing left trips as soon as it's overloaded again" {
  var quota = Monitor.new([table_of([(1, 10s)], Recovery { percent: 0, per: 1s })])
  _ = quota.sample(0s, 1)
  _ = quota.sample(10s, 0)
  quota.rearm(0)
  expect quota.sample(1h, 0) == [] and quota.used(0) == 1.0
  expect quota.sample(2h, 1) == stop_at(2h)
}

type Level = Int where 0 <= it <= 3
data Stay { level: Level, length: u16, repeats: List<u16> }

test "repeated samples don't alter a replay" (stays: List<Stay>) {
  tables = [
    table_of([(1, 70_001us), (2, 997us), (3, 13us)], Recovery { percent: 7, per: 101us }),
    table_of([(2, 3001us), (3, 0s)]),
  ]

  var plain = List<Sample>(), repeated = List<Sample>(), now = 0s
  for stay in stays {
    plain.push(Sample { at: now, level: stay.level })
    repeated.push(Sample { at: now, level: stay.level })
    for offset in stay.repeats.filter(offset => offset <= stay.length).sorted() {
      repeated.push(Sample { at: now + Int(offset) * 1us, level: stay.level })
    }

    now += Int(stay.length) * 1us
  }

  end = Sample { at: now, level: 0 }
  expect replay(tables, repeated + [end]) == replay(tables, plain + [end])
}

test "a refused call says why" {
  var monitor = fresh_monitor()
  _ = monitor.sample(10s, 600)
  too_early = "{monitor.sample(9s, 0).size}" catch e { "{e}" }
  expect too_early == "a sample at 9s came after one at 10s"
  expect monitor.rearm(0) fails refusal
    and "{refusal}" == "table 0 is still overloaded, and would trip again at once"
}

test "a rearm takes effect at the latest sample, so one after a late repeat is refused" {
  samples = [(0s, 600), (10s, 0), (40s, 600)]
  var monitor = monitor_after([relay()], samples)
  var late = copy monitor
  if each(false, true) { expect monitor.sample(44s, 600) == [] }
  expect monitor.rearm(0) succeeds
  expect monitor.sample(46s, 600) == stop_at(45s)

  expect late.sample(45s, 600) == []
  expect late.rearm(0) fails StillOverloaded { table: 0 }
  expect late.trip_time(0) == 10s
}

test "two samples at one time may each return part of a tie" {
  tables = [one_step(700, 0s, 60s, "cut"), relay()]
  cut = trip("cut", 10s)
  stop = trip("stop", 10s, table: 1)
  var together = monitor_after(tables, [(0s, 600)])
  var apart = copy together
  expect together.sample(10s, 700) == [cut, stop]
  expect apart.sample(10s, 600) == [stop]
  expect apart.sample(10s, 700) == [cut]
}

test "a copy from before a time far in the future still takes the true ones" {
  var monitor = monitor_after([relay()], [(0s, 0)])
  var saved = copy monitor
  expect monitor.sample(1000h, 0) == []
  expect monitor.sample(1s, 600) fails OutOfOrder { at: 1s, previous: 1000h }
  expect saved.sample(1s, 600) == [] and saved.next_trip()?.at == 11s
}

test "a monitor with no tables never trips, but still keeps the time" {
  var monitor = Monitor.new(List<Table<Text>>())
  expect monitor.sample(5s, 600) == [] and monitor.next_trip() is none
  expect monitor.sample(4s, 600) fails OutOfOrder { at: 4s, previous: 5s }
  expect monitor.trips_if_repeated(job_of([(600, 5s), (90, 12s)])) == []
}
