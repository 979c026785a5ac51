// Times the three questions for a job of 100 stages and ten tables. Each stage has its own step,
// and no two durations are related, so that the exact sums are as long as they can be.
import overload { Job, Monitor, Recovery, Stage, Step, Table, rest_needed }

const year = 365 * 24h

fn table_at(position: Int) -> Table<Int> {
  steps = List.filled_by(100, level => {
    Step { level: level + 1, permitted: 30_000 * year - (1000 * position + level) * 1us }
  })

  Table.new(steps, Recovery { percent: 1, per: 300 * year + position * 1us }, position)
}

fn main() -> u8 {
  tables = List.filled_by(10, position => table_at(position))
  brief = Job.new(List.filled_by(100, index => Stage { level: index + 1, length: 1us }))
  long = Job.new(List.filled_by(100, index => Stage { level: index + 1, length: 100 * year }))

  // This leaves about a tenth of each table's tolerance.
  var monitor = Monitor.new(tables)
  for index in 0..100 { _ = monitor.sample(index * 270 * year, index + 1) }
  _ = monitor.sample(27_000 * year, 0)

  started = Clock.monotonic()
  wait = monitor.wait_needed(long) else 0s
  trips = monitor.trips_if_repeated(brief)
  rest = rest_needed(tables, long, level: 0) else 0s
  took = Clock.monotonic() - started

  Console.print("wait {wait / year} years, rest {rest / year} years, {trips.size} trips, in {took}")
  is_right = wait / year == 7000
    and rest / year == 10_000
    and trips.size == 10
    and trips.all(trip => trip.after / year == 2999 and trip.run > 1_000_000_000)
  if is_right and took < 1s { 0 } else { 1 }
}
