// Asks about two jobs before they run: a restart after a trip, and a cycle that repeats. Levels are
// in percent of rated current.
import overload { Job, Monitor, Recovery, Stage, Step, Table, conflicts, rest_needed }

fn restart() {
  steps = [Step { level: 110, permitted: 10m }, Step { level: 600, permitted: 10s }]
  relay = Table<Text>.new(steps, Recovery { percent: 5, per: 1m }, "stop the motor")
  start = Job.new([Stage { level: 600, length: 8s }])

  Console.print("A motor jams, and has to be restarted:")
  var monitor = Monitor.new([relay])
  for (at, level) in [(0s, 600), (10s, 0)] {
    for trip in monitor.sample(at, level) { Console.print("  {trip.outcome} at {trip.at}") }
  }

  // None means that no wait will do, so never treat it as 0s.
  wait = monitor.wait_needed(start) else {
    Console.print("  it can't be restarted")
    return
  }

  Console.print("  a start of {start.length} has to wait {wait}")

  // The wait counts from the latest sample. Asking didn't rearm the relay, so that's done here.
  monitor.rearm(0)
  begins = 10s + wait
  trips = monitor.sample(begins, 600) + monitor.sample(begins + start.length, 90)
  Console.print("  started at {begins}, with {trips.size} trips")
}

fn cycle() {
  quickly = Recovery { percent: 100, per: 1m }
  slowly = Recovery { percent: 100, per: 30m }
  layers = [
    Table<Text>.new([Step { level: 200, permitted: 10s }], quickly, "stop the motor"),
    Table<Text>.new([Step { level: 200, permitted: 30s }], slowly, "cut the supply"),
  ]

  job = Job.new([Stage { level: 600, length: 8s }, Stage { level: 90, length: 112s }])
  Console.print(
    "A motor starts every {job.length}, under layers with {conflicts(layers).size} conflicts:"
  )
  for trip in Monitor.new(layers).trips_if_repeated(job) {
    Console.print("  {trip.outcome} after {trip.after}, in run {trip.run}")
  }

  match rest_needed(layers, job, level: 0) {
    some(rest) => Console.print("  with a rest of {rest} after each run, nothing ever trips")
    none => Console.print("  no rest is long enough")
  }
}

fn main() {
  restart()
  cycle()
}
