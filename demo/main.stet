// Protects a motor with a relay, and a breaker behind it. Levels are in percent of rated current.
import overload { Monitor, Recovery, Step, Table, conflicts }

type Action = stop_motor | cut_supply

fn relay() -> Table<Action> {
  steps = [
    Step { level: 110, permitted: 10m },
    Step { level: 150, permitted: 2m },
    Step { level: 600, permitted: 10s },
  ]

  Table.new(steps, Recovery { percent: 5, per: 1m }, Action.stop_motor)
}

fn breaker() -> Table<Action> {
  steps = [
    Step { level: 200, permitted: 5m },
    Step { level: 500, permitted: 30s },
    Step { level: 1200, permitted: 0s },
  ]

  Table.new(steps, Recovery { percent: 100, per: 2m }, Action.cut_supply)
}

fn main() {
  layers = [relay(), breaker()]
  Console.print("Where the breaker would act before the relay:")
  for conflict in conflicts(layers) { Console.print("  {conflict}") }

  Console.print("A hard start, a rest, and then a jam:")
  var monitor = Monitor.new(layers)
  for (at, level) in [(0s, 650), (6s, 90), (246s, 180), (276s, 180), (330s, 0)] {
    for trip in monitor.sample(at, level) { Console.print("  {trip.at}: {trip.outcome}") }

    used = (monitor.used(0) * 100.0).to_fixed(0)
    outlook = if monitor.next_trip() is some(next) {
      ", {next.outcome} due at {next.at}"
    } else {
      ""
    }

    Console.print("  {at}: level {level}, relay {used}% used{outlook}")
  }
}
