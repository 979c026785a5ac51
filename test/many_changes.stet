// Swaps two tables two million times under one overload. No error may build up, and the exact sums
// mustn't grow, or the later changes would be slow.
import overload { Monitor, Recovery, Step, Table, Trip }

const changes = 2_000_000

fn rated(permitted: Duration, outcome: Str) -> Table<Text> {
  Table.new([Step { level: 200, permitted }], Recovery { percent: 100, per: 1m }, outcome)
}

fn main() -> u8 {
  // A millisecond under each uses a millionth of the tolerance between them.
  tables = [rated(1500s, "day"), rated(3000s, "night")]
  var monitor = Monitor.new([tables[0]]), trips = List<Trip<Text>>()

  started = Clock.monotonic()
  for done in 0..=changes {
    trips.append(monitor.sample(done * 1ms, 600))
    trips.append(monitor.change_table(done * 1ms, 0, tables[done % 2]))
  }

  took = Clock.monotonic() - started
  Console.print("{trips}, in {took}")
  is_right = trips == [Trip<Text> { at: changes * 1ms, table: 0, outcome: "night" }]
  if is_right and took < 20s { 0 } else { 1 }
}
