// Makes every call of the package, with several types of outcome. test/release.sh releases this as
// a separate program, so a call that's added to the package belongs here too.
import overload {
  Job, Monitor, Recovery, Sample, Stage, Step, Table, conflicts, replay, rest_needed,
}

type Action = warn | shed(Int)
data Alarm { name: Text, contacts: List<Text> }

fn rated<Outcome: Owned + Copy>(permitted: Duration, take outcome: Outcome) -> Table<Outcome> {
  Table.new([Step { level: 200, permitted }], Recovery { percent: 100, per: 1m }, outcome)
}

fn all_calls_work<Outcome: Owned + Copy + Equal>(first: Outcome, second: Outcome) -> Bool {
  (quick, slow) = (rated(10s, first), rated(20s, second))
  job = Job.new([Stage { level: 600, length: 5s }, Stage { level: 90, length: 12s }])
  recording = [Sample { at: 0s, level: 600 }, Sample { at: 1m, level: 0 }]

  var monitor = Monitor.new([quick])
  _ = monitor.sample(0s, 600)
  forecast = monitor.next_trip()
  trips = monitor.sample(10s, 0)
  had_tripped = monitor.has_tripped(0) and monitor.trip_time(0) == 10s
  monitor.rearm(0)
  _ = monitor.change_table(10s, 0, slow)

  had_tripped
    and forecast?.at == 10s
    and trips.map(trip => trip.outcome) == [first]
    and monitor.used(0) == 1.0
    and monitor.wait_needed(job) == 15.000001s
    and monitor.trips_if_repeated(job).map(trip => trip.outcome) == [second]
    and rest_needed([quick], job, level: 0) == 18s
    and quick.permitted(600) == 10s
    and replay([slow, quick], recording).map(trip => trip.outcome) == [first, second]
    and conflicts([slow, quick]).any(conflict => conflict.covers(600) and "{conflict}" != "")
}

fn main() -> u8 {
  works = all_calls_work<Text>("stop", "slow")
    and all_calls_work<Int>(1, 2)
    and all_calls_work<u8>(1, 2)
    and all_calls_work<Action>(:warn, :shed(5))
    and all_calls_work(Alarm { name: "hot", contacts: [] }, Alarm { name: "warm", contacts: [] })
  if works { 0 } else { 1 }
}
