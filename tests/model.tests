// Compares the package with a plain model that's written from the spec. The model takes time one
// microsecond at a time, and counts tolerance in parts that all of its durations divide.
import overload { Monitor, Recovery, Sample, StillOverloaded, Table, Trip, conflicts, replay }
import ./helpers { table_of }

const whole = 6000

type Level = Int where 0 <= it <= 4
type Micros = Int where 0 <= it <= 6
type Percent = Int where 0 <= it <= 120
type Period = Int where 1 <= it <= 6

data DrawnTable {
  lowest: (Level, Micros),
  more: List<(Level, Micros)>,
  percent: Percent,
  per: Period,
}

// Pairs the rising levels with the falling durations, so that every drawn table is valid.
fn DrawnTable.rows(self) -> List<(Int, Int)> {
  rows = [@lowest] + @more
  levels = Set.of(rows.map(row => Int(row.0))).keys().sorted()
  durations = rows.first_items(levels.size).map(row => Int(row.1)).sorted().reversed()
  List.filled_by(levels.size, i => (levels[i], durations[i]))
}

fn DrawnTable.build(self, outcome: Str = "stop") -> Table<Text> {
  rows = @rows().map(((level, micros)) => (level, micros * 1us))
  table_of(rows.reversed(), Recovery { percent: @percent, per: @per * 1us }, outcome)
}

data Model {
  drawn: DrawnTable,
  outcome: Text,
  level: Int = -1,
  used: Int = 0,
  tripped_at: Int? = none,
}

fn Model.permitted(self) -> Int? { @drawn.rows().last_where(row => row.0 <= @level)?.1 }

fn Model.set_level(edit self, now: Int, level: Int) {
  @level = level
  if @permitted() == 0 { @used = whole }
  if @tripped_at is none and @used == whole and @permitted() is not none { @tripped_at = now }
}

// The level and what's used stay as they are, and the new table applies to them from `now` on.
fn Model.change(edit self, now: Int, drawn: DrawnTable, outcome: Str) {
  @drawn = drawn
  @outcome = outcome
  @set_level(now, @level)
}

// Takes the microsecond that ends at `now`.
fn Model.tick(edit self, now: Int) {
  if @permitted() is some(micros) {
    if micros > 0 { @used = min(@used + whole / micros, whole) }
    if @tripped_at is none and @used == whole { @tripped_at = now }
  } else {
    @used = max(@used - whole * @drawn.percent / 100 / @drawn.per, 0)
  }
}

fn Model.trip_time(self, now: Int) -> Duration? {
  var future = self
  for later in 1..=6 { future.tick(now + later) }
  future.tripped_at.map(micros => micros * 1us)
}

const outcomes: List<Text> = ["warn", "shed", "stop"]

fn in_order(times: [(Duration, Size)], models: [Model]) -> List<Trip<Text>> {
  times.sorted().map(((at, table)) => Trip<Text> { at, table, outcome: models[table].outcome })
}

type Position = Int where 0 <= it <= 2

// A change comes after a wait of its own. If no table is drawn for it, it's to one just like the
// one that's there.
data Change { wait: Micros, table: Position, drawn: DrawnTable?, outcome: Position }

// Returns the time of the change.
fn change_both(
  edit monitor: Monitor<Text>,
  edit models: List<Model>,
  start: Int,
  change: Change,
) -> Int {
  now = start + change.wait
  var expected = List<Trip<Text>>()
  for table, edit model in models {
    was_armed = model.tripped_at is none
    for tick in 1..=change.wait { model.tick(start + tick) }

    var outcome = model.outcome
    if table == change.table and change.drawn is some(drawn) {
      if model.tripped_at is none { outcome = outcomes[change.outcome] }
      model.change(now, drawn, outcomes[change.outcome])
    }

    if was_armed and model.tripped_at is some(at) {
      expected.push(Trip { at: at * 1us, table, outcome })
    }
  }

  changed = models[change.table]
  expect monitor.change_table(now * 1us, change.table, changed.drawn.build(changed.outcome))
    == expected.sorted_by(trip => (trip.at, trip.table))
  now
}

fn expect_agreement(monitor: Monitor<Text>, models: [Model], now: Int) {
  var coming = List<(Duration, Size)>()
  for index, model in models {
    expect monitor.used(index) == F64(model.used) / F64(whole)
    expect monitor.has_tripped(index) == (model.tripped_at is not none)
    expect monitor.trip_time(index) == model.trip_time(now)
    if model.tripped_at is none and model.trip_time(now) is some(at) { coming.push((at, index)) }
  }

  expect monitor.next_trip() == in_order(coming, models).first()
}

// A wait and then a sample, after which a table may be rearmed. A table may be changed before the
// wait, and another before the rearm.
type Move = (Change?, Micros, Level, Change?, Position?)

test "a monitor agrees with the model" (tables: [DrawnTable; 3], moves: List<Move>) {
  var monitor = Monitor.new(List.filled_by(3, index => tables[index].build(outcomes[index])))
  var models = List.filled_by(3, index => Model { drawn: tables[index], outcome: outcomes[index] })
  var now = -5

  for (early_change, wait, level, late_change, to_rearm) in moves {
    if early_change is some(change) { now = change_both(edit monitor, edit models, now, change) }
    expect_agreement(monitor, models, now)

    was_armed = models.map(model => model.tripped_at is none)
    for edit model in models {
      for tick in 1..=wait { model.tick(now + tick) }
      model.set_level(now + wait, level)
    }

    now += wait
    var expected = List<(Duration, Size)>()
    for index, model in models {
      if was_armed[index] and model.tripped_at is some(at) { expected.push((at * 1us, index)) }
    }

    expect monitor.sample(now * 1us, level) == in_order(expected, models)

    if late_change is some(change) { now = change_both(edit monitor, edit models, now, change) }
    if to_rearm is some(index) {
      if models[index].used == whole and models[index].permitted() is not none {
        expect monitor.rearm(index) fails refusal and refusal == StillOverloaded { table: index }
      } else {
        monitor.rearm(index)
        models[index].tripped_at = none
      }
    }

    expect_agreement(monitor, models, now)
  }
}

test "the conflicts are the steady levels at which a replay is out of order" (
  tables: [DrawnTable; 3],
  margin: Micros,
) {
  layers = tables.map(drawn => drawn.build())
  found = conflicts(layers, margin * 1us)
  expect found.map(conflict => (conflict.primary, conflict.backup, conflict.lowest)).is_sorted()

  for level in -1..=5 {
    trips = replay(layers, [Sample { at: 0s, level }, Sample { at: 1s, level }])
    times = List.filled_by(3, table => trips.first_where(trip => trip.table == table)?.at)

    var expected = List<(Int, Int, Duration?, Duration)>()
    for (primary, backup) in [(0, 1), (0, 2), (1, 2)] {
      late = times[backup] else continue
      if times[primary] is some(early) and late - early >= margin * 1us { continue }
      expected.push((primary, backup, times[primary], late))
    }

    here = found.filter(conflict => conflict.covers(level))
    expect here.map(c => (Int(c.primary), Int(c.backup), c.primary_after, c.backup_after))
      == expected
  }
}
