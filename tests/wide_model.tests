// Compares the package with a second model, for durations of every size from a microsecond to
// 36,000 years. It counts tolerance in parts that all of its durations divide, however many that
// takes, and finds a trip by searching for the first microsecond with none left.
import big { Integer }
import overload { Monitor, Recovery, StillOverloaded, Table }
import ./helpers { table_of }

const last_micro = 1 << 60

type Bits = Int where 0 <= it <= 60

// A number from 0 to 2^60 that's as likely to be of one length as of another.
data Amount { bits: Bits, seed: u64 }

fn Amount.value(self) -> Int {
  scattered = Int((@seed *% 0x9e37_79b9_7f4a_7c15) >> 4)
  (last_micro - scattered) >> (60 - @bits)
}

type Level = Int where 0 <= it <= 3

// Level 0 is safe, and level n is permitted for `durations[n - 1]` microseconds.
type Model {
  durations: List<Int>,
  whole: Integer,
  regained_per_micro: Integer,
  now: Int,
  level: Level = 0,
  used: Integer = Integer.from_int(0),
  tripped_at: Int? = none,
}

fn divided(parts: Integer, by: Int) -> Integer {
  parts.div_rem_floor(Integer.from_int(by))?.quotient else panic("divided by 0")
}

fn Model.new(durations: [Int], recovery: Recovery, now: Int) -> Model {
  var product = Integer.from_int(1)
  for micros in durations { product = product.mul_int(max(micros, 1)) }
  Model {
    durations: copy durations,
    whole: product.mul_int(100).mul_int(recovery.per.micros()),
    regained_per_micro: product.mul_int(recovery.percent),
    now,
  }
}

fn Model.used_at(self, time: Int) -> Integer {
  if @level == 0 {
    left = @used.sub(@regained_per_micro.mul_int(time - @now))
    return if left.sign() < 0 { Integer.from_int(0) } else { left }
  }

  micros = @durations[@level - 1]
  if micros == 0 { return @whole }
  total = @used.add(divided(@whole, micros).mul_int(time - @now))
  if total.compare(@whole) > 0 { @whole } else { total }
}

fn Model.is_exhausted_at(self, time: Int) -> Bool { @level > 0 and @used_at(time) == @whole }

fn Model.trip_time(self) -> Int? {
  if @tripped_at is not none { return @tripped_at }
  if not @is_exhausted_at(last_micro) { return none }

  var low = @now, high = last_micro
  while low < high {
    middle = low + (high - low) / 2
    if @is_exhausted_at(middle) { high = middle } else { low = middle + 1 }
  }

  low
}

fn Model.wait_until(edit self, time: Int) {
  if @is_exhausted_at(time) { @tripped_at = @trip_time() }
  @used = @used_at(time)
  @now = time
}

// Cuts the tolerance into parts that suit both tables, so that what's used carries over exactly.
fn Model.change(edit self, durations: [Int], recovery: Recovery) {
  next = Model.new(durations, recovery, @now)
  @durations = next.durations
  @regained_per_micro = next.regained_per_micro.mul(@whole)
  @used = @used.mul(next.whole)
  @whole = @whole.mul(next.whole)
  @wait_until(@now)
}

type Nudge = Int where -1 <= it <= 1

// A wait of any size seldom ends partway to a trip, so the other kinds are measured by the table.
type Wait = at_once | any_size(Amount) | toward_trip(u8) | around_trip(Nudge) | toward_fresh(u8)

fn Model.end_of(self, wait: Wait) -> Int {
  to_trip = (@trip_time() else @now) - @now
  to_fresh = @used.div_rem_floor(@regained_per_micro)?.quotient.to_int() else 0
  micros = match wait {
    :at_once => 0
    :any_size(amount) => amount.value()
    :toward_trip(part) => to_trip / (Int(part) % 7 + 2)
    :around_trip(nudge) => to_trip + nudge
    :toward_fresh(part) => to_fresh / (Int(part) % 7 + 1)
  }

  @now + micros.clamp(0, last_micro - @now)
}

data Move { wait: Wait, level: Level, change: (Wait, DrawnTable)?, rearms: Bool }
data DrawnTable { durations: [Amount; 3], has_instant_step: Bool, percent: Amount?, per: Amount }

fn DrawnTable.micros(self) -> List<Int> {
  var micros = @durations.map(amount => amount.value()).sorted().reversed()
  if @has_instant_step { micros[2] = 0 }
  micros
}

fn DrawnTable.recovery(self) -> Recovery {
  Recovery { percent: @percent?.value() else 0, per: max(@per.value(), 1) * 1us }
}

fn DrawnTable.build(self) -> Table<Text> {
  table_of(List.filled_by(3, index => (index + 1, @micros()[index] * 1us)), @recovery())
}

test "a monitor agrees with the model at every scale" (
  drawn: DrawnTable,
  start: Duration,
  moves: List<Move>,
) {
  var monitor = Monitor.new([drawn.build()])
  var model = Model.new(drawn.micros(), drawn.recovery(), start.micros())

  for move in moves {
    was_armed = model.tripped_at is none
    var now = model.end_of(move.wait)
    model.wait_until(now)
    model.level = move.level
    model.wait_until(now)

    trips = monitor.sample(now * 1us, move.level)
    expect trips.first()?.at.micros() == if was_armed { model.tripped_at } else { none }

    if move.change is some((wait, next)) {
      is_armed = model.tripped_at is none
      now = model.end_of(wait)
      model.wait_until(now)
      model.change(next.micros(), next.recovery())
      shown = monitor.change_table(now * 1us, 0, next.build())
      expect shown.first()?.at.micros() == if is_armed { model.tripped_at } else { none }
    }

    if move.rearms and model.is_exhausted_at(now) {
      expect monitor.rearm(0) fails StillOverloaded { table: 0 }
    } else if move.rearms {
      monitor.rearm(0)
      model.tripped_at = none
    }

    expect monitor.used(0) == model.used.divide_to_float(model.whole)
    expect monitor.has_tripped(0) == (model.tripped_at is not none)
    expect monitor.trip_time(0)?.micros() == model.trip_time()
  }
}
