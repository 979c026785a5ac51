// A caller's own mistakes panic, so that they can't pass for an answer.
import overload { Monitor, conflicts }
import sim
import tasks { StopReport }
import ./helpers { table_of }

test "a negative margin panics, even with no layers to compare" {
  sim.allow_panics(1)
  layers = List.filled(each(0, 1, 2), table_of([(1, 5s)]))
  margin = each(-1us, -1h)
  expect tasks.isolated(() => conflicts(layers, 0s)) succeeds
  expect tasks.isolated(() => conflicts(layers, margin)) fails StopReport { reason: :panic, .. }
}

type Method = used | has_tripped | trip_time | rearm | change_table

fn call(method: Method, position: Size) {
  var monitor = Monitor.new([table_of([(1, 5s)])])
  match method {
    :used => _ = monitor.used(position)
    :has_tripped => _ = monitor.has_tripped(position)
    :trip_time => _ = monitor.trip_time(position)
    :rearm => monitor.rearm(position)
    :change_table => _ = monitor.change_table(0s, position, table_of([(1, 9s)]))
  }
}

test "a position past the last table panics" {
  sim.allow_panics(1)
  method = each(Method.all)
  expect tasks.isolated(() => call(method, 0)) succeeds
  expect tasks.isolated(() => call(method, 1)) fails StopReport { reason: :panic, .. }
}
