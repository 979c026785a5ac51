import system { FakeLog, FakeStdout }

test "the demo restarts a motor with no trip, and finds the rest that a cycle needs" {
  var stdout = FakeStdout.new()
  code = with Console = edit stdout, Log = FakeLog.new() { main() }
  expect code == 0
  expect stdout.out.utf8_lossy().lines() == [
    "A motor jams, and has to be restarted:",
    "  stop the motor at 10s",
    "  a start of 8s has to wait 960.000001s",
    "  started at 970.000001s, with 0 trips",
    "A motor starts every 120s, under layers with 0 conflicts:",
    "  cut the supply after 485.466667s, in run 5",
    "  with a rest of 368s after each run, nothing ever trips",
  ]
}
