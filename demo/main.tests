import system { FakeLog, FakeStdout }

test "the demo finds two conflicts, and the relay stops the jammed motor" {
  var stdout = FakeStdout.new()
  code = with Console = edit stdout, Log = FakeLog.new() { main() }
  expect code == 0
  expect stdout.out.utf8_lossy().lines() == [
    "Where the breaker would act before the relay:",
    "  at 500 to 599, backup 1 acts after 30s and primary 0 acts after 120s",
    "  at 1200 and above, backup 1 acts after 0s and primary 0 acts after 10s",
    "A hard start, a rest, and then a jam:",
    "  0s: level 650, relay 0% used, stop_motor due at 10s",
    "  6s: level 90, relay 60% used",
    "  246s: level 180, relay 40% used, stop_motor due at 318s",
    "  276s: level 180, relay 65% used, stop_motor due at 318s",
    "  318s: stop_motor",
    "  330s: level 0, relay 100% used",
  ]
}
