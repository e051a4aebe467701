import system { FakeLog, FakeStdout }

test "the demo leaves the grinder to another tender" {
  var stdout = FakeStdout.new()
  code = with Console = edit stdout, Log = FakeLog.new() { main() }
  expect code == 0
  expect stdout.out.utf8_lossy().lines() == [
    "One tender can serve 3 of 4 machines.",
    "The cycle takes 60.0 s, with 12.5 s idle.",
    "The lathe waits 0.0 s.",
    "The mill waits 3.5 s.",
    "The drill waits 19.5 s.",
  ]
}
