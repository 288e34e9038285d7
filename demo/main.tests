import system { FakeLog, FakeStdout }

test "the sleeper loses its request and its large stack, and still gets its message" {
  var stdout = FakeStdout.new()
  code = with Console = edit stdout, Log = FakeLog.new() { main() }
  expect code == 0
  expect stdout.out.utf8_lossy().lines() == [
    "deep:   0 objects freed, and a stack of 4096 words",
    "asleep: 1 object freed, and a stack of 64 words",
    "woken:  42",
  ]
}
