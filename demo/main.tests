import system { FakeLog, FakeStdout }

test "steps die with their frames, and positions learn to start in the heap" {
  var stdout = FakeStdout.new()
  code = with Console = edit stdout, Log = FakeLog.new() { main() }
  expect code == 0
  expect stdout.out.utf8_lossy().lines() == [
    "x = 10000",
    "y = 20000",
    "player: 1 in frames, 0 evicted, 0 in the heap",
    "step: 10000 in frames, 0 evicted, 0 in the heap",
    "position: 322 in frames, 321 evicted, 9679 in the heap",
  ]
}
