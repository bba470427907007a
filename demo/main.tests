import system { FakeLog, FakeStdout }

test "the game greets, counts, draws, and refuses a corner that's off the screen" {
  var stdout = FakeStdout.new()
  code = with Console = edit stdout, Log = FakeLog.new() { main() }
  expect code == 0
  expect stdout.out.utf8_lossy().lines() == [
    "hello",
    "the integer 1",
    "the float 0.5",
    "the integer 2",
    "the float 1",
    "drew a line: (100, 0) (110, 5)",
    "stopped in clicked: draw refused shape.corners[1].x: no u8 equals 260",
  ]
}
