import system { FakeLog, FakeStdout }

test "it prints what README.md says" {
  var stdout = FakeStdout.new()
  code = with Console = edit stdout, Log = FakeLog.new() { main() }
  expect code == 0
  expect stdout.out.utf8_lossy().lines() == [
    "radius 2.00, [left, right, outside]",
    "radius 26.00, [left, right, outside]",
    "plank 7.55",
    "the belt lies flat",
    "belt 345.44, wraps [207, 23, 176]",
  ]
}
