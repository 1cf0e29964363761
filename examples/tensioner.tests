import system { FakeLog, FakeStdout }

test "it prints what README.md says" {
  var stdout = FakeStdout.new()
  code = with Console = edit stdout, Log = FakeLog.new() { main() }
  expect code == 0
  expect stdout.out.utf8_lossy().lines() == [
    "it takes 262.83 to 264.85",
    "264 fits at (59.77, 7.55), after 41.62",
    "264 fits at (40.23, 7.55), after 21.21",
  ]
}
