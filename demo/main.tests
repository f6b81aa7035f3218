import system { FakeLog, FakeStdout }

test "the demo shows a wrong nearest color, and the square root that mends it" {
  var stdout = FakeStdout.new()
  code = with Console = edit stdout, Log = FakeLog.new() { main() }
  printed = stdout.out.utf8_lossy()
  expect code == 0
  expect printed.contains("A search for the nearest item to gray can return navy, at 32768")
  expect printed.contains("Recommended: sqrt(d)\n")
}
