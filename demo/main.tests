import system { FakeLog, FakeStdout }

test "the demo shows an event that fits, and one that loses groups" {
  var stdout = FakeStdout.new()
  code = with Console = edit stdout, Log = FakeLog.new() { main() }
  printed = stdout.out.utf8_lossy()
  expect code == 0
  expect printed.contains("Lost: 0 groups") and printed.contains("Lost: 2 groups")
  expect printed.count("0 wrong") == 2
}
