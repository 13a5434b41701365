import system { FakeLog, FakeStdout }

test "the demo runs both markets" {
  var stdout = FakeStdout.new()
  code = with Console = edit stdout, Log = FakeLog.new() { main() }
  printed = stdout.out.utf8_lossy()
  expect code == 0 and printed.count("accepted, for a total of") == 2
}
