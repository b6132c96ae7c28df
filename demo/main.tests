import system { FakeLog, FakeStdout }

test "the race loses money and the lock doesn't, and the standby agrees with both" {
  var stdout = FakeStdout.new()
  code = with Console = edit stdout, Log = FakeLog.new() { main() }
  printed = stdout.out.utf8_lossy()
  expect code == 0 and printed.count("the standby agrees") == 2
  expect printed.contains("is 1250 of 5000") and printed.contains("is 5000 of 5000")
}
