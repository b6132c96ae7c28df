import system { FakeLog, FakeStdout }

test "the race loses money and the lock doesn't, and the standby agrees with both" {
  var stdout = FakeStdout.new()
  code = with Console = edit stdout, Log = FakeLog.new() { main() }
  printed = stdout.out.utf8_lossy()
  expect code == 0 and printed.count("the standby agrees") == 2
  expect printed.contains("is 1250 of 5000") and printed.contains("is 5000 of 5000")
}

test "a standby that joins late takes over, and no payment is lost" {
  var stdout = FakeStdout.new()
  code = with Console = edit stdout, Log = FakeLog.new() { main() }
  printed = stdout.out.utf8_lossy()
  expect code == 0 and printed.contains("at round 300") and printed.contains("follows 600 rounds")
  expect printed.contains("its digest matches") and printed.contains("takes over: halted")
  expect printed.contains("is 5110 of 5110")
}
