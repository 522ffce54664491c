import system { FakeLog, FakeStdout }

test "one narrowing recovers the forgotten rule" {
  var stdout = FakeStdout.new()
  code = with Console = edit stdout, Log = FakeLog.new() { main() }
  expect code == 0

  printed = stdout.out.utf8_lossy()
  expect printed.count("That's wrong!") == 1
  expect printed.count("Should they still have the same course?") == 2
  expect printed.ends_with("The rules are:\n  room -> building\n  room, slot -> course\n")
}
