import system { FakeLog, FakeStdout }

test "a program can make every public call" {
  var stdout = FakeStdout.new()
  code = with Console = edit stdout, Log = FakeLog.new() { main() }
  expect code == 0
  expect stdout.out.utf8_lossy().lines() == [
    "tag 1 of 8 is in_flight",
    "block 2 waits for tag 1",
    "begun: true, drained: true",
    "go-ahead from 2 to 100",
    "tag 2 goes to 100",
    "begun: true, drained: true",
    "go-ahead from 2 to 101",
    "save due: true",
    "block 7 is at 100",
    "block 101 is retired",
    "2 spares are free",
  ]
}
