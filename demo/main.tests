import system { FakeLog, FakeStdout }

test "the write finishes on block 2, and the queued commands go to its spare" {
  var stdout = FakeStdout.new()
  code = with Console = edit stdout, Log = FakeLog.new() { main() }
  expect code == 0
  expect stdout.out.utf8_lossy().lines() == [
    "tag 0: write on physical block 2",
    "block 2 has failed, and its remap waits for tag 0",
    "tag 2: read on physical block 7",
    "tag 0 is done",
    "copying block 2 to spare 100",
    "redirected tags [1, 3]",
    "tag 1: read on physical block 100",
    "tag 3: write on physical block 100",
  ]
}
