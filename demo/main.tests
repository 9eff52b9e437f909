import system { FakeLog, FakeStdout }

test "the demo sorts its messages, and then reports the damaged one" {
  var stdout = FakeStdout.new()
  code = with Console = edit stdout, Log = FakeLog.new() { main() }
  expect code == 0
  expect stdout.out.utf8_lossy().lines() == [
    "1 water in the bilge",
    "1 pump started",
    "2 battery low",
    "3 wind 12 knots",
    "3 wind 15 knots",
    "sorted 82 bytes by moving 164",
    "without its last byte, the record at byte 66 runs past the end of the buffer",
  ]
}
