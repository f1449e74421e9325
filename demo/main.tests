import system { FakeLog, FakeStdout }

test "the demo finds the valve and the misread tape" {
  var stdout = FakeStdout.new()
  code = with Console = edit stdout, Log = FakeLog.new() { main() }
  printed = stdout.out.utf8_lossy()
  expect code == 0
  expect printed.contains("(12.02, 16.01) ± 0.08 by 0.06 m along 0°, without tape to shed")
  expect printed.contains("tape to shed      2.727 m  rejected") and printed.count("rejected") == 1
}
