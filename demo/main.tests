import system { FakeLog, FakeStdout }

test "the demo shows every sample, the one that clipped, and a refusal" {
  var stdout = FakeStdout.new()
  code = with Console = edit stdout, Log = FakeLog.new() { main() }
  expect code == 0

  lines = stdout.out.utf8_lossy().lines().map(line => line.words().list().join(" "))
  expect lines.any(line => line.starts_with("fan current 10000 0 "))
  expect lines.any(line => line.starts_with("door light 70 1 "))
  expect lines.any(line => line.contains("no time to settle channel 4"))
}
