import system { FakeLog, FakeStdout }

test "the demo shows every sample, the one that clipped, and a refusal" {
  var stdout = FakeStdout.new()
  code = with Console = edit stdout, Log = FakeLog.new() { main() }
  expect code == 0

  lines = stdout.out.utf8_lossy().lines().map(line => line.words().list().join(" "))
  expect lines.any(line => line.starts_with("fan current 10000 0 "))
  expect lines.any(line => line.starts_with("door light 70 1 "))

  // The thermocouple has 500 uV of hum, and its worst error is a small part of that.
  results =
    lines.last_where(line => line.starts_with("thermocouple 100 0 ")) else panic("it's shown")
  expect results.cut_last(' ').1?.to_int() is some(error_uv) and error_uv < 50
  expect lines.any(line => line.contains("no time to settle channel 4"))
}
