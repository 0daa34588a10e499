import system { FakeLog, FakeStdout }

test "the late event moves a subscriber into January's cohort" {
  var stdout = FakeStdout.new()
  _ = with Console = edit stdout, Log = FakeLog.new() { main() }
  printed = stdout.out.utf8_lossy()
  expect printed.lines().filter(line => line.starts_with("2026-01") and line.has('%')) == [
    "2026-01     3  100.0%   66.7%   66.7%  *33.3%",
    "2026-01     4  100.0%  50.0%   75.0%  *50.0%",
  ]
}
