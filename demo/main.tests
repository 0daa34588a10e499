import system { FakeLog, FakeStdout }

test "the late event moves a subscriber into January's cohort" {
  var stdout = FakeStdout.new()
  _ = with Console = edit stdout, Log = FakeLog.new() { main() }
  printed = stdout.out.utf8_lossy()
  expect printed.lines().filter(line => line.starts_with("2026-01") and line.has('%')) == [
    "2026-01     3  100.0%   66.7%   66.7%  *33.3%",
    "2026-01     4  100.0%  50.0%   75.0%  *50.0%",
  ]
}

test "a subscriber who upgrades still counts for the plan that they started on" {
  var stdout = FakeStdout.new()
  _ = with Console = edit stdout, Log = FakeLog.new() { main() }
  printed = stdout.out.utf8_lossy()
  expect printed.lines().has("basic       2  100.0%   50.0%  100.0%      -")
  expect printed.trim().lines().last()?.words().list()
    == ["2026-04*", "1", "0", "1", "0", "1", "-1"]
}
