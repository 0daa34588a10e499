import ./tests/helpers { customers }

fn week(period: Period) -> Text { "W{period}" }

fn fleet() -> Table<Int> {
  var activity = Table<Int>.new()
  for (device, period) in [(1, 1), (2, 1), (3, 1), (1, 2), (4, 2), (1, 3), (2, 3), (4, 3)] {
    activity.record(device, period)
  }

  activity.finish_through(2)
  activity
}

test "unfinished cells are marked, and left out of the averages" {
  expect retention(fleet(), 9, week).lines() == [
    "cohort   size   age 0    age 1   age 2",
    "W1          3  100.0%    33.3%  *66.7%",
    "W2          1  100.0%  *100.0%",
    "average        100.0%    33.3%       -",
  ]
}

test "the report stops at the age that was asked for" {
  expect retention(fleet(), 0, week).lines() == [
    "cohort   size   age 0",
    "W1          3  100.0%",
    "W2          1  100.0%",
    "average        100.0%",
  ]
  expect retention(fleet(), 1, week).lines()[0].ends_with("age 1")
  expect retention(fleet(), each(2, Int.max_value()), week) == retention(fleet(), 9, week)
}

test "an event far in the future lengthens the report only as far as that age" {
  var activity = fleet()
  activity.record(1, 1 << 40)
  expect retention(activity, 3, week).lines() == [
    "cohort   size   age 0    age 1   age 2  age 3",
    "W1          3  100.0%    33.3%  *66.7%  *0.0%",
    "W2          1  100.0%  *100.0%   *0.0%  *0.0%",
    "average        100.0%    33.3%       -      -",
  ]
}

test "a breakdown has a line for each period that was asked for" {
  expect breakdown(fleet(), 0, 3, week).lines() == [
    "period  active  new  continuing  returning  lapsed  net",
    "W0           0    0           0          0       0    0",
    "W1           3    3           0          0       0    3",
    "W2           2    1           1          0       2   -1",
    "W3*          3    0           2          1       0    1",
  ]
}

test "a year of days is shown whole, with counts in the thousands" {
  var activity = Table<Int>.new()
  for device in 0..2000 { activity.record(device, 0) }
  for day in 1..=365 { activity.record(-day, day) }
  for device in 0..1500 { activity.record(device, 365) }
  activity.finish_through(365)

  lines = retention(activity, 365, week).lines().map(line => line.words().list())
  expect lines.size == 368
  expect lines[0].last() == "365"
  expect lines[1][..2] == ["W0", "2000"] and lines[1].size == 368 and lines[1].last() == "75.0%"
  expect lines[366] == ["W365", "1", "100.0%"]
  expect lines[367].size == 367 and lines[367].last() == "75.0%"

  days = breakdown(activity, 0, 365, week).lines().map(line => line.words().list())
  expect days.size == 367
  expect days[2] == ["W1", "1", "1", "0", "0", "2000", "-1999"]
  expect days[366] == ["W365", "1501", "1", "0", "1500", "1", "1500"]
}

test "a report with nothing to show is only a heading" {
  expect retention(Table<Int>.new(), 9, week) == "cohort  size\n"
  expect breakdown(fleet(), 3, 2, week).lines().size == 1
}

fn percent_of(retained: Int, size: Int) -> Text {
  percent(Retention { retained, size, is_finished: true })
}

test percent_of {
  // These are ties, which go to the even tenth.
  1, 16                                => "6.2%"
  3, 16                                => "18.8%"
  1, 2000                              => "0.0%"
  1999, 2000                           => "100.0%"
  // These are just off a tie.
  6251, 100_000                        => "6.3%"
  18_749, 100_000                      => "18.7%"
  9996, 10_000                         => "100.0%"
  0, 1                                 => "0.0%"
  Int.max_value() / 2, Int.max_value() => "50.0%"
}

test "ties go to even in the rows and in the averages" {
  var activity = Table<Int>.new()
  for device in 0..16 { activity.record(device, 1) }
  activity.record(0, 2)
  for device in 0..3 { activity.record(device, 3) }
  activity.finish_through(3)
  expect retention(activity, 2, week).lines() == [
    "cohort   size   age 0  age 1  age 2",
    "W1         16  100.0%   6.2%  18.8%",
    "average        100.0%   6.2%  18.8%",
  ]
}

test "both reports count only the segments that were chosen" {
  choice = Choice.of([unnamed])
  expect retention(customers(), 12, week, choice).lines() == [
    "cohort   size   age 0    age 1",
    "W2          1  100.0%  *100.0%",
    "average        100.0%        -",
  ]
  expect breakdown(customers(), 2, 3, week, choice).lines() == [
    "period  active  new  continuing  returning  lapsed  net",
    "W2           1    1           0          0       0    1",
    "W3*          1    0           1          0       0    0",
  ]
  expect retention(customers(), 12, week, Choice.of([])) == "cohort  size\n"
}

test "a comparison sets the segments' averages side by side" {
  expect comparison(customers(), each(2, 12, Int.max_value())).lines() == [
    "segment  keys   age 0   age 1  age 2",
    "ads         2  100.0%   50.0%      -",
    "web         2  100.0%  100.0%      -",
    "(none)      1  100.0%       -      -",
    "all         5  100.0%   66.7%      -",
  ]
  expect comparison(customers(), 0).lines()[0] == "segment  keys   age 0"
}

test "an empty table's comparison is just the heading" {
  var activity = Table<Int>.new()
  if each(false, true) { activity.finish_through(3) }
  expect comparison(activity, 12) == "segment  keys\n"
}
