fn week(period: Period) -> Text { "W{period}" }

fn fleet() -> Table<Int> {
  var activity = Table<Int>.new()
  for (device, period) in [(1, 1), (2, 1), (3, 1), (1, 2), (4, 2), (1, 3), (2, 3), (4, 3)] {
    activity.record(device, period)
  }

  activity.finish_through(2)
  activity
}

test "unfinished cells are marked, and left out of the averages" {
  expect retention(fleet(), 9, week).lines() == [
    "cohort   size   age 0    age 1   age 2",
    "W1          3  100.0%    33.3%  *66.7%",
    "W2          1  100.0%  *100.0%",
    "average        100.0%    33.3%       -",
  ]
}

test "a breakdown has a line for each period that was asked for" {
  expect breakdown(fleet(), 0, 3, week).lines() == [
    "period  active  new  continuing  returning  lapsed  net",
    "W0           0    0           0          0       0    0",
    "W1           3    3           0          0       0    3",
    "W2           2    1           1          0       2   -1",
    "W3*          3    0           2          1       0    1",
  ]
}

test "with nothing to show, there's only a heading" {
  expect retention(Table<Int>.new(), 9, week) == "cohort  size\n"
  expect breakdown(fleet(), 3, 2, week).lines().size == 1
}
