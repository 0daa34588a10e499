// Averages of only the latest cohorts.
import cohorts { Choice, CohortCount, Retention, Table, all_cohorts }
import cohorts/report

import ./helpers { four_cohorts, number_of, period_name, pooled }

test "an average pools the latest cohorts that have finished its age" {
  activity = four_cohorts()
  expect pooled(activity, age: 1, latest: 0) == "none"
  expect pooled(activity, age: 1, latest: 1) == "2 of 2"
  expect pooled(activity, age: 1, latest: 2) == "4 of 5"

  enough = each(3, Int.max_value())
  expect pooled(activity, age: 1, latest: enough) == "5 of 7"
  expect activity.average_retention(1, latest: enough) == activity.average_retention(1)
}

test "each age has its own latest cohorts" {
  activity = four_cohorts()
  expect pooled(activity, age: 0, latest: 1) == "2 of 2"
  expect pooled(activity, age: 2, latest: 1) == "1 of 3"
  expect pooled(activity, age: 4, latest: 1) == "0 of 2"
  expect pooled(activity, age: 5, latest: 1) == "none"
}

test "finishing a period brings in a later cohort" {
  var activity = four_cohorts()
  activity.finish_through(6)
  expect pooled(activity, age: 1, latest: 2) == "3 of 4"
  expect pooled(activity, age: 2, latest: 1) == "1 of 2"
}

test "finishing too far ahead lowers the averages for good" {
  var activity = four_cohorts()
  expect pooled(activity, age: 2) == "3 of 5"

  activity.finish_through(50)
  activity.finish_through(5)
  expect pooled(activity, age: 2) == "4 of 9"
  expect pooled(activity, age: 2, latest: 2) == "1 of 4"
  expect activity.latest_period() == 50
}

test "a cohort that a late event makes is counted" {
  var activity = four_cohorts()
  activity.record("hal", 3)
  expect pooled(activity, age: 1, latest: 2) == "2 of 3"
}

test "a cohort that late events empty isn't counted" {
  var activity = four_cohorts()
  activity.record("fay", 1)
  activity.record("gus", 1)
  expect pooled(activity, age: 1, latest: 1) == "2 of 3"
  expect pooled(activity, age: 1, latest: 2) == "3 of 7"
}

test "a recent average counts only the segments that were chosen" {
  activity = four_cohorts()
  expect pooled(activity, age: 1, latest: 2, choice: Choice.of(["ads"])) == "2 of 2"
  expect pooled(activity, age: 1, latest: 2, choice: Choice.of(["web"])) == "2 of 3"
  expect pooled(activity, age: 1, latest: 2, choice: Choice.of(["ads", "web"])) == "4 of 5"
  expect pooled(activity, age: 1, latest: 2, choice: Choice.of([])) == "none"
}

// If web reached back to its own cohort 2 it would have 2 of 3, which is more than ads leaves over.
test "the latest cohorts are the whole table's, so the segments' averages add up" {
  var activity = four_cohorts()
  activity.record("jo", 3, "ads")
  activity.record("kit", 1, "shop")
  expect pooled(activity, age: 1, latest: 2, choice: Choice.of(["ads"])) == "1 of 2"
  expect pooled(activity, age: 1, latest: 2, choice: Choice.of(["web"])) == "1 of 1"
  expect pooled(activity, age: 1, latest: 2, choice: Choice.of(["shop"])) == "none"
  expect pooled(activity, age: 1, latest: 2) == "2 of 3"
}

test "the retention report ends with the recent averages" {
  expect report.retention(four_cohorts(), 2, number_of, latest: 2).lines() == [
    "cohort  size   age 0   age 1   age 2",
    "1          2  100.0%   50.0%  100.0%",
    "2          3  100.0%   66.7%   33.3%",
    "4          2  100.0%  100.0%  *50.0%",
    "5          2  100.0%  *50.0%",
    "last 2        100.0%   80.0%   60.0%",
  ]
}

test "a quiet segment has a recent average only where its cohort is among the table's latest" {
  var activity = four_cohorts()
  for period in [1, 2] { activity.record("jo", period, "shop") }
  expect report.retention(activity, 2, period_name, Choice.of(["shop"]), latest: 2).lines() == [
    "cohort  size   age 0   age 1  age 2",
    "P1         1  100.0%  100.0%   0.0%",
    "last 2             -       -   0.0%",
  ]
}

fn last_line(latest: CohortCount) -> Text {
  report.retention(four_cohorts(), 2, number_of, :all, latest).lines()[5].words().list().join(" ")
}

test "recent averages are labelled with the number given, however many cohorts they pool" {
  expect last_line(0) == "last 0 - - -"
  expect last_line(9) == "last 9 100.0% 71.4% 60.0%"
  expect last_line(Int.max_value() - 1) == "last 9223372036854775806 100.0% 71.4% 60.0%"
}

test "the largest number of cohorts is the same as leaving `latest` out" {
  activity = four_cohorts()
  expect all_cohorts == Int.max_value()
  expect last_line(all_cohorts) == "average 100.0% 71.4% 60.0%"
  expect activity.average_retention(1) is Retention { retained: 5, size: 7, .. }
  expect report.comparison(activity, 2, all_cohorts) == report.comparison(activity, 2)
}

test "the comparison shows recent averages, beside all of each segment's keys" {
  expect report.comparison(four_cohorts(), 2, latest: 2).lines() == [
    "segment  keys   age 0   age 1   age 2",
    "ads         4  100.0%  100.0%  100.0%",
    "web         5  100.0%   66.7%   33.3%",
    "all         9  100.0%   80.0%   60.0%",
  ]
}

test "with no keys, a report of recent averages is just its heading" {
  expect report.retention(Table<Text>.new(), 2, number_of, latest: 2) == "cohort  size\n"
  expect report.retention(four_cohorts(), 2, number_of, Choice.of([]), latest: 2)
    == "cohort  size\n"
  expect report.comparison(Table<Text>.new(), 2, latest: 2) == "segment  keys\n"
}
