// No valid period or age may stop a caller's program, so these try the ends of both ranges.
import cohorts { Age, Breakdown, Choice, CohortCount, Period, Table }
import cohorts/report

import ./helpers { last_period, number_of }

const edges: List<Period> = [-last_period, 1 - last_period, 0, last_period - 1, last_period]

test "a number from outside is accepted just as far as README.md says" {
  expect Period.of(each(last_period, -last_period)) is not none
  expect Period.of(each(1 << 62, -(1 << 62))) is none
  expect Age.of(each(0, Int.max_value())) is not none
  expect Age.of(-1) is none
  expect CohortCount.of(each(0, Int.max_value())) is not none
  expect CohortCount.of(-1) is none
}

test "a key can be active in any two periods, in either order" {
  one = each(edges)
  other = each(edges)
  var activity = Table<Int>.new()
  activity.record(7, one)
  activity.record(7, other)
  activity.finish_through(last_period)

  cohort = min(one, other)
  age: Age = max(one, other) - cohort
  expect activity.cohorts() == [cohort]
  expect activity.retention(cohort, age)?.retained == 1
  expect activity.average_retention(age)?.retained == 1
  expect activity.average_retention(Int.max_value()) is none
  expect activity.rows(2)[0].by_age.size == min(2, last_period - cohort) + 1
  for period in edges {
    expect activity.breakdown(period).active == Int(period == one or period == other)
  }
}

test "a key that's active in any two periods takes both along when it changes segment" {
  one = each(edges)
  other = each(edges)
  var activity = Table<Int>.new()
  activity.record(7, one, "web")
  activity.record(7, other, "web")
  activity.record(7, min(one, other), "ads")
  activity.finish_through(last_period)

  ads = Choice.of(["ads"])
  expect activity.rows(2, ads) == activity.rows(2)
  expect activity.average_retention(max(one, other) - min(one, other), ads)?.retained == 1
  for period in edges {
    expect activity.breakdown(period, ads) == activity.breakdown(period)
    expect activity.breakdown(period, Choice.of(["web"])) is Breakdown { active: 0, lapsed: 0, .. }
  }
}

fn active_at_both_ends() -> Table<Int> {
  var activity = Table<Int>.new()
  activity.record(1, -last_period)
  activity.record(1, last_period)
  activity.record(2, last_period)
  activity.finish_through(last_period - 1)
  activity
}

test "the latest cohort can be any distance from the one before" {
  one = each(edges)
  other = each(edges)
  var activity = Table<Int>.new()
  activity.record(1, one)
  activity.record(2, other)
  activity.finish_through(last_period)

  expect activity.average_retention(0, latest: 0) is none
  expect activity.average_retention(0, latest: 1)?.size == if one == other { 2 } else { 1 }
  expect activity.average_retention(0, latest: Int.max_value())?.size == 2
  expect activity.average_retention(Int.max_value(), latest: Int.max_value()) is none
}

test "the retention report has cohorts at both ends" {
  expect report.retention(active_at_both_ends(), 1, number_of).lines() == [
    "cohort                size    age 0  age 1",
    "-4611686018427387903     1   100.0%   0.0%",
    "4611686018427387903      1  *100.0%",
    "average                      100.0%   0.0%",
  ]
}

test "the breakdown report starts at the first period, and stops at the last" {
  activity = active_at_both_ends()
  expect report.breakdown(activity, -last_period, 1 - last_period, number_of).lines()[1..] == [
    "-4611686018427387903       1    1           0          0       0    1",
    "-4611686018427387902       0    0           0          0       1   -1",
  ]
  expect report.breakdown(activity, last_period, last_period, number_of).lines()[1..]
    == ["4611686018427387903*       2    1           0          1       0    2"]
  expect report.breakdown(activity, last_period, -last_period, number_of).lines().size == 1
}

test "the largest gains and losses have a net change" {
  most = Int.max_value()
  idle = Breakdown { active: 0, new: 0, continuing: 0, returning: 0, lapsed: 0, is_finished: true }
  expect Breakdown { ..idle, active: most, new: most - 1, returning: 1 }.net_change() == most
  expect Breakdown { ..idle, lapsed: most }.net_change() == -most
}
