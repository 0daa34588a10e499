// What a report costs, in the test runner's steps, which are the same on any machine.
import runtime

import cohorts { Choice, CohortCount, Table, all_cohorts }
import cohorts/report

import ./helpers { number_of }

fn steps_so_far() -> Int {
  runtime.read(:test_steps) else panic("a test counts its steps")
}

fn report_steps(activity: Table<Int>, max_age: Int, choice: Choice, latest: CohortCount) -> Int {
  start = steps_so_far()
  _ = report.retention(activity, max_age, number_of, choice, latest)
  steps_so_far() - start
}

fn segment_name(number: Int) -> Text { "segment {number}" }

// A choice may have no names, or more names than there are segments.
type NameCount = Int where 0 <= it <= 300
type SegmentCount = Int where 1 <= it <= 100
type MaxAge = Int where 0 <= it <= 40

test "no choice costs a report much more than reading every event again" (
  segment_count: SegmentCount,
  name_count: NameCount,
  max_age: MaxAge,
  is_recent: Bool,
) {
  start = steps_so_far()
  var activity = Table<Int>.new()
  for key in 0..300 {
    for age in [0, 1, 7] {
      activity.record(key, key / 10 + age, segment_name(key % segment_count))
    }
  }

  activity.finish_through(35)
  recording = steps_so_far() - start

  latest = if is_recent { 4 } else { all_cohorts }
  whole = report_steps(activity, max_age, :all, latest)
  choice = Choice.of(List.filled_by(name_count, segment_name))
  expect report_steps(activity, max_age, choice, latest) <= 2 * (whole + recording)
}

test "a short report on a few segments doesn't read the rest of their rows" {
  var activity = Table<Int>.new()
  for key in 0..2 {
    for period in 0..5000 { activity.record(key, period, segment_name(key)) }
  }

  activity.finish_through(5000)
  choice = Choice.of([segment_name(0), segment_name(1)])
  long = report_steps(activity, 3, choice, all_cohorts)
  expect long <= 5 * report_steps(activity, 3, :all, all_cohorts)
}
