import cohorts { Breakdown, Event, Retention, Table }

import ./helpers { last_period }

//       1 2 3 4
// ann   x x x
// bob   x   x x
// cy    x
// dee     x x
fn subscribers() -> Table<Text> {
  var activity = Table<Text>.new()
  for period in [1, 2, 3] { activity.record("ann", period) }
  for period in [1, 3, 4] { activity.record("bob", period) }
  activity.record("cy", 1)
  for period in [2, 3] { activity.record("dee", period) }
  activity
}

test "a period's keys are new, continuing, returning or lapsed" {
  activity = subscribers()
  expect activity.breakdown(1)
    is Breakdown { active: 3, new: 3, continuing: 0, returning: 0, lapsed: 0, .. }
  expect activity.breakdown(2)
    is Breakdown { active: 2, new: 1, continuing: 1, returning: 0, lapsed: 2, .. }
  expect activity.breakdown(3)
    is Breakdown { active: 3, new: 0, continuing: 2, returning: 1, lapsed: 0, .. }
  expect activity.breakdown(4).net_change() == -2
  expect activity.status_of("bob", 2) == :lapsed and activity.status_of("bob", 3) == :returning
}

test "repeated activity within a period counts once" {
  var activity = subscribers()
  activity.record("bob", 3)
  expect activity.breakdown(3) == subscribers().breakdown(3)
  expect activity.key_count() == 4
}

test "a late event that fills a gap turns a return into a continuation" {
  var activity = subscribers()
  activity.record("bob", 2)
  expect activity.breakdown(2) is Breakdown { continuing: 2, lapsed: 1, .. }
  expect activity.breakdown(3) is Breakdown { continuing: 3, returning: 0, .. }
}

test "an earlier event that arrives late makes its key new in that period alone" {
  var activity = subscribers()
  activity.record("dee", 0)
  expect activity.cohort_of("dee") == 0
  expect activity.breakdown(0).new == 1
  expect activity.breakdown(1).lapsed == 1
  expect activity.breakdown(2) is Breakdown { new: 0, returning: 1, .. }
}

test "an unknown key has no cohort and no status" {
  activity = subscribers()
  expect activity.cohort_of("eve") is none and activity.status_of("eve", 1) is none
}

test "the first and last periods work like any others" {
  var activity = Table<Int>.new()
  activity.record(1, last_period)
  activity.record(1, -last_period)
  expect activity.breakdown(-last_period) is Breakdown { active: 1, new: 1, lapsed: 0, .. }
  expect activity.breakdown(last_period) is Breakdown { active: 1, returning: 1, .. }
  expect activity.retention(-last_period, 2 * last_period)?.retained == 1
  expect activity.retention(-last_period, Int.max_value())?.retained == 0
}

test "retention counts a cohort's keys that were active at an age, even after a gap" {
  activity = subscribers()
  expect activity.cohorts() == [1, 2]
  expect activity.retention(1, 0)?.rate() == 1.0
  expect activity.retention(1, 1) == Retention { retained: 1, size: 3, is_finished: false }
  expect activity.retention(1, 2) == Retention { retained: 2, size: 3, is_finished: false }
  expect activity.retention(1, 2)?.rate() == 2.0 / 3.0
  expect activity.retention(3, 0) is none
}

test "a rate is the share that was retained, whether or not its period is finished" {
  is_finished = each(false, true)
  expect Retention { retained: 0, size: 7, is_finished }.rate() == 0.0
  expect Retention { retained: 3000, size: 4000, is_finished }.rate() == 0.75
}

test "a key that moves to an earlier cohort takes all its activity along" {
  var activity = subscribers()
  activity.record("bob", 0)
  expect activity.cohorts() == [0, 1, 2]
  for age, retained in [1, 1, 0, 1, 1] {
    expect activity.retention(0, age) == Retention { retained, size: 1, is_finished: false }
  }

  for age, retained in [2, 1, 1, 0] {
    expect activity.retention(1, age) == Retention { retained, size: 2, is_finished: false }
  }
}

test "a cohort is gone once its last key has moved" {
  var activity = subscribers()
  activity.record("dee", 1)
  expect activity.cohorts() == [1]
  expect activity.retention(2, 0) is none
}

test "an average pools only the cohorts that have finished that age" {
  var activity = subscribers()
  expect activity.average_retention(0) is none

  activity.finish_through(2)
  expect activity.average_retention(1) == Retention { retained: 1, size: 3, is_finished: true }
  expect activity.average_retention(2) is none
  expect activity.retention(1, 1)?.is_finished == true
  expect activity.retention(2, 1)?.is_finished == false
  expect activity.breakdown(2).is_finished and not activity.breakdown(3).is_finished

  activity.finish_through(3)
  expect activity.average_retention(1) == Retention { retained: 2, size: 4, is_finished: true }
}

test "a finished period with no events lowers the average" {
  var activity = subscribers()
  activity.finish_through(5)
  expect activity.average_retention(3) == Retention { retained: 1, size: 4, is_finished: true }
}

test "a finished period takes late events, and never reopens" {
  var activity = subscribers()
  activity.finish_through(2)
  activity.finish_through(1)
  activity.record("cy", 2)
  expect activity.last_finished == 2
  expect activity.average_retention(1)?.retained == 2
}

test "an event far in the future finishes nothing" {
  var activity = subscribers()
  activity.finish_through(2)
  activity.record(each("ann", "eve"), last_period)
  expect not activity.is_finished(3)
  expect activity.average_retention(0)?.size == 4
  expect activity.average_retention(each(2, Int.max_value())) is none
}

test "a batch takes ten years of days, newest first" {
  var events = List<Event<Int>>()
  for period in reverse 0..3650 {
    for key in 0..20 { events.push(Event { key, period }) }
  }

  var activity = Table<Int>.new()
  activity.record_all(events)
  expect activity.cohorts() == [0]
  expect activity.retention(0, 3649)?.retained == 20
  expect activity.breakdown(3649).continuing == 20
}

// In any order but oldest first, this takes billions of steps, and runs out of time.
test "a long batch is quick, whichever way it runs" {
  count = 200_000
  step = each(1, -1, 7919)  // The last one visits every period, out of order.
  events = List.filled_by(count, at => Event<Int> { key: 1, period: (at * step).floor_mod(count) })

  var activity = Table<Int>.new()
  activity.record(1, count)
  activity.record_all(events)
  expect activity.cohorts() == [0]
  expect activity.retention(0, count)?.retained == 1
  expect activity.status_of(1, count) == :continuing
}

// If an answer visited the keys, this would take billions of steps too.
test "answers are quick, however many keys there are" {
  count = 100_000
  var activity = Table<Int>.new()
  activity.finish_through(1)
  for key in 0..count {
    activity.record(key, 1)
    size = key + 1
    expect activity.key_count() == size and activity.breakdown(2).lapsed == size
    expect activity.rows(0)[0].size == size and activity.retention(1, 0)?.retained == size
    expect activity.average_retention(0)?.size == size
    expect activity.average_retention(0, latest: 1)?.size == size
  }
}

test "rows run to the latest period, or to the age that was asked for" {
  var activity = subscribers()
  expect retained_by_row(activity, Int.max_value()) == [[3, 1, 2, 1], [1, 1, 0]]
  expect retained_by_row(activity, 1) == [[3, 1], [1, 1]]

  activity.finish_through(5)
  expect retained_by_row(activity, 9) == [[3, 1, 2, 1, 0], [1, 1, 0, 0]]

  activity.record("eve", last_period)
  expect retained_by_row(activity, 2) == [[3, 1, 2], [1, 1, 0], [1]]
}

fn retained_by_row(activity: Table<Text>, max_age: Int) -> List<List<Int>> {
  activity.rows(max_age).map(row => row.by_age.map(cell => cell.retained))
}

test "empty batches leave a new table empty" {
  var activity = Table<Text>.new()
  activity.record_all([])
  activity.record_all_named([])
  expect activity.key_count() == 0 and activity.latest_period() is none
  expect activity.cohorts().is_empty() and activity.segments().is_empty()
}

test "an empty table has no rows" {
  var activity = Table<Text>.new()
  expect activity.latest_period() is none and activity.rows(9).is_empty()
  activity.finish_through(3)
  expect activity.latest_period() == 3 and activity.rows(9).is_empty()
}
