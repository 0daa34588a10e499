import cohorts { Choice, Event, NamedEvent, Period, Retention, Table, unnamed }

import ./helpers { counts, customer_log, customers, four_cohorts, listed, pooled, table_of }

fn batch_of(events: [(Text, Period, Text)]) -> Table<Text> {
  var activity = Table<Text>.new()
  activity.record_all_named(events.map(((key, period, segment)) => NamedEvent<Text> {
    key,
    period,
    segment,
  }))

  activity.finish_through(2)
  activity
}

// Each row as its cohort, its size and the keys retained, with a * for an unfinished cell.
fn rows_of(activity: Table<Text>, names: [Text]) -> List<Text> {
  activity.rows(12, Choice.of(names)).map(row => {
    cells = row.by_age.map(cell => "{if cell.is_finished { "" } else { "*" }}{cell.retained}")
    "{row.cohort}, {row.size}: {cells.join(" ")}"
  })
}

test "a key is in the segment that its cohort's period names" {
  log = each(customer_log, customer_log.reversed())
  activity = each(table_of(log), batch_of(log))
  expect activity.segment_of("ann") == "ads" and activity.segment_of("bob") == "ads"
  expect activity.segment_of("cy") == "web" and activity.segment_of("dee") == "web"
  expect activity.segment_of("eve") == unnamed
  expect activity.segment_of("zed") is none
  expect listed(activity) == [("ads", 2), ("web", 2), (unnamed, 1)]
}

test "with no names, every key is unnamed, and with no keys there are no segments" {
  var activity = Table<Text>.new()
  expect activity.segments().is_empty()
  activity.record("ann", 1)
  activity.record("bob", 1, "")
  expect listed(activity) == [(unnamed, 2)]
}

test "one segment has its own rows, averages and breakdowns" {
  activity = customers()
  ads = Choice.of(["ads"])
  expect rows_of(activity, ["ads"]) == ["1, 2: 2 1 *2"]
  expect activity.cohorts(ads) == [1] and activity.retention(2, 0, ads) is none
  expect activity.retention(1, 2, ads) == Retention { retained: 2, size: 2, is_finished: false }
  expect activity.average_retention(1, ads) == Retention { retained: 1, size: 2, is_finished: true }
  expect activity.average_retention(2, ads) is none
  expect counts(activity.breakdown(3, ads)) == [2, 0, 1, 1, 0]
  expect not activity.breakdown(3, ads).is_finished
  expect counts(activity.breakdown(3, Choice.of(["web"]))) == [1, 0, 1, 0, 1]
  expect counts(activity.breakdown(3, Choice.of([unnamed]))) == [1, 0, 1, 0, 0]
  expect counts(activity.breakdown(3)) == [4, 0, 3, 1, 1]
}

test "several segments are pooled, and each counts once" {
  activity = customers()
  names: List<Text> = ["ads", "web", "ads", "shop"]
  expect activity.key_count(Choice.of(names)) == 4
  expect rows_of(activity, names) == ["1, 3: 3 2 *2", "2, 1: 1 *1"]
  expect activity.average_retention(1, Choice.of(names)) is Retention { retained: 2, size: 3, .. }
}

test "a segment with no keys, or no segment at all, counts no keys" {
  activity = customers()
  choice = each(Choice.of(["shop"]), Choice.of([]))
  expect activity.key_count(choice) == 0
  expect activity.cohorts(choice).is_empty() and activity.rows(12, choice).is_empty()
  expect activity.average_retention(each(0..4), choice) is none
  expect counts(activity.breakdown(2, choice)) == [0, 0, 0, 0, 0]
  expect activity.breakdown(2, choice).is_finished
}

test "every segment's rows run to the whole table's latest period" {
  var activity = customers()
  activity.record("fay", 4, "shop")
  expect rows_of(activity, ["ads"]) == ["1, 2: 2 1 *2 *0"]
  expect rows_of(activity, ["shop"]) == ["4, 1: *1"]
  for age in 0..5 {
    expect activity.average_retention(age, Choice.of(["shop"])) is none
    for name in ["ads", "web", unnamed] {
      choice = Choice.of([name])
      expect activity.average_retention(age, choice) == customers().average_retention(age, choice)
    }
  }
}

test "a late event decides its key's segment afresh" {
  var activity = customers()
  activity.record("dee", 1, "ads")
  expect listed(activity) == [("ads", 3), ("web", 1), (unnamed, 1)]
  expect rows_of(activity, ["ads"]) == ["1, 3: 3 2 *3"]
  expect activity.cohorts(Choice.of(["web"])) == [1]
  expect counts(activity.breakdown(3, Choice.of(["web"]))) == [0, 0, 0, 0, 1]
}

test "a late event that names no segment leaves its key unnamed" {
  var activity = customers()
  activity.record("dee", 1)
  expect activity.segment_of("dee") == unnamed
  expect listed(activity) == [("ads", 2), ("web", 1), (unnamed, 2)]
}

test "a batch without names unnames only the keys that it moves to an earlier cohort" {
  var activity = four_cohorts()
  activity.record_all([
    Event { key: "hal", period: 7 },
    Event { key: "dee", period: 2 },
    Event { key: "cy", period: 1 },
  ])
  expect activity.cohort_of("cy") == 1 and activity.segment_of("cy") == unnamed
  expect activity.segment_of("hal") == "ads" and activity.segment_of("dee") == "web"
  expect listed(activity) == [("ads", 3), ("web", 5), (unnamed, 1)]
}

test "an emptied segment starts afresh" {
  var activity = four_cohorts()
  for period in [3, 4] { activity.record("jo", period, "shop") }
  activity.record("jo", 2, "ads")
  expect listed(activity) == [("ads", 5), ("web", 5)]

  activity.record("kit", 5, "shop")
  shop = Choice.of(["shop"])
  expect activity.key_count(shop) == 1 and activity.cohorts(shop) == [5]
  expect counts(activity.breakdown(each(3, 4), shop)) == [0, 0, 0, 0, 0]
}

test "of the names in a cohort's period, the first wins, and the whole table stays the same" {
  var activity = customers()
  with_shop: List<(Text, Int)> = [("ads", 2), ("shop", 1), ("web", 2)]
  steps: List<(Text, List<(Text, Int)>)> = [
    ("shop", with_shop),
    ("web", with_shop),
    ("", with_shop),
    ("Web", [("Web", 1), ("ads", 2), ("web", 2)]),
  ]
  for (name, segments) in steps {
    activity.record("eve", 2, name)
    expect listed(activity) == segments
    expect activity.key_count() == 5 and activity.rows(12) == customers().rows(12)
    for period in 0..=4 {
      expect activity.breakdown(period) == customers().breakdown(period)
      expect activity.average_retention(period) == customers().average_retention(period)
    }
  }
}

// By UTF-16 the last two would change places, and the two before them look the same.
test "names are compared exactly, by code point" {
  names: List<Text> = [
    "\u{0}",
    " ",
    "10",
    "9",
    "Z",
    "a",
    "a ",
    "e\u{301}",
    "\u{e9}",
    "\u{ff5e}",
    "\u{1f600}",
  ]
  var activity = Table<Text>.new()
  for name in reverse names {
    activity.record(name, 1, name)
    expect activity.segments()[0].name == name
  }

  expect activity.segments().map(segment => segment.name) == names
  for name in reverse names {
    activity.record("ann", 1, name)
    expect activity.segment_of("ann") == name
  }
}

test "a copy of a table is a table of its own" {
  original = four_cohorts()
  var twin = copy original
  twin.record("gus", 1, "shop")
  expect twin.cohort_of("gus") == 1 and twin.segment_of("gus") == "shop"
  expect twin.status_of("gus", 4) == :returning
  expect pooled(twin, age: 1) == "4 of 7"

  expect original.cohort_of("gus") == 4 and original.segment_of("gus") == "web"
  expect original.status_of("gus", 4) == :new
  expect pooled(original, age: 1) == "5 of 7"
  expect listed(original) == [("ads", 4), ("web", 5)]
}

// A constant can't hold a Frozen, so this wouldn't build if keys shared their names that way.
const built_in: Table<Text> = customers()

test "a table can be a constant" { expect listed(built_in) == listed(customers()) }

// If each better name moved the key's history, this would take billions of steps.
test "a batch with many names for one key is quick, whichever way it runs" {
  count = 50_000
  step = each(1, -1, 7919)
  var activity = Table<Int>.new()
  for period in 1..=count { activity.record(1, period) }

  cohort = each(0, 1)
  var events = List.filled_by(count, at => NamedEvent<Int> {
    key: 1,
    period: cohort,
    segment: (at * step).floor_mod(count).zero_pad(5),
  })

  events.insert(0, NamedEvent { key: 1, period: cohort })
  activity.record_all_named(events)
  expect activity.segment_of(1) == "00000" and activity.segments().size == 1
}

// If an answer visited the keys, or unchosen segments, this would take billions of steps.
test "answers are quick, however many keys and segments there are" {
  count = 50_000
  choice = Choice.of(["ads", unnamed])
  var activity = Table<Int>.new()
  activity.finish_through(1)
  for at in 0..count {
    activity.record(3 * at, 1, "ads")
    activity.record(3 * at + 1, 1)
    activity.record(3 * at + 2, 1, "model {at}")
    size = 2 * (at + 1)
    expect activity.key_count(choice) == size and activity.breakdown(2, choice).lapsed == size
    expect activity.rows(0, choice)[0].size == size
    expect activity.average_retention(0, choice)?.size == size
    expect activity.average_retention(0, choice, latest: 1)?.size == size
    expect activity.breakdown(1).active == 3 * (at + 1)
  }
}
