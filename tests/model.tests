// Compares the package with a plain list of events, which is searched afresh for every answer.
import cohorts {
  Breakdown, Choice, CohortCount, Event, NamedEvent, Retention, Row, Segment, Status, Table,
}
import cohorts/report

import ./helpers { period_name }

// The model numbers its four keys, and each test gives the table a real key for each number.
type Device = Int where 0 <= it < 4

const devices: List<Int> = [0, 1, 2, 3]

// These have neighbors, gaps and negative numbers, and their distances cross the edges of the
// bitmap's first two words. There are few of them, so that events often repeat.
const periods: List<Int> = [-2, -1, 0, 1, 2, 61, 62, 63, 64, 126, 127]

type Pick = Int where 0 <= it < 11
type Step = record(Device, Pick) | record_all(List<(Device, Pick)>) | finish(Pick)

// These are in the order that the segments are listed in, so the lowest number wins.
const names: List<Text> = ["Web", "ads", "all", "\u{e9}", ""]

type Name = Int where 0 <= it < 5
type NamedStep = unnamed(Step) | record(Device, Pick, Name) | record_all(List<(Device, Pick, Name)>)

type Model {
  events: List<(Int, Int)> = [],
  finished: List<Int> = [],
  // The key, period and name of each event that gave one.
  named: List<(Int, Int, Int)> = [],
  // The periods in which keys that weren't chosen were active.
  others: List<Int> = [],
  // Those keys' cohorts.
  other_cohorts: List<Int> = [],
}

fn Model.was_active(self, key: Int, period: Int) -> Bool { @events.has((key, period)) }

fn Model.is_finished(self, period: Int) -> Bool { @finished.any(last => period <= last) }

fn Model.cohort_of(self, key: Int) -> Int? {
  @events.filter(event => event.0 == key).map(event => event.1).min()
}

fn Model.segment_of(self, key: Int) -> Text? {
  cohort = try @cohort_of(key)
  given = @named.filter(event => event.0 == key and event.1 == cohort).map(event => event.2)
  if given.min() is some(name) { names[name] } else { "" }
}

fn Model.segments(self) -> List<Segment> {
  names
    .map(name => Segment { name, key_count: devices.count(key => @segment_of(key) == name) })
    .filter(segment => segment.key_count > 0)
}

// Returns the model of just some segments' keys.
fn Model.only(self, chosen: [Text]) -> Model {
  kept = devices.filter(key => @segment_of(key) is some(name) and chosen.has(name))
  Model {
    ..self,
    events: @events.filter(event => kept.has(event.0)),
    others: @events.filter(event => not kept.has(event.0)).map(event => event.1),
    other_cohorts: devices.filter(key => not kept.has(key)).filter_map(key => @cohort_of(key)),
  }
}

fn Model.status_of(self, key: Int, period: Int) -> Status? {
  was_active_before = @was_active(key, period - 1)
  if not @was_active(key, period) {
    return if was_active_before { :lapsed } else { none }
  }

  if was_active_before { return :continuing }
  if @events.any(event => event.0 == key and event.1 < period) { :returning } else { :new }
}

fn Model.breakdown(self, period: Int) -> Breakdown {
  statuses = devices.filter_map(key => @status_of(key, period))
  Breakdown {
    active: devices.count(key => @was_active(key, period)),
    new: statuses.count(status => status == :new),
    continuing: statuses.count(status => status == :continuing),
    returning: statuses.count(status => status == :returning),
    lapsed: statuses.count(status => status == :lapsed),
    is_finished: @is_finished(period),
  }
}

fn Model.retention(self, cohort: Int, age: Int) -> Retention? {
  members = devices.filter(key => @cohort_of(key) == cohort)
  if members.is_empty() { return none }
  retained = members.count(key => @was_active(key, cohort + age))
  Retention { retained, size: members.size, is_finished: @is_finished(cohort + age) }
}

fn Model.rows(self, max_age: Int) -> List<Row> {
  seen = @events.map(event => event.1) + @others + @finished
  periods.filter_map(cohort => {
    size = (try @retention(cohort, 0)).size
    ages = List
      .filled_by(max_age + 1, age => age)
      .filter(age => seen.any(period => period >= cohort + age))
    some(Row { cohort, size, by_age: ages.filter_map(age => @retention(cohort, age)) })
  })
}

// Counts the whole table's cohorts that are later than this one and have finished this age.
fn Model.count_later(self, cohort: Int, age: Int) -> Int {
  all = devices.filter_map(key => @cohort_of(key)) + @other_cohorts
  periods.count(later => later > cohort and all.has(later) and @is_finished(later + age))
}

fn Model.average_retention(self, age: Int, latest: CohortCount? = none) -> Retention? {
  outcomes = devices.filter_map(key => {
    cohort = try @cohort_of(key)
    if latest is some(count) and @count_later(cohort, age) >= count { return none }
    period = cohort + age
    if @is_finished(period) { some(@was_active(key, period)) } else { none }
  })

  if outcomes.is_empty() { return none }
  Retention { retained: outcomes.count(stayed => stayed), size: outcomes.size, is_finished: true }
}

// The reports are compared word by word. report.tests has their spacing.
fn Model.retention_report(self, max_age: Int, latest: CohortCount? = none) -> List<Text> {
  rows = @rows(max_age)
  var heading = "cohort size", averages = "average"
  if latest is some(count) { averages = "last {count}" }
  for age in 0..=max_age {
    if not rows.any(row => age < row.by_age.size) { break }
    heading.add(" age {age}")
    averages.add(" {@average_retention(age, latest).map(percent) else "-"}")
  }

  if rows.is_empty() { return [heading] }
  lines = rows.map(row => "P{row.cohort} {row.size} {row.by_age.map(percent).join(" ")}")
  [heading] + lines + [averages]
}

fn Model.comparison(self, max_age: Int, latest: CohortCount? = none) -> List<Text> {
  ages = List.filled_by(@rows(max_age).map(row => row.by_age.size).max() else 0, age => age)
  var parts = @segments().map(segment => {
    label: Text = match segment.name {
      "" => "(none)"
      "all" => `"all"`
      else => segment.name
    }

    (label, @only([segment.name]))
  })

  if not @events.is_empty() { parts.push(("all", self)) }

  heading: Text = "segment keys" + ages.map(age => " age {age}").join("")
  [heading] + parts.map(((label, part)) => {
    averages = ages.map(age => part.average_retention(age, latest).map(percent) else "-")
    "{label} {devices.count(key => part.cohort_of(key) is not none)} {averages.join(" ")}"
  })
}

fn Model.breakdown_line(self, period: Int) -> Text {
  keys = @breakdown(period)
  mark = if keys.is_finished { "" } else { "*" }
  net = keys.active - @breakdown(period - 1).active
  "P{period}{mark} {keys.active} {keys.new} {keys.continuing} {keys.returning} {keys.lapsed} {net}"
}

// No share of four keys or fewer is a tie.
fn percent(cell: Retention) -> Text {
  mark = if cell.is_finished { "" } else { "*" }
  "{mark}{(100.0 * F64(cell.retained) / F64(cell.size)).to_fixed(1)}%"
}

fn single_spaced(text: Str) -> List<Text> {
  text.lines().map(line => line.words().list().join(" "))
}

fn expect_same_reports<K: Key + Copy + Owned>(activity: Table<K>, model: Model, choice: Choice) {
  for max_age in [0, 1, 3, 64] {
    expect single_spaced(report.retention(activity, max_age, period_name, choice))
      == model.retention_report(max_age)
  }

  for count in 0..=devices.size {
    expect single_spaced(report.retention(activity, 3, period_name, choice, count))
      == model.retention_report(3, count)
  }

  expect single_spaced(report.breakdown(activity, -3, 3, period_name, choice))[1..]
    == List.filled_by(7, at => model.breakdown_line(at - 3))
}

const asked_periods: List<Int> = periods + [-3, 3, 4, 65, 128]

fn expect_agreement<K: Key + Copy + Owned>(activity: Table<K>, keys: [K], model: Model) {
  expect activity.segments() == model.segments()
  for key in devices {
    expect activity.cohort_of(keys[key]).map(cohort => Int(cohort)) == model.cohort_of(key)
    expect activity.segment_of(keys[key]) == model.segment_of(key)
    for period in asked_periods {
      expect activity.was_active(keys[key], period) == model.was_active(key, period)
      expect activity.status_of(keys[key], period) == model.status_of(key, period)
    }
  }

  expect_same_counts(activity, model, :all)
}

fn expect_same_counts<K: Key + Copy + Owned>(activity: Table<K>, model: Model, choice: Choice) {
  first_periods = devices.filter_map(key => model.cohort_of(key))
  expect activity.key_count(choice) == first_periods.size
  expect activity.cohorts(choice).map(cohort => Int(cohort))
    == Set.of(first_periods).keys().sorted()
  for max_age in [0, 3] { expect activity.rows(max_age, choice) == model.rows(max_age) }
  for period in asked_periods {
    expect activity.breakdown(period, choice) == model.breakdown(period)
  }

  for age in [0, 1, 2, 3, 62, 63, 64, 65, 127, 128, 129] {
    expect activity.average_retention(age, choice) == model.average_retention(age)
    for cohort in periods {
      expect activity.retention(cohort, age, choice) == model.retention(cohort, age)
    }
  }

  for age in [0, 1, 63] {
    for count in 0..=devices.size {
      expect activity.average_retention(age, choice, count) == model.average_retention(age, count)
    }
  }
}

fn take_step<K: Key + Copy + Owned>(
  edit activity: Table<K>,
  edit model: Model,
  keys: [K],
  step: Step,
) {
  match step {
    :record(key, pick) => {
      activity.record(keys[key], periods[pick])
      model.events.push((key, periods[pick]))
    }
    :record_all(batch) => {
      activity.record_all(batch.map(((key, pick)) => Event<K> {
        key: keys[key],
        period: periods[pick],
      }))

      for (key, pick) in batch { model.events.push((key, periods[pick])) }
    }
    :finish(pick) => {
      activity.finish_through(periods[pick])
      model.finished.push(periods[pick])
    }
  }
}

fn take_steps<K: Key + Copy + Owned>(keys: [K], steps: [Step]) {
  var activity = Table<K>.new(), model = Model {}
  for step in steps {
    take_step(edit activity, edit model, keys, step)
    expect_agreement(activity, keys, model)
  }

  expect_same_reports(activity, model, :all)
}

test "with Int keys, every answer agrees with the model" (steps: List<Step>) {
  take_steps(devices, steps)
}

test "with Text keys that nearly match, every answer agrees with the model" (steps: List<Step>) {
  take_steps<Text>(["", "ann", "Ann", "ann "], steps)
}

test "with tuple keys that share parts, every answer agrees with the model" (steps: List<Step>) {
  take_steps<(Int, Int)>([(1, 1), (1, 2), (2, 1), (2, 2)], steps)
}

data Account { team: Text, name: Text, seat: Int? = none }

test "with record keys that share fields, every answer agrees with the model" (steps: List<Step>) {
  accounts = [
    Account { team: "a", name: "bc" },
    Account { team: "ab", name: "c" },
    Account { team: "a", name: "c" },
    Account { team: "a", name: "c", seat: 0 },
  ]
  take_steps(accounts, steps)
}

fn Model.record(edit self, key: Device, pick: Pick, name: Name) {
  @events.push((key, periods[pick]))
  @named.push((key, periods[pick], name))
}

test "for any choice of segments, every answer agrees with the model" (
  steps: List<NamedStep>,
  picked: List<Name>,
) {
  set_time_limit(120s)

  chosen = picked.first_items(3).map(name => names[name])
  var activity = Table<Int>.new(), model = Model {}
  for step in steps {
    match step {
      :unnamed(plain) => take_step(edit activity, edit model, devices, plain)
      :record(key, pick, name) => {
        activity.record(key, periods[pick], names[name])
        model.record(key, pick, name)
      }
      :record_all(batch) => {
        activity.record_all_named(batch.map(((key, pick, name)) => NamedEvent<Int> {
          key,
          period: periods[pick],
          segment: names[name],
        }))

        for (key, pick, name) in batch { model.record(key, pick, name) }
      }
    }

    expect_agreement(activity, devices, model)
    expect_same_counts(activity, model.only(chosen), Choice.of(chosen))
  }

  for name in names {
    expect_same_counts(activity, model.only([name]), Choice.of([name]))
  }

  expect_same_reports(activity, model.only(chosen), Choice.of(chosen))
  for max_age in [0, 3] {
    expect single_spaced(report.comparison(activity, max_age)) == model.comparison(max_age)
  }

  for count in 0..=devices.size {
    expect single_spaced(report.comparison(activity, 3, count)) == model.comparison(3, count)
  }
}
