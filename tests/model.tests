// Compares the package with a plain list of events, which is searched afresh for every answer.
import cohorts { Breakdown, Event, Period, Retention, Row, Status, Table }
import cohorts/report

// The model numbers its four keys, and each test gives the table a real key for each number.
type Device = Int where 0 <= it < 4

const devices: List<Int> = [0, 1, 2, 3]

// These have neighbors, gaps and negative numbers, and their distances cross the edges of the
// bitmap's first two words. There are few of them, so that events often repeat.
const periods: List<Int> = [-2, -1, 0, 1, 2, 61, 62, 63, 64, 126, 127]

type Pick = Int where 0 <= it < 11
type Step = record(Device, Pick) | record_all(List<(Device, Pick)>) | finish(Pick)

type Model { events: List<(Int, Int)> = [], finished: List<Int> = [] }

fn Model.was_active(self, key: Int, period: Int) -> Bool { @events.has((key, period)) }

fn Model.is_finished(self, period: Int) -> Bool { @finished.any(last => period <= last) }

fn Model.cohort_of(self, key: Int) -> Int? {
  @events.filter(event => event.0 == key).map(event => event.1).min()
}

fn Model.status_of(self, key: Int, period: Int) -> Status? {
  was_active_before = @was_active(key, period - 1)
  if not @was_active(key, period) {
    return if was_active_before { :lapsed } else { none }
  }

  if was_active_before { return :continuing }
  if @events.any(event => event.0 == key and event.1 < period) { :returning } else { :new }
}

fn Model.breakdown(self, period: Int) -> Breakdown {
  statuses = devices.filter_map(key => @status_of(key, period))
  Breakdown {
    active: devices.count(key => @was_active(key, period)),
    new: statuses.count(status => status == :new),
    continuing: statuses.count(status => status == :continuing),
    returning: statuses.count(status => status == :returning),
    lapsed: statuses.count(status => status == :lapsed),
    is_finished: @is_finished(period),
  }
}

fn Model.retention(self, cohort: Int, age: Int) -> Retention? {
  members = devices.filter(key => @cohort_of(key) == cohort)
  if members.is_empty() { return none }
  retained = members.count(key => @was_active(key, cohort + age))
  Retention { retained, size: members.size, is_finished: @is_finished(cohort + age) }
}

fn Model.rows(self, max_age: Int) -> List<Row> {
  seen = @events.map(event => event.1) + @finished
  periods.filter_map(cohort => {
    size = (try @retention(cohort, 0)).size
    ages = List
      .filled_by(max_age + 1, age => age)
      .filter(age => seen.any(period => period >= cohort + age))
    some(Row { cohort, size, by_age: ages.filter_map(age => @retention(cohort, age)) })
  })
}

fn Model.average_retention(self, age: Int) -> Retention? {
  outcomes = devices.filter_map(key => {
    period = (try @cohort_of(key)) + age
    if @is_finished(period) { some(@was_active(key, period)) } else { none }
  })

  if outcomes.is_empty() { return none }
  Retention { retained: outcomes.count(stayed => stayed), size: outcomes.size, is_finished: true }
}

// The reports are compared word by word. report.tests has their spacing.
fn Model.retention_report(self, max_age: Int) -> List<Text> {
  rows = @rows(max_age)
  var heading = "cohort size", averages = "average"
  for age in 0..=max_age {
    if not rows.any(row => age < row.by_age.size) { break }
    heading.add(" age {age}")
    averages.add(" {@average_retention(age).map(percent) else "-"}")
  }

  if rows.is_empty() { return [heading] }
  lines = rows.map(row => "P{row.cohort} {row.size} {row.by_age.map(percent).join(" ")}")
  [heading] + lines + [averages]
}

fn Model.breakdown_line(self, period: Int) -> Text {
  keys = @breakdown(period)
  mark = if keys.is_finished { "" } else { "*" }
  net = keys.active - @breakdown(period - 1).active
  "P{period}{mark} {keys.active} {keys.new} {keys.continuing} {keys.returning} {keys.lapsed} {net}"
}

// No share of four keys or fewer is a tie.
fn percent(cell: Retention) -> Text {
  mark = if cell.is_finished { "" } else { "*" }
  "{mark}{(100.0 * F64(cell.retained) / F64(cell.size)).to_fixed(1)}%"
}

fn name_of(period: Period) -> Text { "P{period}" }

fn single_spaced(text: Str) -> List<Text> {
  text.lines().map(line => line.words().list().join(" "))
}

fn expect_same_reports<K: Key + Copy + Owned>(activity: Table<K>, model: Model) {
  for max_age in [0, 1, 3, 64] {
    expect single_spaced(report.retention(activity, max_age, name_of))
      == model.retention_report(max_age)
  }

  expect single_spaced(report.breakdown(activity, -3, 3, name_of))[1..]
    == List.filled_by(7, at => model.breakdown_line(at - 3))
}

fn expect_agreement<K: Key + Copy + Owned>(activity: Table<K>, keys: [K], model: Model) {
  first_periods = devices.filter_map(key => model.cohort_of(key))
  expect activity.key_count() == first_periods.size
  expect activity.cohorts().map(cohort => Int(cohort)) == Set.of(first_periods).keys().sorted()
  for key in devices {
    expect activity.cohort_of(keys[key]).map(cohort => Int(cohort)) == model.cohort_of(key)
  }

  for max_age in [0, 3] { expect activity.rows(max_age) == model.rows(max_age) }

  for period in periods + [-3, 3, 4, 65, 128] {
    expect activity.breakdown(period) == model.breakdown(period)
    for key in devices {
      expect activity.was_active(keys[key], period) == model.was_active(key, period)
      expect activity.status_of(keys[key], period) == model.status_of(key, period)
    }
  }

  for age in [0, 1, 2, 3, 62, 63, 64, 65, 127, 128, 129] {
    expect activity.average_retention(age) == model.average_retention(age)
    for cohort in periods {
      expect activity.retention(cohort, age) == model.retention(cohort, age)
    }
  }
}

fn take_steps<K: Key + Copy + Owned>(keys: [K], steps: [Step]) {
  var activity = Table<K>.new(), model = Model {}
  for step in steps {
    match step {
      :record(key, pick) => {
        activity.record(keys[key], periods[pick])
        model.events.push((key, periods[pick]))
      }
      :record_all(batch) => {
        activity.record_all(batch.map(((key, pick)) => Event<K> {
          key: keys[key],
          period: periods[pick],
        }))

        for (key, pick) in batch { model.events.push((key, periods[pick])) }
      }
      :finish(pick) => {
        activity.finish_through(periods[pick])
        model.finished.push(periods[pick])
      }
    }

    expect_agreement(activity, keys, model)
  }

  expect_same_reports(activity, model)
}

test "every answer agrees with a plain list of events" (steps: List<Step>) {
  take_steps(devices, steps)
}

test "so it does with Text keys that nearly match" (steps: List<Step>) {
  take_steps<Text>(["", "ann", "Ann", "ann "], steps)
}

test "so it does with tuple keys that share their parts" (steps: List<Step>) {
  take_steps<(Int, Int)>([(1, 1), (1, 2), (2, 1), (2, 2)], steps)
}

data Account { team: Text, name: Text, seat: Int? = none }

test "so it does with record keys that share their fields" (steps: List<Step>) {
  accounts = [
    Account { team: "a", name: "bc" },
    Account { team: "ab", name: "c" },
    Account { team: "a", name: "c" },
    Account { team: "a", name: "c", seat: 0 },
  ]
  take_steps(accounts, steps)
}
