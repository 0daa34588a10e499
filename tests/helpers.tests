// The example tables and small helpers that several test files use.
import cohorts { Age, Breakdown, Choice, CohortCount, Period, Table, all_cohorts }

pub const last_period: Period = (1 << 62) - 1

// Two ways to name a report's periods.
pub fn number_of(period: Period) -> Text { "{period}" }

pub fn period_name(period: Period) -> Text { "P{period}" }

// Some of these keys have different names in different periods, or none.
pub const customer_log: List<(Text, Period, Text)> = [
  ("ann", 1, "ads"),
  ("bob", 1, "ads"),
  ("cy", 1, "web"),
  ("ann", 2, "ads"),
  ("cy", 2, ""),
  ("dee", 2, "web"),
  ("eve", 2, ""),
  ("ann", 3, "web"),
  ("bob", 3, ""),
  ("dee", 3, "web"),
  ("eve", 3, "shop"),
]

// Records the events one at a time, and finishes period 2.
pub fn table_of(events: [(Text, Period, Text)]) -> Table<Text> {
  var activity = Table<Text>.new()
  for (key, period, segment) in events { activity.record(key, period, segment) }
  activity.finish_through(2)
  activity
}

pub fn customers() -> Table<Text> { table_of(customer_log) }

const four_cohorts_log: List<(Text, Text, List<Period>)> = [
  ("ann", "ads", [1, 2, 3]),
  ("bob", "web", [1, 3]),
  ("cy", "ads", [2, 3, 4]),
  ("dee", "web", [2]),
  ("eve", "web", [2, 3]),
  ("fay", "ads", [4, 5, 6]),
  ("gus", "web", [4, 5]),
  ("hal", "ads", [5, 6]),
  ("ivy", "web", [5]),
]

// Its cohorts are 1, 2, 4 and 5, and it's finished through period 5.
pub fn four_cohorts() -> Table<Text> {
  var activity = Table<Text>.new()
  for (key, segment, periods) in four_cohorts_log {
    for period in periods { activity.record(key, period, segment) }
  }

  activity.finish_through(5)
  activity
}

// Returns each segment's name and number of keys.
pub fn listed(activity: Table<Text>) -> List<(Text, Int)> {
  activity.segments().map(segment => (segment.name, segment.key_count))
}

pub fn counts(keys: Breakdown) -> List<Int> {
  [keys.active, keys.new, keys.continuing, keys.returning, keys.lapsed]
}

// Returns an average as in "2 of 3", or "none".
pub fn pooled(
  activity: Table<Text>,
  age: Age,
  latest: CohortCount = all_cohorts,
  choice: Choice = :all,
) -> Text {
  average = activity.average_retention(age, choice, latest) else return "none"
  "{average.retained} of {average.size}"
}
