// Formats a Table as plain text, for a terminal or a log.

pub module

must not panic

import unicode { Align }

import ./cohorts { Age, Period, Retention, Table }

// Returns a line for each cohort, with a column for each age up to `max_age`, and then the
// averages. A * marks a period that isn't finished, and a - an age that no cohort has finished.
pub fn retention<K: Key + Copy + Owned>(
  activity: Table<K>,
  max_age: Age,
  name_of: fn(Period) -> Text,
) -> Text {
  rows = activity.rows(max_age)
  age_count = rows.first()?.by_age.size else 0  // The earliest cohort has the longest row.

  var heading: List<Text> = ["cohort", "size"], averages: List<Text> = ["average", ""]
  for age in 0..age_count {
    heading.push("age {age}")
    averages.push(activity.average_retention(age).map(percent) else "-")
  }

  var lines: List<List<Text>> = [heading]
  for row in rows {
    lines.push([name_of(row.cohort), "{row.size}"] + row.by_age.map(percent))
  }

  if not rows.is_empty() { lines.push(averages) }
  aligned(lines)
}

// Returns a line of gains and losses for each period from `first` to `last`. A * marks a period
// that isn't finished.
pub fn breakdown<K: Key + Copy + Owned>(
  activity: Table<K>,
  first: Period,
  last: Period,
  name_of: fn(Period) -> Text,
) -> Text {
  var lines: List<List<Text>> = [
    ["period", "active", "new", "continuing", "returning", "lapsed", "net"],
  ]
  for period in first..=last {
    keys = activity.breakdown(period)
    name = name_of(period) + unfinished_mark(keys.is_finished)
    counts = [
      keys.active,
      keys.new,
      keys.continuing,
      keys.returning,
      keys.lapsed,
      keys.net_change(),
    ]
    lines.push([name] + counts.map(count => "{count}"))
  }

  aligned(lines)
}

fn percent(cell: Retention) -> Text {
  tenths = tenths_of_percent(cell)
  "{unfinished_mark(cell.is_finished)}{tenths / 10}.{tenths % 10}%"
}

fn tenths_of_percent(cell: Retention) -> Int {
  // It's the nearest tenth, and of two that are as near, the even one.
  spec twice_error = 2 * (result * cell.size - 1000 * cell.retained)
  claim -cell.size <= twice_error <= cell.size
  claim if twice_error == cell.size or twice_error == -cell.size { result % 2 == 0 }

  // No share prints as negative, or as more than 100%.
  claim 0 <= result <= 1000

  cell.retained.mul_div(1000, cell.size, :half_even) else panic("a share is at most 100%")
}

fn unfinished_mark(is_finished: Bool) -> Str {
  if is_finished { "" } else { "*" }
}

// The first line is the heading, and every column but the first holds numbers.
fn aligned(lines: [List<Text>]) -> Text {
  require not lines.is_empty()

  alignments =
    List.filled_by(lines[0].size, column => if column == 0 { Align.left } else { Align.right })
  unicode.format_table(lines, alignments)
}
