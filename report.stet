// Formats a Table as plain text, for a terminal or a log.
//
// No closure here reads the table or calls `percent`, and nor is `percent` passed by name. That
// would pass the gate, but users couldn't then add a package that's built on this one
// (slow/package-on-top.sh). So keep the loops, even where `map` would be shorter.

pub module

must not panic

import unicode { Align }

import ./cohorts {
  Age, Choice, CohortCount, Period, Retention, Row, Segment, Table, all_cohorts, unnamed,
}

const total_label = "all"
const unnamed_label = "(none)"

// Returns a line for each cohort, with a column for each age up to `max_age`, and then the
// averages. A * marks a period that isn't finished, and a - an age that has no average. With
// `latest`, each average pools only that many cohorts, and their line is labelled as in "last 3".
pub fn retention<K: Key + Copy + Owned>(
  activity: Table<K>,
  max_age: Age,
  name_of: fn(Period) -> Text,
  choice: Choice = :all,
  latest: CohortCount = all_cohorts,
) -> Text {
  rows = activity.rows(max_age, choice)
  age_count = count_ages(rows)
  var lines: List<List<Text>> = [heading("cohort", "size", age_count)]
  for row in rows {
    var line: List<Text> = [name_of(row.cohort), "{row.size}"]

    // `row.by_age.map(percent)` would stop users from adding a package that's built on this one.
    for cell in row.by_age { line.push(percent(cell)) }
    lines.push(line)
  }

  if not rows.is_empty() {
    label: Text = if latest == all_cohorts { "average" } else { "last {latest}" }
    lines.push(averages(label, "", activity, age_count, choice, latest))
  }

  aligned(lines)
}

// Returns a line of averages for each segment, and then "all" for the whole table, at the ages that
// `retention` has. The unnamed are shown as "(none)", and a name that could be mistaken for another
// label is quoted. With `latest`, each average pools only that many cohorts, which are the same on
// every line.
pub fn comparison<K: Key + Copy + Owned>(
  activity: Table<K>,
  max_age: Age,
  latest: CohortCount = all_cohorts,
) -> Text {
  age_count = count_ages(activity.rows(max_age))
  var lines: List<List<Text>> = [heading("segment", "keys", age_count)]
  for Segment { name, key_count } in activity.segments() {
    label = segment_label(name)
    lines.push(averages(label, "{key_count}", activity, age_count, Choice.of([name]), latest))
  }

  key_count = activity.key_count()
  if key_count > 0 {
    lines.push(averages(total_label, "{key_count}", activity, age_count, :all, latest))
  }

  aligned(lines)
}

// Returns a line of gains and losses for each period from `first` to `last`. A * marks a period
// that isn't finished.
pub fn breakdown<K: Key + Copy + Owned>(
  activity: Table<K>,
  first: Period,
  last: Period,
  name_of: fn(Period) -> Text,
  choice: Choice = :all,
) -> Text {
  var lines: List<List<Text>> = [
    ["period", "active", "new", "continuing", "returning", "lapsed", "net"],
  ]
  for period in first..=last {
    keys = activity.breakdown(period, choice)
    name = name_of(period) + unfinished_mark(keys.is_finished)
    counts = [
      keys.active,
      keys.new,
      keys.continuing,
      keys.returning,
      keys.lapsed,
      keys.net_change(),
    ]
    lines.push([name] + counts.map(count => "{count}"))
  }

  aligned(lines)
}

// Only a quoted label starts with a quote, and its escapes can be undone, so no two are the same.
fn segment_label(name: Str) -> Text {
  if name == unnamed { return unnamed_label }
  if not needs_quotes(name) { return name }

  var label = "\""
  for character in name.chars {
    if character.is_unsafe_to_print() {
      label.add("\\u\{{Int(character).hex(1)}\}")
    } else {
      if character is '"' | '\\' { label.push('\\') }
      label.push_char(character)
    }
  }

  label + "\""
}

// The characters that are unsafe to print are those that `format_table` would drop or replace.
fn needs_quotes(name: Str) -> Bool {
  name == total_label
    or name == unnamed_label
    or name.starts_with("\"")
    or unicode.trim(name) != name
    or name.chars.any(character => character.is_unsafe_to_print())
}

// The earliest cohort has the longest row.
fn count_ages(rows: [Row]) -> Size { rows.first()?.by_age.size else 0 }

fn heading(label: Str, size: Str, age_count: Size) -> List<Text> {
  var line: List<Text> = [label, size]
  for age in 0..age_count { line.push("age {age}") }
  line
}

fn averages<K: Key + Copy + Owned>(
  label: Str,
  size: Str,
  activity: Table<K>,
  age_count: Size,
  choice: Choice,
  latest: CohortCount,
) -> List<Text> {
  var line: List<Text> = [label, size]

  // `map`, on the list or on `average`, would stop users from adding a package that's built on this
  // one.
  for average in activity.average_retentions(age_count, choice, latest) {
    line.push(if average is some(cell) { percent(cell) } else { "-" })
  }

  line
}

fn percent(cell: Retention) -> Text {
  tenths = tenths_of_percent(cell)
  "{unfinished_mark(cell.is_finished)}{tenths / 10}.{tenths % 10}%"
}

fn tenths_of_percent(cell: Retention) -> Int {
  // It's the nearest tenth, and of two that are as near, the even one.
  spec twice_error = 2 * (result * cell.size - 1000 * cell.retained)
  claim -cell.size <= twice_error <= cell.size
  claim if twice_error == cell.size or twice_error == -cell.size { result % 2 == 0 }

  // No share prints as negative, or as more than 100%.
  claim 0 <= result <= 1000

  cell.retained.mul_div(1000, cell.size, :half_even) else panic("a share is at most 100%")
}

fn unfinished_mark(is_finished: Bool) -> Str {
  if is_finished { "" } else { "*" }
}

// The first line is the heading, and every column but the first holds numbers.
fn aligned(lines: [List<Text>]) -> Text {
  require not lines.is_empty()

  alignments =
    List.filled_by(lines[0].size, column => if column == 0 { Align.left } else { Align.right })
  unicode.format_table(lines, alignments)
}
