// How a comparison shows a segment's name.
import cohorts { Choice, Table }
import cohorts/report

test "names that would look alike are told apart" {
  names: List<Text> = ["ads", "ads ", "ads\u{200e}", " ", "all", ""]
  var activity = Table<Int>.new()
  for key, name in names { activity.record(key, 1, name) }
  activity.finish_through(1)
  expect report.comparison(activity, 0).lines() == [
    `segment        keys   age 0`,
    `" "               1  100.0%`,
    `ads               1  100.0%`,
    `"ads "            1  100.0%`,
    `"ads\u{200e}"     1  100.0%`,
    `"all"             1  100.0%`,
    `(none)            1  100.0%`,
    `all               6  100.0%`,
  ]

  // Everything else uses the names themselves.
  expect activity.segments().map(segment => segment.name)
    == [" ", "ads", "ads ", "ads\u{200e}", "all", ""]
  for key, name in names {
    expect activity.segment_of(key) == name and activity.key_count(Choice.of([name])) == 1
  }
}

// Returns what a reader sees before the first segment's figures.
fn label_of(name: Str) -> Text {
  var activity = Table<Int>.new()
  activity.record(1, 1, name)
  lines = report.comparison(activity, 0).lines()
  expect lines.size == 3
  label = lines[1].strip_suffix("1      -") else panic("a line ends with its figures")
  label.trim_end()
}

test label_of {
  "a\nb"        => `"a\u{a}b"`
  "a\tb"        => `"a\u{9}b"`
  `"ads"`       => `"\"ads\""`
  `a\b `        => `"a\\b "`
  "(none)"      => `"(none)"`
  "paid search" => "paid search"
  "All"         => "All"
  "café"        => "café"
  `a\b`         => `a\b`
  `6" tablet`   => `6" tablet`
  // White space that isn't ASCII needs quotes too, but it's shown as it is.
  "\u{a0}ads"   => "\"\u{a0}ads\""
  "ads\u{3000}" => "\"ads\u{3000}\""
  "a\u{a0}b"    => "a\u{a0}b"
  "a\u{fffd}b"  => "a\u{fffd}b"
  "\u{0}"       => `"\u{0}"`
  "a\u{10fe80}" => `"a\u{10fe80}"`
}
