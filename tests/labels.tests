// How a comparison shows a segment's name.
import unicode

import cohorts { Choice, Table }
import cohorts/report

test "names that would look alike are told apart" {
  names: List<Text> = ["ads", "ads ", "ads\u{200e}", " ", "all", ""]
  var activity = Table<Int>.new()
  for key, name in names { activity.record(key, 1, name) }
  activity.finish_through(1)
  expect report.comparison(activity, 0).lines() == [
    `segment        keys   age 0`,
    `" "               1  100.0%`,
    `ads               1  100.0%`,
    `"ads "            1  100.0%`,
    `"ads\u{200e}"     1  100.0%`,
    `"all"             1  100.0%`,
    `(none)            1  100.0%`,
    `all               6  100.0%`,
  ]

  // Everything else uses the names themselves.
  expect activity.segments().map(segment => segment.name)
    == [" ", "ads", "ads ", "ads\u{200e}", "all", ""]
  for key, name in names {
    expect activity.segment_of(key) == name and activity.key_count(Choice.of([name])) == 1
  }
}

test "a segment that's named like a label is an ordinary one" {
  var activity = Table<Int>.new()
  for key, name in ["", "all", "all", "(none)", "(none)", "(none)"] {
    activity.record(key, 1, name)
  }

  activity.record(each(1, 2), 2)
  activity.finish_through(2)
  expect report.comparison(activity, 1).lines() == [
    `segment   keys   age 0  age 1`,
    `"(none)"     3  100.0%   0.0%`,
    `"all"        2  100.0%  50.0%`,
    `(none)       1  100.0%   0.0%`,
    `all          6  100.0%  16.7%`,
  ]
}

test "a name can't add a line to a comparison" {
  var activity = Table<Int>.new()
  activity.record(1, 1, "a\nall")
  expect report.comparison(activity, 0).lines()
    == [`segment      keys  age 0`, `"a\u{a}all"     1      -`, `all             1      -`]
}

// Returns what a reader sees before the first segment's figures.
fn label_of(name: Str) -> Text {
  var activity = Table<Int>.new()
  activity.record(1, 1, name)
  lines = report.comparison(activity, 0).lines()
  expect lines.size == 3
  label = lines[1].strip_suffix("1      -") else panic("a line ends with its figures")
  label.trim_end()
}

test label_of {
  "a\nb"        => `"a\u{a}b"`
  "a\tb"        => `"a\u{9}b"`
  `"ads"`       => `"\"ads\""`
  `a\b `        => `"a\\b "`
  "(none)"      => `"(none)"`
  "paid search" => "paid search"
  "All"         => "All"
  "café"        => "café"
  `a\b`         => `a\b`
  `6" tablet`   => `6" tablet`
  // White space that isn't ASCII needs quotes too, but it's shown as it is.
  "\u{a0}ads"   => "\"\u{a0}ads\""
  "ads\u{3000}" => "\"ads\u{3000}\""
  "a\u{a0}b"    => "a\u{a0}b"
  "a\u{fffd}b"  => "a\u{fffd}b"
  "\u{0}"       => `"\u{0}"`
  "a\u{10fe80}" => `"a\u{10fe80}"`
}

// Returns the name that a label stands for, or none for the total's. If every name can be read back
// from its label, then no two have the same one, and none has the total's.
fn read_back(label: Str) -> Text? {
  if label == "all" { return none }
  if label == "(none)" { return "" }
  quoted = label.strip_prefix(`"`) else return label
  var rest = try quoted.strip_suffix(`"`), name = ""
  loop {
    (plain, escaped) = rest.cut('\\')
    name.add(plain)
    rest = escaped else return name
    if rest.strip_prefix(`u{`) is some(code) {
      (digits, after) = code.cut('}')
      name.push_char(try Char.of(u32(try digits.parse_digits(16))))
      rest = try after
    } else {
      name.add(rest.first_bytes(1))
      rest = rest[1..]
    }
  }
}

const pieces: List<Text> = [
  "all",
  "(none)",
  "a",
  " ",
  "\u{a0}",
  "\n",
  "\u{200e}",
  "\u{fffd}",
  `"`,
  `\`,
  `u{a}`,
  `\u{200e}`,
]

fn expect_clear_label(name: Str) {
  label = label_of(name)
  expect read_back(label) == name

  // White space at an end couldn't be seen, and a name that needs no quotes gets none.
  expect unicode.trim(label) == label
  is_plain = unicode.format_table([[name]], []) == "{name}\n"
    and unicode.trim(name) == name
    and name is not "" | "all" | "(none)"
    and not name.starts_with(`"`)
  expect (label == name) == is_plain
}

test "any name can be read back from its label" (name: Text) { expect_clear_label(name) }

test "a name made of quotes, escapes and reserved labels can be read back from its label" {
  some_pieces = pieces + [""]
  for first in some_pieces {
    for second in some_pieces {
      for third in some_pieces { expect_clear_label(first + second + third) }
    }
  }
}

test "no character at all is lost from a label" {
  for first in 0..0x11_0000 by 1024 {
    var name = "a"
    for code in first..first + 1024 {
      if Char.of(u32(code)) is some(character) { name.push_char(character) }
    }

    expect read_back(label_of(name)) == name
  }
}
