#!/bin/sh
# A million keys in 200 segments over 24 periods is ordinary use, so this runs that in a real build.
set -eu
. test/common.sh

# A key is active in every period, or in every second, third or fourth, and all the keys of one
# segment are alike. So the figures below were worked out by hand.
build_program <<'END'
import cohorts { Choice, Table }
import cohorts/report

fn main() {
  names = List.filled_by(200, at => "model {at.zero_pad(3)}")
  var activity = Table<Int>.new()
  for period in 0..24 {
    for key in 0..1_000_000 {
      if period % (key % 4 + 1) == 0 { activity.record(key, period, names[(key + 1) % 200]) }
    }
  }

  // Every key now changes segment, with its whole history, and those of model 199 lose their name.
  for key in 0..1_000_000 {
    activity.record(key, -1, if key % 200 == 199 { "" } else { names[key % 200][..] })
  }

  activity.finish_through(22)
  lines = report.comparison(activity, 24).lines().map(line => line.words().list().last_items(4).join(" "))
  for at in [0, 1, 2, 3, 200, 201] { Console.print(lines[at]) }
  Console.print("{lines.size} lines, and {activity.key_count(Choice.of(names))} named keys")
  Console.print(report.breakdown(activity, 2, 3, period => "{period}", Choice.of(names[..2])))

  // A later cohort has finished ages 0 to 2, and only its keys in every fourth segment came back.
  for key in 1_000_000..1_001_000 {
    activity.record(key, 20, names[key % 200])
    if key % 4 == 0 { activity.record(key, 21) }
  }

  recent = report.comparison(activity, 3, latest: 1).lines()
  for at in [0, 1, 3, 202] { Console.print(recent[at]) }
}
END

expect_output <<'END'
age 23 age 24
100.0% 100.0% 100.0% -
100.0% 0.0% 100.0% -
0.0% 100.0% 0.0% -
100.0% 0.0% 0.0% -
75.0% 50.0% 50.0% -
202 lines, and 995000 named keys
period  active  new  continuing  returning  lapsed    net
2        10000    0        5000       5000       0   5000
3         5000    0        5000          0    5000  -5000

segment       keys   age 0   age 1  age 2   age 3
model 000     5005  100.0%  100.0%   0.0%  100.0%
model 002     5005  100.0%    0.0%   0.0%    0.0%
all        1001000  100.0%   25.0%   0.0%   50.0%
END
