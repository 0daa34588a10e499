#!/bin/sh
# An invalid period or age stops the program with no answer, even where an empty table would have no
# use for it. The number is read at run time, so that the build can't refuse it.
set -eu
. test/common.sh

build_program <<'END'
import cohorts { Table }
import cohorts/report

fn main() {
  [call, argument] = Env.args() else panic("give a call and a number")
  number = argument.to_int() else panic("give a number")
  var activity = Table<Text>.new()
  if call == "record" {
    activity.record("ann", number)
  } else if call == "finish_through" {
    activity.finish_through(number)
  } else if call == "average_retention" {
    Console.print("{activity.average_retention(number)?.size else 0}")
  } else if call == "rows" {
    Console.print("{activity.rows(number).size}")
  } else if call == "retention" {
    Console.print(report.retention(activity, number, period => "{period}"))
  } else if call == "comparison" {
    Console.print(report.comparison(activity, number))
  } else {
    panic("no such call")
  }

  Console.print("done")
}
END

status=0
while read -r call valid invalid; do
  # The call has to work with the nearest valid number, or its stopping would show nothing.
  "$work/main" "$call" "$valid" | grep -x done > /dev/null

  if "$work/main" "$call" "$invalid" > "$work/printed" 2> "$work/errors" ||
    [ -s "$work/printed" ] || ! grep -q 'not a valid' "$work/errors"; then
    cat "$work/printed" "$work/errors"
    echo "$call doesn't stop the program when it's given $invalid."
    status=1
  fi
done <<'END'
record             4611686018427387903   4611686018427387904
finish_through    -4611686018427387903  -4611686018427387904
average_retention  0                    -1
rows               0                    -1
retention          0                    -1
comparison         0                    -1
END
exit $status
