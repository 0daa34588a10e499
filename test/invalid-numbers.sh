#!/bin/sh
# A program that passes an invalid number gets no answer: it's refused, or it stops.
set -eu
. test/common.sh

# Runs a program that prints the call $1, with $2 in place of its N, and gives it the number $3.
answer() {
  cat > "$work/main.stet" <<END
import cohorts
import cohorts/report

fn main() {
  [argument] = Env.args() else panic("give a number")
  outside = argument.to_int() else panic("give a number")
  var activity = cohorts.Table<Text>.new()
  activity.record("ann", 1, "ads")
  activity.finish_through(2)
  Console.print($(echo "$1" | sed "s/N/$2/"))
}
END
  stet run "$work/main.stet" -- "$3" 2> "$work/errors"
}

status=0

# Period.of, Age.of and CohortCount.of give none for an invalid number. Only a parameter or a field
# that's optional could take that unchecked, so the interface has none. Results may be optional.
stet doc cohorts.stet report.stet --quiet > "$work/interface"
grep -q '^pub fn comparison' "$work/interface"
if grep -E '^pub (fn|data) ' "$work/interface" | sed 's/ -> [^,()]*$//' | grep '?'; then
  echo "Those would take an invalid number's none for a value."
  status=1
fi

while read -r call; do
  # The program has to work with a valid number, or its failures below would show nothing.
  answer "$call" outside 2 | grep -q . || { cat "$work/errors"; exit 1; }

  for passed in outside 'cohorts.CohortCount.of(outside)'; do
    if answer "$call" "$passed" -1 > "$work/printed" || [ -s "$work/printed" ]; then
      echo "$call answers when N is $passed, and that's -1."
      status=1
    fi
  done
done <<'END'
"{activity.average_retention(1, latest: N)?.size else 0}"
report.retention(activity, 1, period => "{period}", latest: N)
report.comparison(activity, 1, latest: N)
END
exit $status
