#!/bin/sh
# A package that's built on this one can be added to a new project, as this one can. Run this from
# the package's folder.
set -eu

package=$PWD
work=$(mktemp -d)
trap 'rm -rf "$work"' EXIT

cd "$work"
stet new churn package empty > /dev/null
(cd churn && stet add "$package" local/cohorts > /dev/null 2>&1)

# Adds the package on top to a new project, with the code that's on standard input.
status=0
add_on_top() {
  cat > churn/churn.stet
  rm -rf user
  stet new user tool empty > /dev/null
  if ! (cd user && stet add ../churn local/churn) > added 2>&1 ||
    grep -q -i -e panic -e unproved added; then
    cat added
    echo "A package that $1 can't be added cleanly."
    status=1
  fi
}

# What's checked depends on what the package on top reaches. So this tries all of this one, by
# proved.stet's list of calls, and then none of it.
{
  cat <<'END'
pub module

import local/cohorts { Age, Event, NamedEvent, Period, Table }
import local/cohorts/report

fn number_of(period: Period) -> Text { "{period}" }

pub fn call_everything(key: Text, other: Text, period: Period, age: Age) {
  var activity = Table<Text>.new()
END
  sed -n '/^fn call_everything/,/^}/p' "$package/proved.stet" | grep -E '^  (_ = )?(activity|report)\.'
  echo '}'
} > everything
grep -q 'report\.comparison' everything
add_on_top "calls everything" < everything

add_on_top "calls nothing" <<'END'
pub module

import local/cohorts
import local/cohorts/report

pub fn next(period: cohorts.Period) -> Int { period + 1 }
END

add_on_top "records one event" <<'END'
pub module

import local/cohorts { Table }

pub fn count_one() -> Int {
  var activity = Table<Text>.new()
  activity.record("ann", 1)
  activity.key_count()
}
END

cd user
cat > src/main.stet <<'END'
import local/churn

fn main() { Console.print("{churn.count_one()}") }
END
[ "$(stet run)" = 1 ]
exit $status
