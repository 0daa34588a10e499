#!/bin/sh
# A package that's built on this one can be added to a new project, as this one can. Run this from
# the package's folder.
set -eu

package=$PWD
work=$(mktemp -d)
trap 'rm -rf "$work"' EXIT

cd "$work"
stet new churn package empty > /dev/null
cd churn
stet add "$package" local/cohorts > /dev/null 2>&1
cat > churn.stet <<'END'
pub module

import local/cohorts { Table }

pub fn count_one() -> Int {
  var activity = Table<Text>.new()
  activity.record("ann", 1)
  activity.key_count()
}
END

stet new "$work/user" tool empty > /dev/null
cd "$work/user"
if ! stet add "$work/churn" local/churn > "$work/added" 2>&1 ||
  grep -q -i -e panic -e unproved "$work/added"; then
  cat "$work/added"
  exit 1
fi

cat > src/main.stet <<'END'
import local/churn

fn main() { Console.print("{churn.count_one()}") }
END
[ "$(stet run)" = 1 ]
