#!/bin/sh
# With a kind of key that the package has never seen, a user can release a program, and can prove
# that their calls never panic, and that an unfinished period changes no average. Run this from the
# package's folder.
#
# A release checks the package's generic code again, so a change can pass the package's own proofs
# and still stop every user's release.
set -eu

package=$PWD
work=$(mktemp -d)
trap 'rm -rf "$work"' EXIT
stet new "$work/user" tool empty > /dev/null
cd "$work/user"

stet add "$package" local/cohorts

cat > src/main.stet <<'END'
import local/cohorts { Choice, Event, NamedEvent, Table, unnamed }
import local/cohorts/report

type Plan = free | paid(Int)
data Account { id: u32, plan: Plan, tags: List<Text> }

fn keeps_average(edit activity: Table<Account>, account: Account) -> Bool {
  claim if not (old activity).is_finished(3) { result }

  before = activity.average_retention(1)
  activity.record(account, 3)
  activity.average_retention(1) == before
}

fn main() {
  claim never panics

  free = Account { id: 1, plan: :free, tags: [] }
  paid = Account { id: 1, plan: :paid(5), tags: ["trial"] }
  var activity = Table<Account>.new()
  activity.record_all([Event { key: free, period: 2 }, Event { key: paid, period: 2 }])
  activity.record(paid, 1)
  activity.finish_through(2)

  Console.print(report.retention(activity, 1, period => "{period}"))
  Console.print(report.breakdown(activity, 2, 2, period => "{period}"))
  Console.print("keys: {activity.key_count()}, rows: {activity.rows(0).size}")
  Console.print("cohort: {activity.cohort_of(paid) else 0}, net: {activity.breakdown(3).net_change()}")
  Console.print("rate: {activity.retention(1, 1)?.rate() else 0.0}")
  Console.print("pooled: {activity.average_retention(0)?.size else 0}")
  Console.print("new: {activity.status_of(free, 2) == :new}, seen: {activity.was_active(free, 1)}")

  activity.record(paid, 1, "web")
  activity.record_all_named([NamedEvent { key: paid, period: 1, segment: "ads" }])
  Console.print(report.comparison(activity, 1))
  Console.print(report.retention(activity, 1, period => "{period}", Choice.of([unnamed])))
  Console.print("segment: {activity.segment_of(paid) else "?"} of {activity.segments().size}")

  Console.print(report.retention(activity, 1, period => "{period}", latest: 1))
  Console.print(report.comparison(activity, 1, latest: 1))
  Console.print("recent: {activity.average_retention(0, latest: 1)?.size else 0}")
  Console.print("kept: {keeps_average(edit activity, paid)}")
}
END
stet fmt
stet release
out/main > "$work/printed"
diff - "$work/printed" <<'END'
cohort   size   age 0   age 1
1           1  100.0%  100.0%
2           1  100.0%
average        100.0%  100.0%

period  active  new  continuing  returning  lapsed  net
2            2    1           1          0       0    1

keys: 2, rows: 2
cohort: 1, net: -2
rate: 1
pooled: 2
new: true, seen: false
segment  keys   age 0   age 1
ads         1  100.0%  100.0%
(none)      1  100.0%       -
all         2  100.0%  100.0%

cohort   size   age 0
2           1  100.0%
average        100.0%

segment: ads of 2
cohort  size   age 0   age 1
1          1  100.0%  100.0%
2          1  100.0%
last 1        100.0%  100.0%

segment  keys   age 0   age 1
ads         1       -  100.0%
(none)      1  100.0%       -
all         2  100.0%  100.0%

recent: 1
kept: true
END
