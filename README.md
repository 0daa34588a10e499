# cohorts

This Stet package answers the question "how many of one month's newcomers are still active later?"
You give it keys, such as subscribers or devices, with the periods in which they were active. It
groups them by their first period, which is called their cohort, and works out how many of each
cohort were active at each later age. It also breaks down each period's gains and losses.

## Making a retention table
Add the package to your project with `stet add PATH_TO_THIS_FOLDER local/cohorts`. Then record your
events, say which periods are finished, and print the reports. Events may repeat, and may arrive in
any order.

```stet
import local/cohorts { Table }
import local/cohorts/report

fn main() {
  var activity = Table<Text>.new()  // Keys can also be Ints, tuples or your own records.
  activity.record("ann", 1)
  activity.record("bob", 2)
  activity.record("cy", 2)
  activity.finish_through(2)  // Only finished periods count in the averages.
  activity.record("ann", 3)
  activity.record("bob", 1)  // This arrived late, and moves bob to cohort 1.

  Console.print(report.retention(activity, 12, period => "month {period}"))  // Up to age 12.
  Console.print(report.breakdown(activity, 1, 3, period => "month {period}"))  // Months 1 to 3.
  Console.print("Returning in month 3: {activity.breakdown(3).returning}")
}
```
```text
cohort   size   age 0  age 1   age 2
month 1     2  100.0%  50.0%  *50.0%
month 2     1  100.0%  *0.0%
average        100.0%  50.0%       -

period    active  new  continuing  returning  lapsed  net
month 1        2    2           0          0       0    2
month 2        2    1           1          0       1    0
month 3*       1    0           0          1       2   -1

Returning in month 3: 1
```
A `*` marks a period that isn't finished, and a `-` an age that has no average. An average pools its
cohorts' keys, so each key weighs the same. demo/main.stet is a longer example, with calendar
months.

A key is **new** in its first period, **continuing** if it was also active in the period before, and
**returning** if it's back after a gap. It's **lapsed** in the first period that it misses, and then
has no status until it returns.

## What to watch for
- **Number your periods consecutively,** as `year * 12 + month - 1` does, and not as 202612, 202701.
- **Check numbers from outside.** A `Period` is any Int strictly between -2^62 and 2^62. Passing
  another, or a negative age or number of cohorts, panics. `Period.of(n)`, `Age.of(n)` and
  `CohortCount.of(n)` give none for an invalid number, and a program that passes that on without
  handling it doesn't build.
- **Check a period from outside before you finish it.** One `finish_through` that's too far ahead
  lowers the averages for good. A finished period never reopens, and one with no events counts as a
  period in which nobody was retained.
- **Check `is_finished(period)` before you act on a lapse.** Until then, a key that just hasn't been
  seen yet counts as lapsed.
- **Give a `max_age` that you could show** to `rows`, `report.retention` and `report.comparison`.
  One event far in the future lengthens every row that far, and a huge one runs out of memory, which
  stops your program. The same goes for the range that you give `report.breakdown`.
- **Load a long log oldest first, or in one batch.** "Limits and costs" below says why.

## The calls
| Call | What it does |
|-|-|
| `record(key, period)`, `record(key, period, segment)` | Records one event. |
| `record_all(events)` | Records a list of `Event { key, period }`, which it sorts oldest first. |
| `record_all_named(events)` | Records a list of `NamedEvent { key, period, segment }`, where `segment` can be left out. |
| `finish_through(period)` | Marks that period and all earlier ones as finished. They still take late events. |
| `retention(cohort, age)` | Gives the cohort's `size`, how many were `retained` (active at that age), and their `rate()`. It's none for an empty cohort. |
| `rows(max_age)` | Gives the whole table, as far as `latest_period()` and `max_age`. |
| `average_retention(age)` | Pools the cohorts that have finished that age. It's none if no cohort has. |
| `breakdown(period)` | Counts the period's `active` keys and those of each status, and has their `net_change()`. |
| `cohort_of(key)`, `segment_of(key)`, `status_of(key, period)`, `was_active(key, period)` | Look up one key. |
| `cohorts()`, `segments()`, `key_count()`, `latest_period()`, `is_finished(period)` | Describe the table. |
| `report.retention`, `report.breakdown` | Format a table as text, with your names for the periods. |
| `report.comparison(table, max_age)` | Sets the segments' averages side by side, as text. |

## Segments and recent averages
An event may name a segment, such as a plan or a device model, and one table then answers for all of
them. An average can also be limited to the latest cohorts, to show how you're doing now.

```stet
import local/cohorts { Choice, Table, unnamed }
import local/cohorts/report

fn main() {
  var activity = Table<Text>.new()
  activity.record("ann", 1, "basic")
  activity.record("ann", 2, "pro")  // She upgraded, and still counts for the plan she started on.
  activity.record("bob", 1, "basic")
  activity.record("cy", 2, "pro")
  activity.record("cy", 3)
  activity.record("dee", 3)
  activity.finish_through(3)

  Console.print(report.comparison(activity, 1))
  Console.print(report.retention(activity, 1, period => "month {period}", latest: 1))
  choice = Choice.of(["pro", unnamed])
  Console.print("Pro or unnamed, and active in month 3: {activity.breakdown(3, choice).active}")
}
```
```text
segment  keys   age 0   age 1
basic       2  100.0%   50.0%
pro         1  100.0%  100.0%
(none)      1  100.0%       -
all         4  100.0%   66.7%

cohort   size   age 0   age 1
month 1     2  100.0%   50.0%
month 2     1  100.0%  100.0%
month 3     1  100.0%
last 1         100.0%  100.0%

Pro or unnamed, and active in month 3: 2
```

**A key's segment is the one named in its cohort's period,** and later names don't matter.
- A name is any text, compared exactly, so **trim your names.** "ads" and "ads " are two segments,
  and a name of one space, as from a blank field, beats any word.
- Of several names in that period, the first by Unicode code point wins, so "Web" beats "ads". Any
  name beats none. So a repeated event can still change the segment, even in a finished period.
- A key with no name there is in the segment `unnamed`, which is empty text. `segment_of` gives that
  for it, and none for an unknown key.
- When a late event moves a key to an earlier cohort, that period decides afresh, even if it names
  none. A key that changes segment takes its whole history along.
- `segments()` gives the `name` and `key_count` of each segment that has keys, in code point order
  with the unnamed last.

**To count only some segments,** pass `Choice.of(names)` after the required arguments of
`key_count`, `cohorts`, `retention`, `rows`, `average_retention`, `breakdown`, `report.retention` or
`report.breakdown`. Their keys are pooled. A name counts once however often it's given, one with no
keys adds nothing, and `Choice.of([])` counts no keys. Finished periods and the latest period are
always the whole table's.

**To average only the latest cohorts,** give `latest: n` to `average_retention`, `report.retention`
or `report.comparison`, after any choice.
- Each age pools the latest `n` cohorts that have finished it, or all of them if there are fewer. A
  period in which no key is new isn't a cohort. With no keys to pool, as when `n` is 0, there's no
  average.
- The latest cohorts are the whole table's, whatever segments you choose, so that a comparison's
  lines add up. A segment with no new keys in some of them pools fewer than `n` of its own rows, and
  one with none in any has no recent average.
- In a report, only the averages and their label change. Sizes still count every cohort.
- `latest: none` doesn't build. To pool every cohort, leave it out or pass `all_cohorts`, which is
  the largest Int and keeps the label "average". If your own optional's none means "no limit", write
  `latest: limit else all_cohorts`. Don't do that with `CohortCount.of(n)`, whose none means
  "invalid".

## What's proved and what's only tested
**These rules are proved.**
- Every event is kept, alone or in a batch, and none is made up. A repeat changes nothing, unless
  its name changes the key's segment. Only a key's first event adds one to `key_count()`.
- A key's cohort, segment and status follow the rules above, in whatever order its events arrived
  and however they were batched. An event moves no other key, and a batch moves no key more than
  once.
- `key_count()`, and every count in a breakdown, a row or an average, equals a fresh count of the
  keys, or of the chosen segments' keys. So names change no figure for the whole table, and the
  rules below hold for any choice. A cohort starts whole, and never retains more keys than it has.
- `segments()` lists just the segments that have keys, in order, each with a fresh count. However
  you split them into two choices, those choices' counts add up to the whole table's.
- New, continuing and returning keys add up to the active keys. Gains less losses are the change in
  active keys since the period before.
- An average pools exactly the cohorts that have finished its age, or the whole table's latest `n`
  of those. An `n` of 0 gives no average, and one that's at least the whole table's number of
  cohorts gives the same answer as leaving it out.
- An event in an unfinished period changes no average, recent or not. No event finishes a period,
  and a finished period never reopens.
- `rate()` is from 0 to 1, and is the share that was retained, apart from a float's rounding. The
  reports round a share to the nearest tenth of a percent, with ties to even.
- No call panics, in the table or the reports, for any key and any valid period, age or `latest`.

The proofs are checked for four types of key: Text, Int, `(Text, Int)`, and a record of a Text and
an Int. They assume the claims of Stet's standard library. They don't cover time, running out of
memory, or a panic in the function that you pass to name the periods.

**Your arguments are checked at run time.** An invalid period, age or `latest` panics, and so does a
`Retention` or a `Breakdown` of your own making that doesn't meet its `where`.

**The rest is only tested.**
- The reports' lines, columns and figures, and their use of your choice and your `latest`, are
  compared with examples and with a plain list of events. So are the table's answers, with Text,
  Int, tuple and record keys, and with segments for Int keys.
- A program gets no answer for an invalid period, age or `latest`, and no call takes an optional
  number.
- No two segments get the same label in a comparison, and none gets the total's.
- The order of names, which is proved by Stet's `<` on text, is the order of code points.
- A long batch of consecutive periods is quick in any order, as is one with many names for a key. No
  count visits the keys, and no choice makes a retention report slow. A bitmap stays short, and a
  segment doesn't go on costing memory for keys that have left it.
- A new project can add the package with no warning of panics, finds no guard in it that would stop
  a release, and can run the examples above. Two scripts in slow/, which are run by hand, make a
  user's release, and add a package that's built on this one just as cleanly.

## Limits and costs
The times and sizes here were measured by hand.

**Memory.** A table lives in memory, so to restore one, record its events again. A key's bitmap is
one word for its first 64 periods, and grows only for later stretches of 64 in which it was active.
A name that has ever had a key stays in memory. A million Int keys with 14 million events took about
70 MB, and 2 to 3 seconds to record. A batch needs more, and those events with their names took 1.3
GB as one.

**Late events.** Moving a key to an earlier cohort or another segment takes time in proportion to
its active periods, and each older batch moves it again. A year of days for 10,000 keys took under a
second oldest first, and 22 seconds as a batch for each day, newest first. Once a key spans millions
of periods, even one batch is slow if it puts many stretches of 64 periods in front of many others.

**Many segments.** One answer for a choice takes time in proportion to the number of names in it,
and a recent average also sorts the table's cohorts. `rows` and `report.retention` add up the chosen
segments first if that's quicker, so use them in place of a loop over cohorts or ages. A comparison
has averages for every segment, and one of 1,000 segments over 1,095 days, to age 365, took 5
seconds.

**Labels.** A comparison calls the unnamed segment `(none)` and the whole table `all`. It shows a
name in double quotes if it's one of those two, starts or ends with white space, starts with a
double quote, or holds a character that isn't safe to print, such as a control character or a mark
of text direction. Such a character is written as its code point, as in `"ads\u{200e}"`, and inside
the quotes a double quote or a backslash gets a backslash before it. Letters that merely look alike,
such as a Latin and a Cyrillic "a", aren't marked. Everything but the label uses the name itself.

**Your own proofs.** `stet add` checks the proof that the package never panics, and your first
`stet prove` or `stet release` proves its arithmetic again for each type of key that you use. Each
can take a minute for one type, and the second may save a few files in your proofs/found/. To rule
out panics in your own calls, write `claim never panics` on the function that makes them. A
`must not panic` in your file is refused, since Stet doesn't use this package's proofs for it.

**Python.** A package that exports calls to Python can't use this one's `Period` or `Age` in them.
It has to declare its own types, with the same ranges.
