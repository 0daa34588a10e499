# cohorts

A Stet package that answers "how many of one month's newcomers are still active later?" You feed it
keys, such as subscribers or devices, with the periods in which they were active. It gives you
retention by cohort (a key's first period) and age, and each period's gains and losses, for all keys
or by segment. Events may repeat, and may arrive in any order.

Add it to your project with `stet add PATH_TO_THIS_FOLDER local/cohorts`.

```stet
import local/cohorts { Table }
import local/cohorts/report

fn main() {
  var activity = Table<Text>.new()  // Keys can also be Ints, tuples or your own records.
  activity.record("ann", 1)
  activity.record("bob", 2)
  activity.record("cy", 2)
  activity.finish_through(2)  // Only finished periods count in the averages.
  activity.record("ann", 3)
  activity.record("bob", 1)  // This arrived late, and moves bob to cohort 1.

  Console.print(report.retention(activity, 12, period => "month {period}"))
  Console.print("Returning in month 3: {activity.breakdown(3).returning}")
}
```
```text
cohort   size   age 0  age 1   age 2
month 1     2  100.0%  50.0%  *50.0%
month 2     1  100.0%  *0.0%
average        100.0%  50.0%       -

Returning in month 3: 1
```
A `*` marks a period that isn't finished. demo/main.stet is a longer example, with calendar months.

**Number your periods consecutively,** as `year * 12 + month - 1` does, and not as 202612, 202701.
A `Period` is any Int strictly between -2^62 and 2^62. Passing another, or a negative age or number
of cohorts, panics, so check a number from outside with `Period.of(n)`, `Age.of(n)` or
`CohortCount.of(n)`. Each gives none for an invalid number, and a program that passes that on
without handling it doesn't build.

| Call | What it does |
|-|-|
| `record(key, period)`, `record(key, period, segment)` | Records one event. |
| `record_all(events)` | Records a list of `Event { key, period }`, oldest first. |
| `record_all_named(events)` | Records a list of `NamedEvent { key, period, segment }`, where `segment` can be left out. |
| `finish_through(period)` | Marks that period and all earlier ones as finished. They still take late events. |
| `retention(cohort, age)` | Gives the cohort's `size`, how many were `retained` (active at that age), and their `rate()`. It's none for an empty cohort. |
| `rows(max_age)` | Gives the whole table, as far as `latest_period()` and `max_age`. |
| `average_retention(age)` | Pools the cohorts that have finished that age, so each key weighs the same. It's none if no cohort has. |
| `average_retention(age, latest: n)` | Pools only the latest `n` of those cohorts. |
| `breakdown(period)` | Counts the period's `active` keys and those of each status, and has their `net_change()`. |
| `cohort_of(key)`, `segment_of(key)`, `status_of(key, period)`, `was_active(key, period)` | Look up one key. |
| `cohorts()`, `segments()`, `key_count()`, `latest_period()`, `is_finished(period)` | Describe the table. |
| `report.retention`, `report.breakdown` | Format a table as text, with your names for the periods. |
| `report.comparison(table, max_age)` | Sets the segments' averages side by side, as text. |

| A key's status | Active in this period | Active in the one before | Active at any earlier time |
|-|-|-|-|
| new | yes | no | no |
| continuing | yes | yes | yes |
| returning | yes | no | yes |
| lapsed | no | yes | yes |

Until a period is finished, a key that just hasn't been seen yet counts as lapsed. So check
`is_finished(period)` before you act on that status.

## Segments
An event may name a segment, such as a plan, a channel or a device model. One table then answers for
all of them, and a customer who upgrades doesn't show as lapsed.

```stet
import local/cohorts { Choice, NamedEvent, Table, unnamed }
import local/cohorts/report

fn main() {
  var activity = Table<Text>.new()
  activity.record("ann", 1, "basic")
  activity.record("ann", 2, "pro")  // She upgraded, and still counts for the plan she started on.
  activity.record_all_named([
    NamedEvent { key: "bob", period: 1, segment: "basic" },
    NamedEvent { key: "cy", period: 1, segment: "pro" },
    NamedEvent { key: "cy", period: 2 },
    NamedEvent { key: "dee", period: 2 },
  ])
  activity.finish_through(2)

  Console.print(report.comparison(activity, 12))
  choice = Choice.of(["basic", unnamed])
  Console.print("Basic or unnamed, and active in month 2: {activity.breakdown(2, choice).active}")
}
```
```text
segment  keys   age 0   age 1
basic       2  100.0%   50.0%
pro         1  100.0%  100.0%
(none)      1  100.0%       -
all         4  100.0%   66.7%

Basic or unnamed, and active in month 2: 2
```

**A key's segment is the one named in its cohort's period.** A name is any text, compared exactly.
- Names in later periods don't matter.
- If that period has several, the first by Unicode code point wins, so "Web" beats "ads". Any name
  beats none. So an event that repeats a key and period adds no activity, but can still change the
  segment, even in a finished period.
- If it has none, the key is in the segment `unnamed`, which is empty text. That's what `segment_of`
  gives for it, whereas it gives none for an unknown key.
- When a late event moves a key to an earlier cohort, that period decides afresh, even if it names
  none. A key that changes segment takes its whole history along.

`segments()` gives the `name` and `key_count` of each segment that has keys, in code point order with
the unnamed last.

**Trim your names.** "ads" and "ads " are two segments, and a name of one space, as from a blank
field, beats any word.

**In a comparison, each segment has a label of its own.** A name is shown in double quotes if it
starts or ends with white space, starts with a double quote, is "all" or "(none)", or holds a
character that isn't safe to print, such as a control character or a mark of text direction. Inside
the quotes, such a character is written as its code point, as in `"ads\u{200e}"`, and a double quote
or a backslash gets a backslash before it. Letters that merely look alike, such as a Latin and a
Cyrillic "a", aren't marked. Everything but the label uses the name itself.

**To count only some segments,** pass `Choice.of(names)` after the required arguments of `key_count`,
`cohorts`, `retention`, `rows`, `average_retention`, `breakdown`, `report.retention` or
`report.breakdown`. Their keys are pooled, so each weighs the same. A name counts once however often
it's given, one with no keys adds nothing, and `Choice.of([])` counts no keys. Finished periods and
the latest period are always the whole table's.

## Recent averages
An average over all time hides how you're doing now. Give `latest: n` to `average_retention`,
`report.retention` or `report.comparison`, after any choice of segments, and each average pools only
the latest `n` cohorts that have finished its age.

```stet
import local/cohorts { Table }
import local/cohorts/report

fn main() {
  var activity = Table<Text>.new()
  for key in ["ann", "bob", "cy"] { activity.record(key, 1) }
  for key in ["dee", "eve"] { activity.record(key, 2) }
  activity.record("dee", 3)
  activity.record("fay", 4)
  for key in ["fay", "gus"] { activity.record(key, 5) }
  activity.finish_through(5)

  Console.print(report.retention(activity, 1, period => "month {period}", latest: 2))
  if activity.average_retention(1, latest: 2) is some(recent) {
    Console.print("Months 2 and 4 kept {recent.retained} of {recent.size}.")
  }
}
```
```text
cohort   size   age 0   age 1
month 1     3  100.0%    0.0%
month 2     2  100.0%   50.0%
month 4     1  100.0%  100.0%
month 5     1  100.0%
last 2         100.0%   66.7%

Months 2 and 4 kept 2 of 3.
```

- `n` counts cohorts, not periods. A period in which no key is new, like month 3, isn't a cohort.
- Each age has its own latest `n`. If fewer have finished that age, it pools those that have. With
  no keys to pool, as when `n` is 0, there's no average.
- **The latest cohorts are the whole table's, whatever segments you choose.** So a comparison's lines
  cover the same cohorts, and their counts add up to the table's. A segment with no new keys in some
  of them pools fewer than `n` of its own rows, and one with none in any has no recent average.
- `latest` isn't an optional, so `latest: none` doesn't build. To pool every cohort, leave it out or
  pass `all_cohorts`, which is the largest Int, and keeps the label "average". If you hold an optional
  whose none means "no limit", write `latest: limit else all_cohorts`. Don't do that with the result
  of `CohortCount.of(n)`, whose none means "invalid".
- In a report, only the averages and the label "average" change. Sizes and numbers of keys still
  count every cohort.

## What it costs
A key's bitmap is one word for its first 64 periods, and grows only for later stretches of 64 in
which it was active. No count has to visit the keys. In one run, 14 million events for a million Int
keys over 24 periods took 2.3 seconds and 70 MB. With those keys in 200 segments, they took 3.1
seconds and 72 MB, and the comparison took 4 ms. A recent average also sorts the table's cohorts, so
a comparison of 200 segments over 24 cohorts took 8 ms.

One answer for a choice takes time in proportion to the number of names in it. But `rows` and
`report.retention` first add up the chosen segments if that's quicker, so use them in place of a loop
over cohorts or ages. For a million keys in 1,000 segments over 1,095 days, a retention report to age
365 took 0.15 seconds for all the segments but one. A comparison has averages for every segment, and
took 5 seconds.

A name that has ever had a key stays in memory, but a segment gives back the room of keys that leave
it. Three years of days for 100 keys, recorded newest first under 21,900 names, took 19 MB.

**Load a long log oldest first, or in one batch.** Moving a key to an earlier cohort or another
segment takes time in proportion to its active periods, and each older batch moves it again. A year
of days for 10,000 keys took under a second in either of those ways, and 22 seconds as a batch for
each day, newest first. A batch takes memory, though: those 14 million events with their names took
1.3 GB as one.

A batch is also slow if it puts many stretches of 64 periods in front of many that a key already
has. That only shows once a key spans millions of periods: 100,000 in front of as many took 6
seconds.

A table lives in memory: to restore one, record its events again.

A row is as long as you let it be. If dates come from outside, give `rows`, `report.retention` and
`report.comparison` a `max_age` that you could show, since one event far in the future lengthens
every row that far, and a huge one runs out of memory, which stops your program. The same goes for
the range that you give `report.breakdown`.

`stet add` checks the proof that the package never panics, and your first `stet prove` or
`stet release` proves its arithmetic again for each type of key that you use. On four cores with an
empty cache, each took up to a minute with one type. The second may save a few files in your
proofs/found/.

## What's proved
- Every event is kept, alone or in a batch, and none is made up. A repeat changes nothing, unless its
  name changes the key's segment. A key's first event adds one to `key_count()`, and its others don't.
- A key's cohort is its earliest period, its segment follows the rules above, and its status is as
  the table above says, in whatever order its events arrived and however they were batched. An event
  moves no other key, and a batch moves no key more than once.
- `key_count()`, and every count in a breakdown, a row or an average, equals a fresh count of the
  keys, or of the chosen segments' keys. So names change no figure for the whole table, and the rules
  below hold for any choice. A cohort starts whole, and never retains more keys than it has.
- `segments()` lists just the segments that have keys, in order, each with a fresh count. However
  you split them into two choices, those choices' counts add up to the whole table's.
- New, continuing and returning keys add up to the active keys. Gains less losses are the change in
  active keys since the period before.
- An average pools exactly the cohorts that have finished its age.
- With `latest: n`, it pools exactly the latest `n` of those, or all of them if there are fewer.
  They're the whole table's latest, even for a choice. An `n` of 0 gives no average. An `n` that's
  at least the whole table's number of cohorts gives the same answer as leaving it out.
- An event in an unfinished period changes no average, recent or not. No event finishes a period, and
  a finished period never reopens.
- `rate()` is from 0 to 1, and is the share that was retained, apart from a float's rounding. The
  reports round a share to the nearest tenth of a percent, with ties to even.
- No call panics, in the table or the reports, for any key and any valid period, age or `latest`.

**Where the proofs stop**
- They're checked for four types of key: Text, Int, `(Text, Int)`, and a record of a Text and an
  Int. They assume the claims of Stet's standard library.
- They don't cover time, running out of memory, or a panic in the function that you pass to name
  the periods.
- To rule out panics in your own calls, write `claim never panics` on the function that makes them.
  A `must not panic` in your file is refused, since Stet doesn't use this package's proofs for it.

**Checked at run time:** that a period, an age or a `latest` that you pass is valid, and that a
`Retention` or a `Breakdown` that you make yourself meets its `where`. A failed check panics.

**Only tested**
- The text of the reports: which lines and columns they have, that they use your choice and your
  `latest`, which figure goes where, and how it's written. They're compared with examples, and with
  a plain list of events. So are the table's answers, with Text, Int, tuple and record keys, and
  with segments for Int keys.
- That a program gets no answer for a negative `latest`, and that no call takes an optional number.
- That no two segments get the same label in a comparison, and that none gets the total's.
- That the order of names, which is proved by Stet's `<` on text, is the order of code points.
- That one long batch of consecutive periods is quick in any order, as is one with many names for a
  key, that no count visits the keys, and that a bitmap stays short. Also that no choice makes a
  retention report slow. Scripts run a million keys in 200 and in 1,000 segments, but the times and
  the memory above were measured by hand.
- That a segment doesn't go on costing memory for keys that have left it.
- That a new project can add the package with no warning of panics, finds no guard in it that would
  stop a release, and can run the examples above. slow/user-release.sh, which is run by hand, makes
  a release with its own type of key.
- That a package that's built on this one can be added just as cleanly, by slow/package-on-top.sh,
  which is also run by hand.
