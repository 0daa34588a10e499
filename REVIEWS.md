# Reviews

## 2027-01-07, after recent averages (877f618)
**No bug found.** What I tried, from callers that aren't committed:
- 6,000 random tables against a separate model in Python, with single events, both kinds of batch
  and `finish_through` mixed. All 588,000 answers agreed: cells, averages, and the three reports
  character for character. They covered choices, N from 0 to the largest, late events that make or
  empty a cohort, the ends of the range of periods, the edges of a bitmap's words, and odd names.
- Programs written for the package before N: a report or an average passed as a function, a report
  stored in a record, and a caller's own claims about an average. They still build, answer and prove
  as before, and the times without N were alike in single runs.
- A negative N, which panics, even on an empty table. List and optional keys, a copied table, and
  names with control characters.
- A million keys, with up to 26,280 cohorts or 20,000 segments. Also a segment for each of 100,000
  keys, keys and periods that are multiples of large powers of two, and a batch that runs newest
  first.

**For the owner to decide.** Each of these could hurt a user, though none breaks a rule.
1. **A negative N can give the all-time average with no warning.** README.md says to check a number
   from outside with `CohortCount.of(n)`. That's none for a negative number, and `latest` takes none
   to mean no limit. So on the ticket's table, `average_retention(1, latest: CohortCount.of(-1))`
   builds and gives 5 of 7, and the comparison shows all-time figures with nothing to say so.
   `Age.of(n)` can't be passed unchecked like that, as an age isn't optional. README.md now warns
   of it.
2. **A quiet segment has no recent average,** which is the open question in NOTES.md. Add jo to the
   ticket's table, in segment "shop" and active in periods 1 and 2. The retention report for "shop"
   with N = 2 shows a finished row of 100.0% and 100.0%, and under it "last 2" with "-" at both
   ages. Someone who wants a channel's own last four cohorts still has to pool them by hand.
3. **A wide choice makes a large report slow.** Take a million keys in 1,000 segments, over 1,095
   daily cohorts, with a greatest age of 365. The retention report took 36 ms for the whole table,
   and 101 s for all the segments but one, though recording every event took under 2 s. The
   comparison took 16 s. README.md says that the time grows with the number of names, but only
   gives times for 24 cohorts.

## 2027-01-07, a second look (835870d)
**No bug found.** I looked where the review above didn't, from callers that aren't committed:
- Twenty types of key, among them variants, trees, UUIDs, dates, decimals, byte arrays and an empty
  record. Each gave the same reports as Int keys, in a development build, a plain one and a user's
  release. That release took under 7 minutes. `stet prove deps` passes in a user's project too.
- The package inside another, called from JavaScript, Wasm and Python. In each, 1,500 random tables
  gave the figures of a separate model, with periods near 2^31, 2^32 and 2^53, and with names whose
  order by code point isn't their order in UTF-16.
- 84 batches of up to 300,000 events, against the same events one at a time. They were random,
  reversed, all tied or spread over the whole range of periods, and some were recorded twice.
- Eight tasks that share a table, a copy of a constant table, and a table's answers fed back into it.
- The gaps that README.md and NOTES.md name. Items 2 to 4 come from those.

**For the owner to decide.** None of these gives an answer that breaks a rule. The three above are
still open.
1. **Adding a package that's built on this one reports a failure.** Make a package that adds this
   one, with one `pub` function that makes a `Table<Text>`, records an event and returns
   `key_count()`. Its own release passes. But `stet add` of it in a new project exits with 3 and
   "NOT READY", after ten `unproved` errors in this package's files that say "Its author needs to fix
   it". It's installed anyway, and the project then builds, proves, releases and answers correctly.
   But it would stop a script, and put a user off. Adding this package directly passes, and that's
   all that's tested. I didn't find out whether the fault is this package's or Stet's.
2. **A log that comes newest first can take gigabytes, if its names change over time.** Record 100
   keys on each of 1,095 days, one event at a time, named `"build {day} of model {key % 20}"`. Oldest
   first, those 109,500 events took 5 MB. Newest first, they took 3.0 GB, and ended with as many
   segments, 20. Doubling the days took four times the memory, and with one name a day it took 146
   MB. README.md warns of the time, and says that a name stays in memory, but here that's about 135
   KB for each name that has no keys left.
3. **One wrong `finish_through` spoils the averages for good.** On the ticket's table, call
   `finish_through(50)` and then `finish_through(5)`. The age 2 average falls from 60.0% to 44.4%, or
   to 25.0% with N = 2, and nothing in the comparison shows why. The only cure is to record every
   event again in a new table. NOTES.md has both rules behind this, but README.md doesn't warn that a
   date from outside needs checking here, as it does for `max_age`.
4. **Different segments can look alike in a comparison.** "ads", "ads " and "ads\u{200e}" are three
   lines that all read `ads`. And a name of one space, as from a blank field, beats any word. So on
   the ticket's table, `record("ann", 1, " ")` moves ann from "ads" to a line with no label.
5. **`Period` and `Age` can't be in a function that's exported to Python.** A package that wraps this
   one, with `export fn Churn.finish(edit self, period: Period)`, is refused by `--lib python`,
   because Period "isn't pub, or is in a private module". It builds for JavaScript and Wasm, and for
   Python once it declares its own types with the same ranges.
