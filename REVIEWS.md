# Reviews

## 2027-01-07, after recent averages (877f618)
**No bug found.** What I tried, from callers that aren't committed:
- 6,000 random tables against a separate model in Python, with single events, both kinds of batch
  and `finish_through` mixed. All 588,000 answers agreed: cells, averages, and the three reports
  character for character. They covered choices, N from 0 to the largest, late events that make or
  empty a cohort, the ends of the range of periods, the edges of a bitmap's words, and odd names.
- Programs written for the package before N: a report or an average passed as a function, a report
  stored in a record, and a caller's own claims about an average. They still build, answer and prove
  as before, and the times without N were alike in single runs.
- A negative N, which panics, even on an empty table. List and optional keys, a copied table, and
  names with control characters.
- A million keys, with up to 26,280 cohorts or 20,000 segments. Also a segment for each of 100,000
  keys, keys and periods that are multiples of large powers of two, and a batch that runs newest
  first.

**For the owner to decide.** Each of these could hurt a user, though none breaks a rule.
1. **A negative N can give the all-time average with no warning.** README.md says to check a number
   from outside with `CohortCount.of(n)`. That's none for a negative number, and `latest` takes none
   to mean no limit. So on the ticket's table, `average_retention(1, latest: CohortCount.of(-1))`
   builds and gives 5 of 7, and the comparison shows all-time figures with nothing to say so.
   `Age.of(n)` can't be passed unchecked like that, as an age isn't optional. README.md now warns
   of it.
2. **A quiet segment has no recent average,** which is the open question in NOTES.md. Add jo to the
   ticket's table, in segment "shop" and active in periods 1 and 2. The retention report for "shop"
   with N = 2 shows a finished row of 100.0% and 100.0%, and under it "last 2" with "-" at both
   ages. Someone who wants a channel's own last four cohorts still has to pool them by hand.
3. **A wide choice makes a large report slow.** Take a million keys in 1,000 segments, over 1,095
   daily cohorts, with a greatest age of 365. The retention report took 36 ms for the whole table,
   and 101 s for all the segments but one, though recording every event took under 2 s. The
   comparison took 16 s. README.md says that the time grows with the number of names, but only
   gives times for 24 cohorts.
