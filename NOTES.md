# Notes

## Open questions about the spec
None.

## Rules that must always hold
1. A key counts once in a period, however often it was active there, and no event is lost.
2. New, continuing and returning keys add up exactly to a period's active keys.
3. A key is in one cohort, that of its earliest period, in whatever order its events arrived.
4. Every count is what you'd get by counting the keys again, so a key that moves leaves nothing
   behind, and no cohort retains more keys than it has.
5. An unfinished period has no effect on a retention average.
6. A period's gains less its losses are the change in active keys since the period before.
7. No key, and no valid period, age or N, makes the table or a report panic.
8. A batch moves no key more than once, to another cohort or another segment, however it's ordered.
9. Every key is in exactly one segment, so each count, added over all segments, is exactly the whole
   table's. Naming segments changes no figure for the whole table.
10. The same events give the same segments and figures, in any order and however they're batched.
11. Every rule that holds for the whole table holds for any choice of segments.
12. A recent average is exactly the retained keys of the cohorts that it pools, out of their sizes.
13. When N is at least the table's number of cohorts, every average is exactly the one without N.
14. An invalid N never gives an average. A program that passes one is refused, or stops.
15. Two different segments never get the same text as their label, and none gets that of the total.

## Other rules
These eight were open questions, and the owner has settled them.
- A period is finished when the caller says so, with `finish_through`, and never because of an event.
- A finished period still takes events, so a finished figure can be corrected.
- In a retention average each key weighs the same. It isn't the mean of the cohorts' percentages.
- A key is lapsed only in the first period that it misses, and then has no status until it returns.
- A key can lapse in an unfinished period. A breakdown is marked as unfinished, but the answer of
  `status_of` isn't.
- No table is refused for its size. The caller's `max_age` or range of periods decides that, and one
  that's too large for memory stops the program.
- A log that comes newest first, in pieces, may load slowly, in time that grows with the square of a
  key's active periods. The table is up to date after every call.
- A bitmap has no limit on its length. One word holds a key's first 64 periods, and the others are in
  a sorted list, which may be slow to fill from the front once a key spans millions of periods.

On periods and reports:
- A finished period with no events counts in the averages, as one in which nobody was retained.
- A finished period never reopens: finishing an earlier one changes nothing.
- The latest period is the last that has an event or is finished. So one event far in the future
  lengthens every row as far as `max_age`, with unfinished cells, but changes no average.
- Text reports round to a tenth of a percent, with ties to even, so 99.96% prints as 100.0%.

On segments:
- A key's segment is the name given in its cohort's period, compared exactly. Of several, the first
  by code point wins, and any name beats none, even in a repeated event or a finished period.
- A key that moves to an earlier cohort takes that period's name, even if it has none. A key that
  changes segment takes its whole history along.
- The unnamed segment is called by empty text, in events, in answers and in choices. It's listed
  last. A segment with no keys isn't listed.
- A choice pools its segments' keys. A segment chosen twice counts once, one with no keys adds
  nothing, and choosing none counts no keys.
- Finished periods and the latest period are the whole table's, whatever is chosen. A choice's
  retention report has as many ages as its own earliest cohort's row.
- The comparison has the ages of the whole table's retention report. Its "(none)" and "all" are only
  labels, so a segment with one of those names has its own line, in quotes. Lines are in the order of
  the names, and not of the labels.
- A name that has had a key stays in memory, but a segment doesn't go on costing memory for keys that
  have left it, whether or not others remain.
- With a million keys in 1,000 segments, a retention report takes a few seconds at most, for any
  choice.
- The owner accepts what segments cost a program that names none: 12% in recording time, and 8 bytes
  a key.

On recent averages:
- Given N, an average pools the latest N cohorts that have finished its age, or all that have if
  they're fewer. A period in which no key is new isn't a cohort. With no keys to pool, as when N is
  0, there's no average. A negative N is invalid, as a negative age is.
- The owner has settled that the latest N cohorts are the whole table's, whatever is chosen, even
  where that leaves a quiet segment with no recent average.
- N changes only the averages in a report, and the retention report's label "average" to "last N",
  even if there are fewer cohorts. A report with no rows still has no such line. The largest possible
  N counts as leaving it out, label included.

On adding the package:
- A package that's built on this one can be added to a project with no errors, as this one can.
