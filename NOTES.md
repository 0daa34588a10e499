# Notes

N is the number of latest cohorts that an average pools, which a caller passes as `latest`.

## Rules that must always hold
1. A key counts once in a period, however often it was active there, and no event is lost.
2. New, continuing and returning keys add up exactly to a period's active keys, and its gains less
   its losses are the change in active keys since the period before.
3. A key is in one cohort, that of its earliest period. The same events give the same cohorts,
   segments and figures, in any order and however they're batched.
4. Every count is what you'd get by counting the keys again. So a key that moves leaves nothing
   behind, no cohort retains more keys than it has, and an average is exactly the retained keys of
   the cohorts that it pools, out of their sizes. This, like every rule for the whole table, holds
   for any choice of segments.
5. Every key is in exactly one segment, so each count, added over all segments, is exactly the whole
   table's. Naming segments changes no figure for the whole table.
6. An unfinished period has no effect on a retention average.
7. When N is at least the table's number of cohorts, every average is exactly the one without N.
8. A batch moves no key more than once, to another cohort or another segment, however it's ordered.
9. No key, and no valid period, age or N, makes the table or a report panic.
10. An invalid N never gives an average. A program that passes one is refused, or stops.
11. Two different segments never get the same text as their label, and none gets that of the total.

## Other rules
- The latest period is the last that has an event or is finished.
- A choice's retention report has as many ages as its own earliest cohort's row. A comparison has
  the ages of the whole table's retention report.
- A comparison's lines are in the order of the segments' names, and not of their labels.
- Given N, the retention report labels its averages "last N", even if there are fewer cohorts. A
  report with no rows has no line of averages.
- With a million keys in 1,000 segments, a retention report takes a few seconds at most, for any
  choice.
- Segments may cost a program that names none 12% in recording time, and 8 bytes a key.
- A log that comes newest first, in pieces, may take time that grows with the square of a key's
  active periods, since the table is up to date after every call.
- No table is refused for its size, and a key's bitmap has no limit on its length.
