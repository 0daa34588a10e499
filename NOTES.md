# Notes

## Open questions about the spec
- **When is a period finished?** The spec doesn't say. Here the caller says so, with
  `finish_through`. Guessing from the latest event would let one device with a wrong clock finish
  every period at once.
- **Does a finished period still take events?** Here it does, since a late event has to move its key
  to the right cohort. So a finished figure can still be corrected.
- **What is a retention average?** Here each key weighs the same, so a large cohort counts for more
  than a small one. It isn't the mean of the cohorts' percentages.
- **How long is a key lapsed?** Here only in the first period that it misses, so that lapsed keys
  are that period's losses. After that it has no status until it returns.
- **Can a key lapse in an unfinished period?** Here it can, so as a period opens, all of the last
  one's keys are lapsed. A breakdown is marked as unfinished, but the answer of `status_of` isn't.
  It could return none until the period is finished, and would then disagree with the breakdown.
- **Should a table too large for memory be refused?** Here it isn't, since any limit would be made
  up. The caller's `max_age` or range of periods decides the size. So `rows(Int.max_value())` stops
  the program if one event has a time in milliseconds for its period. The alternative is a limit on
  cells that the caller can set, with which `rows` and the reports could fail.
- **Must a log load quickly when it comes newest first, in pieces?** Here it doesn't: the time grows
  with the square of a key's active periods, since the table is up to date after every call. Putting
  moves off would mend that, but a read would then have to visit the keys that had moved.
- **How short is a "short" bitmap?** Here it isn't a limit. One word holds a key's first 64 periods,
  and a longer history takes more words. They're in a sorted list, which is slow to fill from the
  front once a key spans millions of periods. A Map isn't, but takes half as much memory again for
  ordinary monthly keys.

## Rules that must always hold
1. A key counts once in a period, however often it was active there, and no event is lost.
2. New, continuing and returning keys add up exactly to a period's active keys.
3. A key is in one cohort, that of its earliest period, in whatever order its events arrived.
4. Every count is what you'd get by counting the keys again, so a key that moves leaves nothing
   behind, and no cohort retains more keys than it has.
5. An unfinished period has no effect on a retention average.
6. A period's gains less its losses are the change in active keys since the period before.
7. No key, and no valid period or age, makes the table or a report panic.
8. A batch moves no key more than once, however it's ordered.

## Other rules
- A finished period with no events counts in the averages, as one in which nobody was retained.
- A finished period never reopens: finishing an earlier one changes nothing.
- The latest period is the last that has an event or is finished. So one event far in the future
  lengthens every row as far as `max_age`, with unfinished cells, but changes no average.
- Text reports round to a tenth of a percent, with ties to even, so 99.96% prints as 100.0%.
