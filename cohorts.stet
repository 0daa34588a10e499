// Builds cohort retention tables from activity events.
//
// An event says that a key, such as a subscriber or a device, was active in a numbered period. A
// key's cohort is the first period in which it was active. Events may repeat, and may arrive in any
// order. An event may also name a segment, such as a plan, and a key belongs to the one that's
// named in its cohort's period.

pub module

// This file has the calls and what they claim. The parts have their workings, and the definitions
// and lemmas behind the claims.
part src/table/batches, src/table/chosen_totals, src/table/rows, src/table/averages
part src/table/arithmetic, src/table/specs, src/table/lemmas

must not panic

import ./src/bitmap { is_rising }
import ./src/choices
import ./src/history { Figure, History }
import ./src/naming { comes_before, outranks }
import ./src/segments { Segments }
import ./src/totals { Totals }

// The number of a month, a week or any other step of time, where the next one is 1 greater. It's
// any Int strictly between -2^62 and 2^62, and `Period.of(n)` checks a number from outside.
pub type Period = history.Period

// The number of periods since a cohort's own, which is age 0. It's any Int that isn't negative.
pub type Age = history.Age

// How many of the latest cohorts an average pools. It's any Int that isn't negative.
pub type CohortCount = Int where it >= 0

// The largest count, which pools every cohort. It's the same as leaving `latest` out.
pub const all_cohorts: CohortCount = Int.max_value()

// What a key is in one period: `:new`, `:continuing`, `:returning` or `:lapsed`.
pub type Status = history.Status

pub data Event<K> { key: K, period: Period }

// The name of the segment of keys that have no name, which is empty text.
pub const unnamed: Str = naming.unnamed

// An event that may name a segment. It's a type of its own so that a batch of plain Events stays
// small, and so that callers' patterns on an Event still list all its fields.
pub data NamedEvent<K> { key: K, period: Period, segment: Text = unnamed }

// The keys that an answer counts: `:all`, or those of some segments, as in
// `Choice.of(["ads", unnamed])`. Finished periods and the latest are always the whole table's.
pub type Choice = choices.Choice

// A segment that has keys, and how many.
pub data Segment { name: Text, key_count: Int }

// One period's gains and losses, as numbers of keys.
pub data Breakdown {
  // Active in this period. It's the sum of the next three.
  active: Int,
  // Active for the first time.
  new: Int,
  // Active in the period before too.
  continuing: Int,
  // Active again after missing at least one period.
  returning: Int,
  // Active in the period before, and not in this one.
  lapsed: Int,
  // Until the period is finished, `lapsed` includes keys that just haven't been seen yet.
  is_finished: Bool,
}
  // So `net_change` can't overflow, even on a Breakdown that a caller made.
  where new >= 0 and returning >= 0 and lapsed >= 0 and new + returning <= active

// Returns the gains less the losses, which is the change in active keys since the period before.
pub fn Breakdown.net_change(self) -> Int { @new + @returning - @lapsed }

// How many of `size` keys were active at some age, whether or not they had been in between. If the
// period isn't finished, that's only the number so far.
pub data Retention { retained: Int, size: Int, is_finished: Bool }
  where 0 <= retained <= size and size > 0

// Returns the share that was retained, from 0 to 1.
pub fn Retention.rate(self) -> F64 {
  claim 0.0 <= result <= 1.0
  claim (result * F64(@size) - F64(@retained)).abs() <= 1e-14 * F64(@size)

  F64(@retained) / F64(@size)
}

// One cohort's line in the retention table. `by_age[0]` is the cohort's own period.
pub data Row { cohort: Period, size: Int, by_age: List<Retention> }

// The activity of keys of type K, with totals that are updated as each event arrives.
pub type Table<K: Key + Copy + Owned> {
  histories: Map<K, History>,
  totals: Segments,
  // The latest period that's finished, or none until `finish_through` is called.
  pub readonly last_finished: Period?,
}
  // Each running total is what counting the keys again would give.
  claim every figure: Figure {
    @totals.spec_whole_totals().spec_look_up(figure)
      == @histories.values().count(known => known.counts_in(figure))
  }
  claim every name: Text {
    every figure: Figure {
      @totals.spec_look_up(name, figure)
        == @histories.values().count(known => known.counts_for(name, figure))
    }
  }
  claim every _, known in @histories { @totals.knows(known) }

pub fn Table.new() -> Table<K> {
  claim result.last_finished is none
  claim result.key_count() == 0
  claim every key: K {
    every period: Period { not result.was_active(key, period) }
  }

  Table { histories: Map(), totals: Segments.new(), last_finished: none }
}

// Records that a key was active in a period. If that's before its cohort, or changes its segment,
// the key moves, which takes time in proportion to its active periods. So give a log that runs
// newest first to `record_all` or `record_all_named`, in one call.
pub fn Table.record(edit self, key: K, period: Period, segment: Str = unnamed) {
  // The event is kept, and no other is lost or made up.
  claim every other: K {
    every at: Period {
      @was_active(other, at)
        == ((other == key and at == period) or (old self).was_active(other, at))
    }
  }

  // A key is counted at its first event, and never again.
  claim @key_count() == (old self).key_count() + Int((old self).cohort_of(key) is none)

  // A key's first event or an earlier period decides its segment afresh. In its cohort's period the
  // first name wins, and a later period doesn't matter.
  claim if (old self).cohort_of(key) is some(cohort)
      and (old self).segment_of(key) is some(was)
      and (cohort < period or (cohort == period and not comes_before(segment, was))) {
    @segment_of(key) == was
  } else {
    @segment_of(key) == segment
  }

  claim every other: K {
    other == key or @segment_of(other) == (old self).segment_of(other)
  }

  // A repeat changes nothing, unless its name wins.
  claim if (old self).was_active(key, period) and @segment_of(key) == (old self).segment_of(key) {
    identical(self, old self)
  }

  // No event finishes a period, however far ahead it is.
  claim @last_finished == old @last_finished

  // An event in an unfinished period changes nothing that an average counts.
  claim if not @spec_is_finished(period) { @keeps_finished_periods(old self) }

  if edit @histories.get(key) is some(known) {
    @totals.add_event(edit known, period, segment)
  } else {
    @histories.set(key, @totals.add_key(period, segment))
  }
}

// Records a batch of events, oldest first, so that no key moves more than once.
pub fn Table.record_all(edit self, take events: List<Event<K>>) {
  claim every key: K {
    every period: Period {
      @was_active(key, period)
        == ((old self).was_active(key, period)
          or any event in old events { event.key == key and event.period == period })
    }
  }

  claim @last_finished == old @last_finished

  // No key moves unless the batch has an earlier event for it.
  claim if every event in old events {
    (old self).cohort_of(event.key) is some(cohort) and cohort <= event.period
  } {
    every key: K { @cohort_of(key) == (old self).cohort_of(key) }
  }

  // A key that's new, or moves to an earlier cohort, is unnamed. The others keep their segments.
  claim every key: K {
    if @cohort_of(key) == (old self).cohort_of(key) {
      @segment_of(key) == (old self).segment_of(key)
    } else {
      @segment_of(key) == unnamed
    }
  }

  // Moving is the slow part. A key only ever moves out of the cohort that it had before the batch,
  // so a new key never moves, and a known one moves at most once.
  claim before Table<K>.record(table, key, period, _) {
    if table.cohort_of(key) is some(cohort) and period < cohort {
      (old self).cohort_of(key) == cohort
    }
  }

  events.sort_by_int(event => event.period)
  for at, event in events {
    invariant every key: K {
      every period: Period {
        @was_active(key, period)
          == ((old self).was_active(key, period)
            or any done in events[..at] { done.key == key and done.period == period })
      }
    }

    @record(event.key, event.period)
  }
}

// Records a batch of events that may name segments. The event that decides a key's cohort and
// segment goes first, so that no key moves more than once.
pub fn Table.record_all_named(edit self, events: [NamedEvent<K>]) {
  claim every key: K {
    every period: Period {
      @was_active(key, period)
        == ((old self).was_active(key, period)
          or any event in events { event.key == key and event.period == period })
    }
  }

  claim @last_finished == old @last_finished

  // A key's cohort and segment are those of the best of its events, counting the one that had
  // decided them before the batch. So the order of the batch can't matter.
  claim every event in events { @is_no_worse(event.key, event.period, event.segment) }
  claim every key: K {
    if (old self).cohort_of(key) is some(cohort) and (old self).segment_of(key) is some(name) {
      @is_no_worse(key, cohort, name)
    }
  }

  claim every key: K {
    (@cohort_of(key) == (old self).cohort_of(key)
        and @segment_of(key) == (old self).segment_of(key))
      or any event in events {
        event.key == key and @cohort_of(key) == event.period and @segment_of(key) == event.segment
      }
  }

  // A key only ever moves out of the cohort and the segment that it had before the batch.
  claim before Table<K>.record(table, key, period, segment) {
    if table.cohort_of(key) is not none and not table.is_no_worse(key, period, segment) {
      table.cohort_of(key) == (old self).cohort_of(key)
        and table.segment_of(key) == (old self).segment_of(key)
    }
  }

  // Sorting the whole batch by name would do too, but takes three times as long.
  firsts = first_events(events)
  for key, first in firsts {
    invariant @last_finished == old @last_finished
    invariant every other: K {
      every period: Period {
        @was_active(other, period)
          == ((old self).was_active(other, period)
            or (not _rest.has(other) and firsts.get(other) is some(done) and done.period == period))
      }
    }

    invariant every other: K {
      if not _rest.has(other)
          and firsts.get(other) is some(done)
          and not (old self).is_no_worse(other, done.period, done.segment) {
        @cohort_of(other) == done.period and @segment_of(other) == done.segment
      } else {
        @cohort_of(other) == (old self).cohort_of(other)
          and @segment_of(other) == (old self).segment_of(other)
      }
    }

    @record(key, first.period, first.segment)
  }

  // Every key now has its cohort and its segment, so the rest is only activity.
  prove every event in events { @is_no_worse(event.key, event.period, event.segment) }
  spec decided = self
  plain = events.map(event => Event<K> { key: event.key, period: event.period })
  prove every event in plain {
    @cohort_of(event.key) is some(cohort) and cohort <= event.period
  }

  @record_all(plain)
  prove every key: K { @cohort_of(key) == decided.cohort_of(key) }
  prove every key: K { @segment_of(key) == decided.segment_of(key) }
}

// Marks this period and all earlier ones as finished, which lets them into the averages. They still
// take events that arrive late.
pub fn Table.finish_through(edit self, period: Period) {
  claim every other: Int {
    @is_finished(other) == (other <= period or (old self).is_finished(other))
  }

  claim identical(@histories, old @histories)

  if not @is_finished(period) { @last_finished = period }
}

pub fn Table.is_finished(self, period: Int) -> Bool {
  claim result == @spec_is_finished(period)

  @last_finished is some(last) and period <= last
}

// Returns the latest period that has an event or is finished, if there is one.
pub fn Table.latest_period(self) -> Period? {
  claim if result is some(latest) { @count_active(latest) > 0 or @last_finished == latest }
  claim every period: Period {
    if @count_active(period) > 0 or @spec_is_finished(period) {
      result is some(latest) and period <= latest
    }
  }

  prove every period: Period {
    @totals.spec_whole_totals().active.spec_look_up(period) == @count_active(period)
  } by {
    prove @totals.spec_whole_totals().spec_look_up(:active(period)) == @count_active(period)
  }

  var periods = @totals.whole_totals().active.nonzero.keys()
  if @last_finished is some(last) { periods.push(last) }
  periods.max()
}

// Returns the number of different keys that have been recorded, in the segments that are chosen.
pub fn Table.key_count(self, choice: Choice = :all) -> Int {
  claim result == @histories.values()
    .count(known => choice.has(known.segment) and known.was_active(known.cohort))

  @totals_for(choice).look_up(:keys)
}

pub fn Table.was_active(self, key: K, period: Period) -> Bool {
  @histories.get(key) is some(known) and known.has(period)
}

// Returns the earliest period in which a key was active, or none if it never was.
pub fn Table.cohort_of(self, key: K) -> Period? {
  claim if result is some(cohort) { @was_active(key, cohort) }
  claim every period: Period {
    if @was_active(key, period) { result is some(cohort) and cohort <= period }
  }

  @histories.get(key)?.cohort
}

// Returns the name of a key's segment. That's `unnamed` if its cohort's period named none, and none
// if the key is unknown.
pub fn Table.segment_of(self, key: K) -> Text? {
  claim (result is none) == (@cohort_of(key) is none)
  claim if @histories.get(key) is some(known) { result == known.segment }

  @totals.name_of(try @histories.get(key))
}

// Returns the segments that have keys, in order of code point, with the unnamed last.
pub fn Table.segments(self) -> List<Segment> {
  claim every segment in result { segment.key_count == @count_in_segment(segment.name) > 0 }
  claim every name: Text {
    if @count_in_segment(name) > 0 {
      any segment in result { segment.name == name }
    }
  }

  claim every j in 0..result.size {
    every i in 0..j { comes_before(result[i].name, result[j].name) }
  }

  @totals.names().map(name => Segment { name, key_count: @totals.look_up(name, :keys) })
}

// Returns none before a key's first period, and while it stays away after lapsing. Until the period
// is finished, a key that just hasn't been seen yet is `:lapsed`.
pub fn Table.status_of(self, key: K, period: Period) -> Status? {
  claim every status: Status {
    (result == status) == (@histories.get(key) is some(known) and known.has_status(status, period))
  }

  (try @histories.get(key)).status(period)
}

pub fn Table.breakdown(self, period: Period, choice: Choice = :all) -> Breakdown {
  claim result.active == @count_active_in(period, choice)
  claim result.new == @count_with_status_in(:new, period, choice)
  claim result.continuing == @count_with_status_in(:continuing, period, choice)
  claim result.returning == @count_with_status_in(:returning, period, choice)
  claim result.lapsed == @count_with_status_in(:lapsed, period, choice)
  claim result.is_finished == @spec_is_finished(period)

  // No active key is left out or counted twice, and none appears or vanishes unexplained.
  claim result.new + result.continuing + result.returning == result.active
  claim result.net_change()
    == @count_active_in(period, choice) - @count_active_in(period - 1, choice)

  chosen = @totals_for(choice)
  active = chosen.look_up(:active(period))
  active_before = if Period.of(period - 1) is some(before) {
    chosen.look_up(:active(before))
  } else {
    0
  }

  new = chosen.look_up(:new(period))
  continuing = chosen.look_up(:continuing(period))

  // Both differences are counts of keys, so neither is negative.
  prove active - new - continuing == @count_with_status_in(:returning, period, choice)
  prove active_before - continuing == @count_with_status_in(:lapsed, period, choice)
  breakdown_of(active, active_before, new, continuing, @is_finished(period))
}

// Returns the periods in which some key was new, earliest first.
pub fn Table.cohorts(self, choice: Choice = :all) -> List<Period> {
  claim every cohort: Period {
    result.has(cohort) == (@count_with_status_in(:new, cohort, choice) > 0)
  }

  claim every at in 1..result.size { result[at - 1] < result[at] }

  @totals_for(choice).cohorts()
}

// Returns none if the cohort has no keys.
pub fn Table.retention(self, cohort: Period, age: Age, choice: Choice = :all) -> Retention? {
  claim never panics
  claim (result is none) == (@count_with_status_in(:new, cohort, choice) == 0)
  claim if result is some(found) {
    found.size == @count_with_status_in(:new, cohort, choice)
      and found.retained == @count_retained_in(cohort, age, choice)
  }

  claim if result is some(found) { found.is_finished == @spec_is_finished(cohort + age) }

  // Every cohort starts whole.
  claim if age == 0 and result is some(found) { found.retained == found.size }

  chosen = @totals_for(choice)
  size = chosen.look_up(:new(cohort))
  if size == 0 { return none }
  chosen.cell(cohort, size, age)
}

// Returns the whole retention table, earliest cohort first. Each row runs to `latest_period`, or
// to `max_age` if that's sooner. It has no default, since one event with a wrong date could then
// give every row billions of cells.
pub fn Table.rows(self, max_age: Age, choice: Choice = :all) -> List<Row> {
  claim result.map(row => row.cohort) == @cohorts(choice)
  claim every row in result {
    row.size == @count_with_status_in(:new, row.cohort, choice)
      and (@latest_period() is some(latest)
        and row.by_age.size == min(max_age, latest - row.cohort) + 1)
      and every age, cell in row.by_age { cell == @retention(row.cohort, age, choice) }
  }

  chosen = @totals_for_ages(choice, F64(max_age) + 1.0)
  cohorts = chosen.cohorts()
  prove cohorts == @cohorts(choice) by {
    same_members_sorted(cohorts, @cohorts(choice), (a, b) => a < b)
  }

  // A cohort's own period has events, so there's a latest period whenever there's a cohort.
  prove every cohort in cohorts {
    @count_active(cohort) >= @count_with_status_in(:new, cohort, choice) > 0
  }

  latest = @latest_period() else return []
  prove every cohort in cohorts { cohort <= latest }

  // Keep this a loop. With `map` the gate passes, but users can't add a package that's built on
  // this one (slow/package-on-top.sh).
  var rows = List<Row>()
  for at, cohort in cohorts {
    invariant rows.size == at
    invariant every done, row in rows {
      row.cohort == cohorts[done] and @is_row(row, latest, max_age, choice)
    }

    rows.push(chosen.row(cohort, latest, max_age))
  }

  rows
}

// Pools the cohorts that have finished this age, or only the `latest` so many of them, so that each
// key weighs the same. Those are the whole table's latest, whatever is chosen, so that segments'
// averages add up to the table's. Returns none if there are no keys to pool.
pub fn Table.average_retention(
  self,
  age: Age,
  choice: Choice = :all,
  latest: CohortCount = all_cohorts,
) -> Retention? {
  claim never panics
  claim terminates
  claim (result is none) == (@count_pooled(age, choice, latest) == 0)
  claim if result is some(average) {
    average.is_finished
      and average.size == @count_pooled(age, choice, latest)
      and average.retained == @count_pooled_and_retained(age, choice, latest)
  }

  // With no limit, or one that's at least the number of cohorts, no finished key is left out.
  claim if latest == all_cohorts or latest >= @cohorts().size {
    (result?.size else 0) == @count_finished_in(age, choice)
      and (result?.retained else 0) == @count_finished_and_retained_in(age, choice)
  }

  // A limit of 0 pools nothing.
  claim if latest == 0 { result is none }

  @totals_for(choice).average(age, latest)
}
