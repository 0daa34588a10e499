// Builds cohort retention tables from activity events.
//
// An event says that a key, such as a subscriber or a device, was active in a numbered period. A
// key's cohort is the first period in which it was active. Events may repeat, and may arrive in any
// order.

pub module

import ./src/history { History }
import ./src/totals { Totals }

// The number of a month, a week or any other step of time, where the next one is 1 greater. It's
// any Int strictly between -2^62 and 2^62, and `Period.of(n)` checks a number from outside.
pub type Period = history.Period

// The number of periods since a cohort's own, which is age 0. It's any Int that isn't negative.
pub type Age = history.Age

// What a key is in one period: `:new`, `:continuing`, `:returning` or `:lapsed`.
pub type Status = history.Status

// One period's gains and losses, as numbers of keys.
pub data Breakdown {
  // Active in this period. It's the sum of the next three.
  active: Int,
  // Active for the first time.
  new: Int,
  // Active in the period before too.
  continuing: Int,
  // Active again after missing at least one period.
  returning: Int,
  // Active in the period before, and not in this one.
  lapsed: Int,
}

// Returns the gains less the losses, which is the change in active keys since the period before.
pub fn Breakdown.net_change(self) -> Int { @new + @returning - @lapsed }

// How many of a cohort's keys were active at some age, whether or not they had been in between.
pub data Retention { retained: Int, size: Int } where 0 <= retained <= size and size > 0

// Returns the share that was retained, from 0 to 1.
pub fn Retention.rate(self) -> F64 { F64(@retained) / F64(@size) }

// The activity of keys of type K, with totals that are updated as each event arrives.
pub type Table<K: Key + Copy + Owned> { histories: Map<K, History>, totals: Totals }
  // Each running total is what counting the keys again would give.
  claim every cohort: Period {
    @totals.cohort_sizes.get(cohort) == @count_with_status(:new, cohort)
  }
  claim every period: Period { @totals.active.get(period) == @count_active(period) }
  claim every period: Period {
    @totals.continuing.get(period) == @count_with_status(:continuing, period)
  }
  claim every cohort: Period {
    every age: Age {
      @totals.retained.get((cohort, age)) == @count_retained(cohort, age)
    }
  }

pub fn Table.new() -> Table<K> {
  claim every key: K {
    every period: Period { not result.was_active(key, period) }
  }

  Table { histories: Map(), totals: Totals.new() }
}

// Records that a key was active in a period. If that's before its cohort, the key moves.
pub fn Table.record(edit self, key: read K, period: Period) {
  // The event is kept, and no other is lost or made up.
  claim every other: K {
    every at: Period {
      @was_active(other, at)
        == ((other == key and at == period) or (old self).was_active(other, at))
    }
  }

  // A repeat changes nothing.
  claim if (old self).was_active(key, period) { identical(self, old self) }

  if edit @histories.get(key) is some(known) {
    @totals.add_period(edit known, period)
  } else {
    @histories.set(key, @totals.add_key(period))
  }
}

// Returns the number of different keys that have been recorded.
pub fn Table.key_count(self) -> Int { @histories.size }

pub fn Table.was_active(self, key: read K, period: Period) -> Bool {
  @histories.get(key) is some(known) and known.has(period)
}

// Returns the earliest period in which a key was active, or none if it never was.
pub fn Table.cohort_of(self, key: read K) -> Period? {
  claim if result is some(cohort) { @was_active(key, cohort) }
  claim every period: Period {
    if @was_active(key, period) { result is some(cohort) and cohort <= period }
  }

  @histories.get(key)?.cohort
}

// Returns none before a key's first period, and while it stays away after lapsing.
pub fn Table.status_of(self, key: read K, period: Period) -> Status? {
  claim every status: Status {
    (result == status) == (@histories.get(key) is some(known) and known.has_status(status, period))
  }

  (try @histories.get(key)).status(period)
}

pub fn Table.breakdown(self, period: Period) -> Breakdown {
  claim result.active == @count_active(period)
  claim result.new == @count_with_status(:new, period)
  claim result.continuing == @count_with_status(:continuing, period)
  claim result.returning == @count_with_status(:returning, period)
  claim result.lapsed == @count_with_status(:lapsed, period)

  // No active key is left out or counted twice, and none appears or vanishes unexplained.
  claim result.new + result.continuing + result.returning == result.active
  claim result.net_change() == @count_active(period) - @count_active(period - 1)

  active = @totals.active.get(period)
  active_before = if Period.of(period - 1) is some(before) { @totals.active.get(before) } else { 0 }
  new = @totals.cohort_sizes.get(period)
  continuing = @totals.continuing.get(period)
  Breakdown {
    active,
    new,
    continuing,
    returning: active - new - continuing,
    lapsed: active_before - continuing,
  }
}

// Returns the periods in which some key was new, earliest first.
pub fn Table.cohorts(self) -> List<Period> {
  claim every cohort: Period { result.has(cohort) == (@count_with_status(:new, cohort) > 0) }
  claim every at in 1..result.size { result[at - 1] < result[at] }

  @totals.cohort_sizes.nonzero.keys().sorted()
}

// Returns none if the cohort has no keys.
pub fn Table.retention(self, cohort: Period, age: Age) -> Retention? {
  claim never panics
  claim (result is none) == (@count_with_status(:new, cohort) == 0)
  claim if result is some(found) {
    found.size == @count_with_status(:new, cohort)
      and found.retained == @count_retained(cohort, age)
  }

  // Every cohort starts whole.
  claim if age == 0 and result is some(found) { found.retained == found.size }

  size = @totals.cohort_sizes.get(cohort)
  if size == 0 { return none }
  Retention { retained: @totals.retained.get((cohort, age)), size }
}

// The claims above compare the totals with these counts, which look at every key.

pub spec fn Table.count_active(self, period: Int) -> Int {
  @histories.values().count(known => known.was_active(period))
}

pub spec fn Table.count_with_status(self, status: Status, period: Int) -> Int {
  @histories.values().count(known => known.has_status(status, period))
}

pub spec fn Table.count_retained(self, cohort: Int, age: Int) -> Int {
  @histories.values().count(known => known.is_retained(cohort, age))
}
