// The running totals over all keys. Each method changes one key's history, and changes the totals
// by exactly the difference that this makes.

import ./counts { Counts }
import ./history { Age, History, Period }

// No collection is larger than this, so no total of a table's keys is either.
const max_keys = 1 << 56

pub type Totals {
  pub readonly cohort_sizes: Counts<Period> = Counts.new(),
  pub readonly active: Counts<Period> = Counts.new(),
  pub readonly continuing: Counts<Period> = Counts.new(),
  // The keys of each cohort that were active at each age.
  pub readonly retained: Counts<(Period, Age)> = Counts.new(),
}

pub fn Totals.new() -> Totals { Totals {} }

// Counts a key that hasn't been seen before, and returns its history.
pub fn Totals.add_key(edit self, period: Period) -> History {
  proved require @has_room()
  claim every other: Int { result.was_active(other) == (other == period) }
  claim result.cohort == period

  @cohort_sizes.add(period, 1)
  @active.add(period, 1)
  @retained.add((period, 0), 1)
  History.new(period)
}

// Adds a period to a history that's already counted.
pub fn Totals.add_period(edit self, edit history: History, period: Period) {
  proved require @has_room()
  claim history.cohort == min(old history.cohort, period)
  claim every other: Int {
    history.was_active(other) == (other == period or (old history).was_active(other))
  }

  claim every other: Period {
    @cohort_sizes.get(other) - (old @cohort_sizes).get(other)
      == Int(history.cohort == other) - Int(old history.cohort == other)
  }

  claim every other: Period {
    @active.get(other) - (old @active).get(other)
      == Int(history.was_active(other)) - Int((old history).was_active(other))
  }

  claim every other: Period {
    @continuing.get(other) - (old @continuing).get(other)
      == Int(history.has_status(:continuing, other))
        - Int((old history).has_status(:continuing, other))
  }

  claim every cohort: Period {
    every age: Age {
      @retained.get((cohort, age)) - (old @retained).get((cohort, age))
        == Int(history.is_retained(cohort, age)) - Int((old history).is_retained(cohort, age))
    }
  }

  if history.has(period) { return }

  @active.add(period, 1)
  if history.has(period - 1) { @continuing.add(period, 1) }
  if history.has(period + 1) { @continuing.add(period + 1, 1) }

  if period < history.cohort {
    @count_in_cohort(history, -1)
    history.add(period)
    @count_in_cohort(history, 1)
  } else {
    history.add(period)
    @retained.add((history.cohort, period - history.cohort), 1)
  }
}

// Adds a key to its cohort's row if `change` is 1, or takes it out if that's -1.
fn Totals.count_in_cohort(edit self, history: History, change: Int) {
  proved require change == 1 or change == -1
  proved require @cohort_sizes.is_within(max_keys + 1) and @retained.is_within(max_keys + 1)
  claim identical(@active, old @active) and identical(@continuing, old @continuing)
  claim every cohort: Period {
    @cohort_sizes.get(cohort) - (old @cohort_sizes).get(cohort)
      == if history.cohort == cohort { change } else { 0 }
  }

  claim every cohort: Period {
    every age: Age {
      @retained.get((cohort, age)) - (old @retained).get((cohort, age))
        == if history.is_retained(cohort, age) { change } else { 0 }
    }
  }

  @cohort_sizes.add(history.cohort, change)
  ages = history.active_ages()
  for at, age in ages {
    invariant every cohort: Period {
      every other: Age {
        @retained.get((cohort, other)) - (old @retained).get((cohort, other))
          == if cohort == history.cohort and ages[..at].has(other) { change } else { 0 }
      }
    }

    @retained.add((history.cohort, age), change)
  }
}

// Every total is far from overflowing. A table has to prove this before each change.
spec fn Totals.has_room(self) -> Bool {
  @cohort_sizes.is_within(max_keys)
    and @active.is_within(max_keys)
    and @continuing.is_within(max_keys)
    and @retained.is_within(max_keys)
}
