// The running totals over all keys. Each method changes one key's history, and changes the totals
// by exactly the difference that this makes.

import ./counts { Counts }
import ./history { History, Period }

pub type Totals {
  pub readonly cohort_sizes: Counts<Period> = Counts.new(),
  pub readonly active: Counts<Period> = Counts.new(),
  pub readonly continuing: Counts<Period> = Counts.new(),
}

pub fn Totals.new() -> Totals { Totals {} }

// Counts a key that hasn't been seen before, and returns its history.
pub fn Totals.add_key(edit self, period: Period) -> History {
  claim every other: Int { result.was_active(other) == (other == period) }
  claim result.cohort == period

  @cohort_sizes.add(period, 1)
  @active.add(period, 1)
  History.new(period)
}

// Adds a period to a history that's already counted.
pub fn Totals.add_period(edit self, edit history: History, period: Period) {
  claim every other: Int {
    history.was_active(other) == (other == period or (old history).was_active(other))
  }

  claim every other: Period {
    @cohort_sizes.get(other) - (old @cohort_sizes).get(other)
      == Int(history.cohort == other) - Int(old history.cohort == other)
  }

  claim every other: Period {
    @active.get(other) - (old @active).get(other)
      == Int(history.was_active(other)) - Int((old history).was_active(other))
  }

  claim every other: Period {
    @continuing.get(other) - (old @continuing).get(other)
      == Int(history.has_status(:continuing, other))
        - Int((old history).has_status(:continuing, other))
  }

  if history.has(period) { return }

  @active.add(period, 1)
  if history.has(period - 1) { @continuing.add(period, 1) }
  if history.has(period + 1) { @continuing.add(period + 1, 1) }
  if period < history.cohort {
    @cohort_sizes.add(history.cohort, -1)
    @cohort_sizes.add(period, 1)
  }

  history.add(period)
}
