// The running totals over some keys. Each method changes them by exactly the difference that one
// change to one key makes.

import ./counts { Counts }
import ./history { Age, Figure, History, Period }

// No collection is larger than this, so no total of a table's keys is either.
pub const max_keys = 1 << 56

pub type Totals {
  keys: Int = 0,
  pub readonly cohort_sizes: Counts<Period> = Counts.new(),
  pub readonly active: Counts<Period> = Counts.new(),
  continuing: Counts<Period> = Counts.new(),
  // The keys of each cohort that were active at each age.
  retained: Counts<(Period, Age)> = Counts.new(),
}

pub fn Totals.new() -> Totals {
  claim every figure: Figure { result.spec_look_up(figure) == 0 }

  Totals {}
}

pub fn Totals.look_up(self, figure: Figure) -> Int {
  claim result == @spec_look_up(figure)

  match figure {
    :keys => @keys
    :new(period) => @cohort_sizes.look_up(period)
    :active(period) => @active.look_up(period)
    :continuing(period) => @continuing.look_up(period)
    :retained(cohort, age) => @retained.look_up((cohort, age))
  }
}

// Returns the number of figures that `add_all` would have to read.
pub fn Totals.entry_count(self) -> Int {
  @cohort_sizes.nonzero.size
    + @active.nonzero.size
    + @continuing.nonzero.size
    + @retained.nonzero.size
}

// Counts all the keys that `other` does.
pub fn Totals.add_all(edit self, other: Totals) {
  proved require @has_room() and other.has_room()
  claim every figure: Figure {
    @spec_look_up(figure) == (old self).spec_look_up(figure) + other.spec_look_up(figure)
  }

  proof each_count_has_room(self)
  proof each_count_has_room(other)
  @keys += other.keys
  @cohort_sizes.add_all(other.cohort_sizes)
  @active.add_all(other.active)
  @continuing.add_all(other.continuing)
  @retained.add_all(other.retained)
}

// Counts a key that has only been active in its cohort's period.
pub fn Totals.add_key(edit self, history: History) {
  proved require @has_room()
  proved require every period: Int { history.was_active(period) == (period == history.cohort) }
  claim every figure: Figure {
    @spec_look_up(figure) == (old self).spec_look_up(figure) + Int(history.counts_in(figure))
  }

  proof each_count_has_room(self)
  @keys += 1
  @cohort_sizes.add(history.cohort, 1)
  @active.add(history.cohort, 1)
  @retained.add((history.cohort, 0), 1)
}

// Counts a period that's about to be added to a history that's already counted.
pub fn Totals.add_period(edit self, history: History, period: Period) {
  proved require @has_room() and not history.was_active(period)
  claim every figure: Figure {
    @spec_look_up(figure) - (old self).spec_look_up(figure)
      == Int(history.would_count_in(figure, period)) - Int(history.counts_in(figure))
  }

  proof each_count_has_room(self)
  @active.add(period, 1)
  if history.has(period - 1) { @continuing.add(period, 1) }
  if history.has(period + 1) { @continuing.add(period + 1, 1) }

  if period < history.cohort {
    @count_in_cohort(history, history.cohort, -1)
    @count_in_cohort(history, period, 1)
    @retained.add((period, 0), 1)
  } else {
    @retained.add((history.cohort, period - history.cohort), 1)
  }
}

// Adds a key with its whole history if `change` is 1, or takes it out if that's -1.
pub fn Totals.count_history(edit self, history: History, change: Int) {
  proved require @has_room() and (change == 1 or change == -1)
  claim every figure: Figure {
    @spec_look_up(figure) - (old self).spec_look_up(figure)
      == if history.counts_in(figure) { change } else { 0 }
  }

  proof each_count_has_room(self)
  @keys += change
  @count_in_cohort(history, history.cohort, change)
  ages = history.active_ages()
  for at, age in ages {
    invariant every period: Period {
      @active.spec_look_up(period) - (old @active).spec_look_up(period)
        == if period >= history.cohort and ages[..at].has(period - history.cohort) {
          change
        } else {
          0
        }
    }

    invariant every period: Period {
      @continuing.spec_look_up(period) - (old @continuing).spec_look_up(period)
        == if period >= history.cohort
            and ages[..at].has(period - history.cohort)
            and history.was_active(period - 1) {
              change
            } else {
              0
            }
    }

    period = history.cohort + age
    @active.add(period, change)
    if history.has(period - 1) { @continuing.add(period, change) }
  }
}

// Adds a key's periods to a cohort's row if `change` is 1, or takes them out if that's -1.
fn Totals.count_in_cohort(edit self, history: History, cohort: Period, change: Int) {
  proved require (change == 1 or change == -1) and cohort <= history.cohort
  proved require @cohort_sizes.is_within(max_keys + 2) and @retained.is_within(max_keys + 2)
  claim identical(self, Totals { ..old self, cohort_sizes: @cohort_sizes, retained: @retained })
  claim every row: Period {
    @cohort_sizes.spec_look_up(row) - (old @cohort_sizes).spec_look_up(row)
      == if row == cohort { change } else { 0 }
  }

  claim every row: Period {
    every age: Age {
      @retained.spec_look_up((row, age)) - (old @retained).spec_look_up((row, age))
        == if row == cohort and history.was_active(row + age) { change } else { 0 }
    }
  }

  @cohort_sizes.add(cohort, change)
  shift = history.cohort - cohort
  ages = history.active_ages()
  for at, age in ages {
    invariant every row: Period {
      every other: Age {
        @retained.spec_look_up((row, other)) - (old @retained).spec_look_up((row, other))
          == if row == cohort and other >= shift and ages[..at].has(other - shift) {
            change
          } else {
            0
          }
      }
    }

    @retained.add((cohort, shift + age), change)
  }
}

// `look_up`, for proofs only. Keep both: if a `proved require` reaches ordinary code, the gate
// passes, but users can't add a package that's built on this one (slow/package-on-top.sh).
pub spec fn Totals.spec_look_up(self, figure: Figure) -> Int {
  match figure {
    :keys => @keys
    :new(period) => @cohort_sizes.spec_look_up(period)
    :active(period) => @active.spec_look_up(period)
    :continuing(period) => @continuing.spec_look_up(period)
    :retained(cohort, age) => @retained.spec_look_up((cohort, age))
  }
}

// Every total is far from overflowing, even in the middle of an event.
pub spec fn Totals.has_room(self) -> Bool {
  every figure: Figure { -1 <= @spec_look_up(figure) <= max_keys + 1 }
}

proof fn each_count_has_room(totals: Totals) {
  require totals.has_room()
  claim -1 <= totals.keys <= max_keys + 1
  claim totals.cohort_sizes.is_within(max_keys + 1) and totals.active.is_within(max_keys + 1)
  claim totals.continuing.is_within(max_keys + 1) and totals.retained.is_within(max_keys + 1)

  prove totals.keys == totals.spec_look_up(:keys)
  prove every period: Period {
    -1 <= totals.cohort_sizes.spec_look_up(period) <= max_keys + 1
  } by {
    prove totals.cohort_sizes.spec_look_up(period) == totals.spec_look_up(:new(period))
  }

  prove every period: Period { -1 <= totals.active.spec_look_up(period) <= max_keys + 1 } by {
    prove totals.active.spec_look_up(period) == totals.spec_look_up(:active(period))
  }

  prove every period: Period { -1 <= totals.continuing.spec_look_up(period) <= max_keys + 1 } by {
    prove totals.continuing.spec_look_up(period) == totals.spec_look_up(:continuing(period))
  }

  prove every cell: (Period, Age) { -1 <= totals.retained.spec_look_up(cell) <= max_keys + 1 } by {
    prove totals.retained.spec_look_up(cell) == totals.spec_look_up(:retained(cell.0, cell.1))
  }
}
