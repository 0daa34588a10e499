// The definitions that a table's claims are written in. They're never built. Each count looks at
// every key, and none reads the running totals that it's there to check.

part of cohorts

// 1. Twins of ordinary code.

// `is_finished`, for proofs only. It takes a number of any size, such as `cohort + age`, and a
// `proved require` may reach it, which isn't so of ordinary code (see `spec_histories`).
pub spec fn Table.spec_is_finished(self, period: Int) -> Bool {
  @last_finished is some(last) and period <= last
}

// `@histories.values()`, for what a `proved require` reaches. With `values()` there, the gate
// passes, but users can't add a package that's built on this one (slow/package-on-top.sh).
spec fn Table.spec_histories(self) -> [History] {
  claim identical(result, @histories.values())

  @histories.entry_list().map(entry => entry.value)
}

// 2. Counts of keys. Those that take no choice are the whole table's.

pub spec fn Table.count_in_segment(self, name: Str) -> Int {
  @histories.values().count(known => known.segment == name)
}

pub spec fn Table.count_active_in(self, period: Int, choice: Choice) -> Int {
  @histories.values().count(known => choice.has(known.segment) and known.was_active(period))
}

pub spec fn Table.count_active(self, period: Int) -> Int { @count_active_in(period, :all) }

pub spec fn Table.count_with_status_in(self, status: Status, period: Int, choice: Choice) -> Int {
  @spec_histories().count(known => choice.has(known.segment) and known.has_status(status, period))
}

pub spec fn Table.count_with_status(self, status: Status, period: Int) -> Int {
  @count_with_status_in(status, period, :all)
}

pub spec fn Table.count_retained_in(self, cohort: Int, age: Int, choice: Choice) -> Int {
  @histories.values().count(known => choice.has(known.segment) and known.is_retained(cohort, age))
}

// 3. What rows are made of.

spec fn ChosenTotals.cohort_size(self, cohort: Int) -> Int {
  @activity.count_with_status_in(:new, cohort, @choice)
}

// A row is as long as it should be, and each of its figures is a fresh count.
spec fn Table.is_row(self, row: Row, latest: Period, max_age: Age, choice: Choice) -> Bool {
  row.size == @count_with_status_in(:new, row.cohort, choice)
    and row.by_age.size == min(max_age, latest - row.cohort) + 1
    and every age, cell in row.by_age { @is_cell(cell, row.cohort, age, choice) }
}

spec fn Table.is_cell(self, cell: Retention, cohort: Int, age: Int, choice: Choice) -> Bool {
  cell.size == @count_with_status_in(:new, cohort, choice)
    and cell.retained == @count_retained_in(cohort, age, choice)
    and cell.is_finished == @spec_is_finished(cohort + age)
}

// 4. What an average of every cohort counts.

pub spec fn Table.count_finished_in(self, age: Int, choice: Choice) -> Int {
  @histories.values()
    .count(known => choice.has(known.segment) and @spec_is_finished(known.cohort + age))
}

pub spec fn Table.count_finished_and_retained_in(self, age: Int, choice: Choice) -> Int {
  @histories.values().count(
    known => choice.has(known.segment)
      and @spec_is_finished(known.cohort + age)
      and known.was_active(known.cohort + age)
  )
}

// 5. What an average of the latest cohorts counts.

pub spec fn Table.count_pooled(self, age: Int, choice: Choice, latest: CohortCount) -> Int {
  @histories.values()
    .count(known => choice.has(known.segment) and @pools(known.cohort, age, latest))
}

pub spec fn Table.count_pooled_and_retained(
  self,
  age: Int,
  choice: Choice,
  latest: CohortCount,
) -> Int {
  @histories.values().count(
    known => choice.has(known.segment)
      and @pools(known.cohort, age, latest)
      and known.was_active(known.cohort + age)
  )
}

// An average pools a cohort that has finished its age, unless `latest` later ones have too.
pub spec fn Table.pools(self, cohort: Int, age: Int, latest: CohortCount) -> Bool {
  @spec_is_finished(cohort + age) and @count_later_cohorts(cohort, age) < latest
}

// The whole table's cohorts that are later than this one, and have finished this age.
pub spec fn Table.count_later_cohorts(self, cohort: Int, age: Int) -> Int {
  opaque

  claim result >= 0
  claim if cohort > -(1 << 62) { result < all_cohorts }

  range_list(cohort + 1, 1 << 62).count(later => @is_poolable(later, age))
}

// The period is one of the whole table's cohorts, and has finished this age.
pub spec fn Table.is_poolable(self, period: Int, age: Int) -> Bool {
  @count_with_status(:new, period) > 0 and @spec_is_finished(period + age)
}

// 6. What recording does.

// A key's cohort is before this period, or is this period and its segment isn't after this name.
pub spec fn Table.is_no_worse(self, key: K, period: Period, name: Str) -> Bool {
  @histories.get(key) is some(known)
    and (known.cohort < period
      or (known.cohort == period and not comes_before(name, known.segment)))
}

// Whatever was recorded since `earlier`, each finished cohort has the same keys, with the same
// segments and the same activity in finished periods.
pub spec fn Table.keeps_finished_periods(self, earlier: Table<K>) -> Bool {
  @last_finished == earlier.last_finished
    and earlier.histories.size <= @histories.size
    and every at, known in @histories.values() {
      if earlier.histories.values().get(at) is some(was) and @spec_is_finished(was.cohort) {
        known.cohort == was.cohort and known.segment == was.segment and every period: Int {
          if @spec_is_finished(period) { known.was_active(period) == was.was_active(period) }
        }
      } else {
        not @spec_is_finished(known.cohort)
      }
    }
    // This follows from the rest, but a caller's proof about an average can't work that out.
    and every age: Age {
      every choice: Choice {
        @count_finished_in(age, choice) == earlier.count_finished_in(age, choice)
          and @count_finished_and_retained_in(age, choice)
            == earlier.count_finished_and_retained_in(age, choice)
      }
    }
}
