// Makes the cohorts, rows and cells of a retention table from a choice's totals.

part of cohorts

fn ChosenTotals.cohorts(self) -> List<Period> {
  claim every cohort: Period { result.has(cohort) == (@cohort_size(cohort) > 0) }
  claim is_rising(result)

  spec whole = @activity.totals.spec_whole_totals()
  prove every cohort: Period {
    whole.cohort_sizes.spec_look_up(cohort) >= @cohort_size(cohort)
  } by {
    prove whole.spec_look_up(:new(cohort)) == @activity.count_with_status(:new, cohort)
  }

  all = @activity.totals.whole_totals().cohort_sizes.nonzero.keys().sorted()
  prove every j in 0..all.size {
    every i in 0..j { all[i] < all[j] }
  }

  var chosen = List<Period>()
  for at, cohort in all {
    invariant every period: Period {
      chosen.has(period) == (all[..at].has(period) and @cohort_size(period) > 0)
    }

    size = @look_up(:new(cohort))
    if size > 0 { chosen.push(cohort) }
  }

  chosen
}

fn ChosenTotals.row(self, cohort: Period, latest: Period, max_age: Age) -> Row {
  proved require cohort <= latest and @cohort_size(cohort) > 0
  claim result.cohort == cohort and @activity.is_row(result, latest, max_age, @choice)

  size = @look_up(:new(cohort))
  length = row_length(cohort, latest, max_age)

  // Keep this a loop. With `map` the gate passes, but users can't add a package that's built on
  // this one (slow/package-on-top.sh).
  var by_age = List<Retention>()
  by_age.reserve(length)
  for age in 0..length {
    invariant by_age.size == age
    invariant every done, cell in by_age { @activity.is_cell(cell, cohort, done, @choice) }

    by_age.push(@cell(cohort, size, age))
  }

  Row { cohort, size, by_age }
}

fn ChosenTotals.cell(self, cohort: Period, size: Int, age: Age) -> Retention {
  proved require size == @cohort_size(cohort) > 0

  retention_of(@look_up(:retained(cohort, age)), size, @activity.is_cell_finished(cohort, age))
}

// This is `is_finished(cohort + age)`, but it subtracts because that sum could overflow.
fn Table.is_cell_finished(self, cohort: Period, age: Age) -> Bool {
  @last_finished is some(last) and age <= last - cohort
}
