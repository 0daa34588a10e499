// Reads the running totals, and makes rows of them.

part of cohorts

fn Table.total(self, figure: Figure, choice: Choice, merged: Totals? = none) -> Int {
  proved require @is_merged(merged, choice)
  claim result
    == @histories.values().count(known => choice.has(known.segment) and known.counts_in(figure))

  if merged is some(totals) { return totals.look_up(figure) }
  @totals.total(figure, choice, proof_only(@histories.values()))
}

// Adds up the chosen segments once, if that would speed up reading every cohort at this many ages.
fn Table.merged(self, choice: Choice, age_count: F64) -> Totals? {
  claim @is_merged(result, choice)

  cohort_count = F64(@totals.whole_totals().cohort_sizes.nonzero.size)
  @totals.merged(choice, cohort_count * age_count, proof_only(@histories.values()))
}

fn Table.chosen_cohorts(self, choice: Choice, merged: Totals?) -> List<Period> {
  proved require @is_merged(merged, choice)
  claim every cohort: Period {
    result.has(cohort) == (@count_with_status_in(:new, cohort, choice) > 0)
  }

  claim is_rising(result)

  prove every cohort: Period {
    @totals.spec_whole_totals().cohort_sizes.spec_look_up(cohort)
      >= @count_with_status_in(:new, cohort, choice)
  } by {
    prove @totals.spec_whole_totals().spec_look_up(:new(cohort)) == @count_with_status(:new, cohort)
  }

  all = @totals.whole_totals().cohort_sizes.nonzero.keys().sorted()
  prove every j in 0..all.size {
    every i in 0..j { all[i] < all[j] }
  }

  var chosen = List<Period>()
  for at, cohort in all {
    invariant every period: Period {
      chosen.has(period)
        == (all[..at].has(period) and @count_with_status_in(:new, period, choice) > 0)
    }

    size = @total(:new(cohort), choice, merged)
    if size > 0 { chosen.push(cohort) }
  }

  chosen
}

fn Table.row(
  self,
  cohort: Period,
  latest: Period,
  max_age: Age,
  choice: Choice,
  merged: Totals?,
) -> Row {
  proved require @is_merged(merged, choice)
  proved require cohort <= latest and @count_with_status_in(:new, cohort, choice) > 0
  claim result.cohort == cohort and @is_row(result, latest, max_age, choice)

  size = @total(:new(cohort), choice, merged)
  length = row_length(cohort, latest, max_age)
  var by_age = List<Retention>()
  by_age.reserve(length)
  for age in 0..length {
    invariant by_age.size == age
    invariant every done, cell in by_age { @is_cell(cell, cohort, done, choice) }

    by_age.push(@cell(cohort, size, age, choice, merged))
  }

  Row { cohort, size, by_age }
}

fn Table.cell(
  self,
  cohort: Period,
  size: Int,
  age: Age,
  choice: Choice,
  merged: Totals?,
) -> Retention {
  proved require size == @count_with_status_in(:new, cohort, choice) > 0
  proved require @is_merged(merged, choice)

  retention_of(@total(:retained(cohort, age), choice, merged), size, @is_cell_finished(cohort, age))
}

// This is `is_finished(cohort + age)`, but it subtracts because that sum could overflow.
fn Table.is_cell_finished(self, cohort: Period, age: Age) -> Bool {
  @last_finished is some(last) and age <= last - cohort
}
