// Works out retention averages.

part of cohorts

// Returns the averages at the first `age_count` ages, without visiting each chosen segment for
// each.
internal fn Table.average_retentions(
  self,
  age_count: Size,
  choice: Choice,
  latest: CohortCount,
) -> List<Retention?> {
  claim result.size == age_count
  claim every age, average in result { average == @average_retention(age, choice, latest) }

  merged = @merged(choice, F64(age_count))
  var averages = List<Retention?>()
  for age in 0..age_count {
    invariant averages.size == age

    averages.push(@average(age, choice, latest, merged))
  }

  averages
}

fn Table.average(
  self,
  age: Age,
  choice: Choice,
  latest: CohortCount,
  merged: Totals?,
) -> Retention? {
  proved require @is_merged(merged, choice)
  claim (result?.size else 0) == @count_pooled(age, choice, latest)
  claim (result?.retained else 0) == @count_pooled_and_retained(age, choice, latest)
  claim if result is some(average) { average.is_finished }
  claim if latest == all_cohorts or latest >= @cohorts().size {
    (result?.size else 0) == @count_finished_in(age, choice)
      and (result?.retained else 0) == @count_finished_and_retained_in(age, choice)
  }

  cohorts = @totals.whole_totals().cohort_sizes.nonzero

  // Every key's cohort is among those that the loop visits.
  prove every known in @histories.values() { cohorts.has(known.cohort) } by {
    prove @count_with_status(:new, known.cohort) > 0
    prove @totals.spec_whole_totals().spec_look_up(:new(known.cohort)) > 0
  }

  left_out = if latest == all_cohorts { none } else { @last_left_out(age, latest) }
  prove every cohort, _ in cohorts {
    @pools(cohort, age, latest)
      == (@spec_is_finished(cohort + age) and not (left_out is some(last) and cohort <= last))
  } by {
    prove @totals.spec_whole_totals().spec_look_up(:new(cohort)) == @count_with_status(:new, cohort)
    prove @is_poolable(cohort, age) == @spec_is_finished(cohort + age)
  }

  var retained = 0, size = 0
  for cohort, _ in cohorts {
    invariant size == @histories.values().count(
      known => choice.has(known.segment)
        and not _rest.has(known.cohort)
        and @pools(known.cohort, age, latest)
    )
    invariant retained == @histories.values().count(
      known => choice.has(known.segment)
        and not _rest.has(known.cohort)
        and @pools(known.cohort, age, latest)
        and known.was_active(known.cohort + age)
    )

    prove 0 <= retained <= size <= @histories.size
    if not @is_cell_finished(cohort, age) { continue }
    if left_out is some(last) and cohort <= last { continue }
    add_keys(edit retained, @total(:retained(cohort, age), choice, merged))
    add_keys(edit size, @total(:new(cohort), choice, merged))
  }

  if size == 0 { return none }
  retention_of(retained, size, is_finished: true)
}

// Returns the cohort just before the latest `count` that have finished this age, if there is one.
fn Table.last_left_out(self, age: Age, count: CohortCount) -> Period? {
  claim if result is not none { count < @cohorts().size }
  claim every cohort: Period {
    if @is_poolable(cohort, age) {
      (result is some(last) and cohort <= last) == (@count_later_cohorts(cohort, age) >= count)
    }
  }

  all = @cohorts()
  prove is_rising(all)
  finished = all.filter(cohort => @is_cell_finished(cohort, age))

  // The list has just the finished cohorts, in order, so those after one are all its later ones.
  prove every period: Period { finished.has(period) == @is_poolable(period, age) }
  prove every at, cohort in finished {
    @count_later_cohorts(cohort, age) == finished.size - 1 - at
  } by {
    later_periods_follow(finished, at, later => @is_poolable(later, age))
  }

  finished.reversed().get(count)
}
