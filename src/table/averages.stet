// Works out retention averages.

part of cohorts

// Returns the averages at the first `age_count` ages, without visiting each chosen segment for
// each.
internal fn Table.average_retentions(
  self,
  age_count: Size,
  choice: Choice,
  latest: CohortCount,
) -> List<Retention?> {
  claim result.size == age_count
  claim every age, average in result { average == @average_retention(age, choice, latest) }

  chosen = @totals_for_ages(choice, F64(age_count))
  var averages = List<Retention?>()
  for age in 0..age_count {
    invariant averages.size == age

    averages.push(chosen.average(age, latest))
  }

  averages
}

fn ChosenTotals.average(self, age: Age, latest: CohortCount) -> Retention? {
  claim (result?.size else 0) == @activity.count_pooled(age, @choice, latest)
  claim (result?.retained else 0) == @activity.count_pooled_and_retained(age, @choice, latest)
  claim if result is some(average) { average.is_finished }
  claim if latest == all_cohorts or latest >= @activity.cohorts().size {
    (result?.size else 0) == @activity.count_finished_in(age, @choice)
      and (result?.retained else 0) == @activity.count_finished_and_retained_in(age, @choice)
  }

  cohorts = @activity.totals.whole_totals().cohort_sizes.nonzero

  // Every key's cohort is among those that the loop visits.
  prove every known in @activity.histories.values() { cohorts.has(known.cohort) } by {
    prove @activity.count_with_status(:new, known.cohort) > 0
    prove @activity.totals.spec_whole_totals().spec_look_up(:new(known.cohort)) > 0
  }

  left_out = if latest == all_cohorts { none } else { @activity.last_left_out(age, latest) }
  prove every cohort, _ in cohorts {
    @activity.pools(cohort, age, latest)
      == (@activity.spec_is_finished(cohort + age)
        and not (left_out is some(last) and cohort <= last))
  } by {
    prove @activity.totals.spec_whole_totals().spec_look_up(:new(cohort))
      == @activity.count_with_status(:new, cohort)
    prove @activity.is_poolable(cohort, age) == @activity.spec_is_finished(cohort + age)
  }

  var retained = 0, size = 0
  for cohort, _ in cohorts {
    invariant size == @activity.histories.values().count(
      known => @choice.has(known.segment)
        and not _rest.has(known.cohort)
        and @activity.pools(known.cohort, age, latest)
    )
    invariant retained == @activity.histories.values().count(
      known => @choice.has(known.segment)
        and not _rest.has(known.cohort)
        and @activity.pools(known.cohort, age, latest)
        and known.was_active(known.cohort + age)
    )

    prove 0 <= retained <= size <= @activity.histories.size
    if not @activity.is_cell_finished(cohort, age) { continue }
    if left_out is some(last) and cohort <= last { continue }
    add_keys(edit retained, @look_up(:retained(cohort, age)))
    add_keys(edit size, @look_up(:new(cohort)))
  }

  if size == 0 { return none }
  retention_of(retained, size, is_finished: true)
}

// Returns the cohort just before the latest `count` that have finished this age, if there is one.
fn Table.last_left_out(self, age: Age, count: CohortCount) -> Period? {
  claim if result is not none { count < @cohorts().size }
  claim every cohort: Period {
    if @is_poolable(cohort, age) {
      (result is some(last) and cohort <= last) == (@count_later_cohorts(cohort, age) >= count)
    }
  }

  all = @cohorts()
  prove is_rising(all)
  finished = all.filter(cohort => @is_cell_finished(cohort, age))

  // The list has just the finished cohorts, in order, so those after one are all its later ones.
  prove every period: Period { finished.has(period) == @is_poolable(period, age) }
  prove every at, cohort in finished {
    @count_later_cohorts(cohort, age) == finished.size - 1 - at
  } by {
    later_periods_follow(finished, at, later => @is_poolable(later, age))
  }

  finished.reversed().get(count)
}
