// Works out retention averages, by choosing the cohorts to pool and then adding them up.

part of cohorts

// Returns the averages at the first `age_count` ages, without visiting each chosen segment for
// each.
internal fn Table.average_retentions(
  self,
  age_count: Size,
  choice: Choice,
  latest: CohortCount,
) -> List<Retention?> {
  claim result.size == age_count
  claim every age, average in result { average == @average_retention(age, choice, latest) }

  chosen = @totals_for_ages(choice, F64(age_count))

  // Keep this a loop. With `map` the gate passes, but users can't add a package that's built on
  // this one (slow/package-on-top.sh).
  var averages = List<Retention?>()
  for age in 0..age_count {
    invariant averages.size == age

    averages.push(chosen.average(age, latest))
  }

  averages
}

fn ChosenTotals.average(self, age: Age, latest: CohortCount) -> Retention? {
  claim (result?.size else 0) == @activity.count_pooled(age, @choice, latest)
  claim (result?.retained else 0) == @activity.count_pooled_and_retained(age, @choice, latest)
  claim if result is some(average) { average.is_finished }
  claim if latest == all_cohorts or latest >= @activity.cohorts().size {
    (result?.size else 0) == @activity.count_finished_in(age, @choice)
      and (result?.retained else 0) == @activity.count_finished_and_retained_in(age, @choice)
  }

  @add_up(try @activity.pooled_cohorts(age, latest), age)
}

data CohortRange { after: Int, through: Int }

fn CohortRange.has(self, cohort: Period) -> Bool { @after < cohort <= @through }

// Returns the range of the cohorts that an average pools. If it's none, there are no such cohorts.
fn Table.pooled_cohorts(self, age: Age, latest: CohortCount) -> CohortRange? {
  claim every known in @histories.values() {
    (result is some(range) and range.has(known.cohort)) == @pools(known.cohort, age, latest)
  }

  claim if latest == all_cohorts or latest >= @cohorts().size {
    every cohort: Period {
      (result is some(range) and range.has(cohort)) == @spec_is_finished(cohort + age)
    }
  }

  through = try (try @last_finished).checked_sub(age)
  left_out = if latest == all_cohorts { none } else { @last_left_out(age, latest) }
  CohortRange { after: left_out else Int.min_value(), through }
}

// Returns the cohort just before the latest `count` that have finished this age, if there is one.
fn Table.last_left_out(self, age: Age, count: CohortCount) -> Period? {
  claim if result is not none { count < @cohorts().size }
  claim every cohort: Period {
    if @is_poolable(cohort, age) {
      (result is some(last) and cohort <= last) == (@count_later_cohorts(cohort, age) >= count)
    }
  }

  all = @cohorts()
  prove is_rising(all)
  finished = all.filter(cohort => @is_cell_finished(cohort, age))

  // The list has just the finished cohorts, in order, so those after one are all its later ones.
  prove every period: Period { finished.has(period) == @is_poolable(period, age) }
  prove every at, cohort in finished {
    @count_later_cohorts(cohort, age) == finished.size - 1 - at
  } by {
    later_periods_follow(finished, at, later => @is_poolable(later, age))
  }

  finished.reversed().get(count)
}

// Pools the chosen keys of these cohorts, which have finished this age. Returns none if they have
// no such keys.
fn ChosenTotals.add_up(self, pooled: CohortRange, age: Age) -> Retention? {
  spec keys = @activity.histories.values()
  claim (result?.size else 0)
    == keys.count(known => @choice.has(known.segment) and pooled.has(known.cohort))
  claim (result?.retained else 0) == keys.count(
    known => @choice.has(known.segment)
      and pooled.has(known.cohort)
      and known.was_active(known.cohort + age)
  )
  claim if result is some(average) { average.is_finished }

  cohorts = @activity.totals.whole_totals().cohort_sizes.nonzero

  // Every key's cohort is among those that the loop visits.
  prove every known in keys { cohorts.has(known.cohort) } by {
    prove @activity.count_with_status(:new, known.cohort) > 0
    prove @activity.totals.spec_whole_totals().spec_look_up(:new(known.cohort)) > 0
  }

  var retained = 0, size = 0
  for cohort, _ in cohorts {
    invariant size == keys.count(
      known => @choice.has(known.segment)
        and not _rest.has(known.cohort)
        and pooled.has(known.cohort)
    )
    invariant retained == keys.count(
      known => @choice.has(known.segment)
        and not _rest.has(known.cohort)
        and pooled.has(known.cohort)
        and known.was_active(known.cohort + age)
    )

    prove 0 <= retained <= size <= @activity.histories.size
    if not pooled.has(cohort) { continue }
    add_keys(edit retained, @look_up(:retained(cohort, age)))
    add_keys(edit size, @look_up(:new(cohort)))
  }

  if size == 0 { return none }
  retention_of(retained, size, is_finished: true)
}
