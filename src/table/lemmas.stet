// The lemmas that a table's proofs and proved.stet's laws cite.

part of cohorts

// The part of proved.stet's `choices_add_up` that has to look at the keys.
internal proof fn counts_add_up<K: Key + Copy + Owned>(
  activity: Table<K>,
  one: Choice,
  other: Choice,
  both: Choice,
  period: Period,
  age: Age,
  latest: CohortCount,
) {
  require every name: Text {
    if activity.count_in_segment(name) > 0 {
      Int(one.has(name)) + Int(other.has(name)) == Int(both.has(name))
    }
  }

  claim activity.key_count(one) + activity.key_count(other) == activity.key_count(both)
  claim activity.count_active_in(period, one) + activity.count_active_in(period, other)
    == activity.count_active_in(period, both)
  claim every status: Status {
    activity.count_with_status_in(status, period, one)
        + activity.count_with_status_in(status, period, other)
      == activity.count_with_status_in(status, period, both)
  }

  claim activity.count_retained_in(period, age, one)
      + activity.count_retained_in(period, age, other)
    == activity.count_retained_in(period, age, both)
  claim activity.count_pooled(age, one, latest) + activity.count_pooled(age, other, latest)
    == activity.count_pooled(age, both, latest)
  claim activity.count_pooled_and_retained(age, one, latest)
      + activity.count_pooled_and_retained(age, other, latest)
    == activity.count_pooled_and_retained(age, both, latest)

  prove every known in activity.histories.values() {
    Int(one.has(known.segment)) + Int(other.has(known.segment)) == Int(both.has(known.segment))
  }
}

// The part of proved.stet's `unfinished_event_keeps_averages` that has to look at the keys.
internal proof fn pooled_counts_agree<K: Key + Copy + Owned>(
  activity: Table<K>,
  earlier: Table<K>,
  age: Age,
  choice: Choice,
  latest: CohortCount,
) {
  require activity.keeps_finished_periods(earlier)
  claim activity.count_pooled(age, choice, latest) == earlier.count_pooled(age, choice, latest)
  claim activity.count_pooled_and_retained(age, choice, latest)
    == earlier.count_pooled_and_retained(age, choice, latest)

  spec now = activity.histories.values()
  spec before = earlier.histories.values()
  prove every period: Int {
    activity.is_poolable(period, age) == earlier.is_poolable(period, age)
  }

  // So the same cohorts are the latest in both tables.
  prove every cohort: Period {
    activity.count_later_cohorts(cohort, age) == earlier.count_later_cohorts(cohort, age)
  }

  counts_agree(
    now,
    before,
    known => choice.has(known.segment) and activity.pools(known.cohort, age, latest),
    known => choice.has(known.segment) and earlier.pools(known.cohort, age, latest),
  )
  counts_agree(
    now,
    before,
    known => choice.has(known.segment)
      and activity.pools(known.cohort, age, latest)
      and known.was_active(known.cohort + age),
    known => choice.has(known.segment)
      and earlier.pools(known.cohort, age, latest)
      and known.was_active(known.cohort + age),
  )
}

// Two lists have the same count if the longer adds nothing to it, and they agree on the rest.
proof fn counts_agree(
  now: [History],
  before: [History],
  counts: fn(History) -> Bool,
  counted: fn(History) -> Bool,
) {
  require before.size <= now.size
  require every at, known in now { counts(known) == (at < before.size and counted(before[at])) }
  decreases now.size
  claim now.count(counts) == before.count(counted)

  if now.size > 0 {
    counts_agree(now[..now.size - 1], before[..min(before.size, now.size - 1)], counts, counted)
  }
}

// In a rising list, the periods that are later than one are just those that follow it.
proof fn later_periods_follow(periods: [Period], at: Int, is_listed: fn(Int) -> Bool) {
  require is_rising(periods) and 0 <= at < periods.size
  require every period: Period { is_listed(period) == periods.has(period) }
  decreases periods.size - at
  claim range_list(periods[at] + 1, 1 << 62).count(is_listed) == periods.size - 1 - at

  if periods.get(at + 1) is some(next) {
    later_periods_follow(periods, at + 1, is_listed)
    range_list_join(periods[at] + 1, next + 1, 1 << 62)
    prove range_list(periods[at] + 1, next).count(is_listed) == 0
    prove range_list(periods[at] + 1, next + 1).count(is_listed) == 1
  }
}
