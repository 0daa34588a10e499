// Laws that take several calls to state, and the kinds of key that everything is proved for. This
// file is only here for its proofs, and the package's users can't import it.
//
// It imports every public module. One that it left out would be proved as a program of its own, and
// `stet prove` would list the steps that this program never reaches as "Not proved".

import ./cohorts {
  Age, Breakdown, Choice, CohortCount, Event, NamedEvent, Period, Retention, Table, all_cohorts,
}
import ./report

// Generic code is only proved for the types that it's called with, so each kind of key that
// README.md offers has a line here.
pub fn with_text_keys(key: Text, other: Text, period: Period, age: Age) {
  call_everything(key, other, period, age)
}

pub fn with_int_keys(key: Int, other: Int, period: Period, age: Age) {
  call_everything(key, other, period, age)
}

pub fn with_tuple_keys(key: (Text, Int), other: (Text, Int), period: Period, age: Age) {
  call_everything(key, other, period, age)
}

pub fn with_record_keys(key: Device, other: Device, period: Period, age: Age) {
  call_everything(key, other, period, age)
}

pub data Device { fleet: Text, serial: Int }

// Each function is then proved for all arguments, and not just for these. Add any new one here.
fn call_everything<K: Key + Copy + Owned>(key: K, other: K, period: Period, age: Age) {
  var activity = Table<K>.new()
  _ = unfinished_event_keeps_averages(edit activity, key, period, "", age, :all, all_cohorts)
  event_moves_only_its_key(edit activity, key, period, other)
  batch_leaves_no_cohort_late(edit activity, [Event { key, period }])

  _ = order_keeps_segment(activity, NamedEvent { key, period }, NamedEvent { key: other, period })

  // Nothing below needs this lemma. Citing it is what has it proved for K.
  proof status_follows_from_events(activity, key, period)

  // The same goes for this one.
  proof choices_add_up(activity, :all, :all, :all, period, age, all_cohorts)

  activity.record(key, period)
  activity.record_all([Event { key: other, period }])
  activity.record_all_named([NamedEvent { key: other, period }])
  activity.finish_through(period)
  _ = activity.is_finished(period)
  _ = activity.latest_period()
  _ = activity.key_count()
  _ = activity.was_active(key, period)
  _ = activity.cohort_of(key)
  _ = activity.segment_of(key)
  _ = activity.segments()
  _ = activity.status_of(key, period)
  _ = activity.breakdown(period)
  _ = activity.cohorts()
  _ = activity.retention(period, age)
  _ = activity.rows(age)
  _ = activity.average_retention(age)
  _ = report.retention(activity, age, number_of)
  _ = report.breakdown(activity, period, period, number_of)
  _ = report.comparison(activity, age)
}

fn number_of(period: Period) -> Text { "{period}" }

// Whatever happens in an unfinished period, no average changes.
pub fn unfinished_event_keeps_averages<K: Key + Copy + Owned>(
  edit activity: Table<K>,
  key: K,
  period: Period,
  segment: Str,
  age: Age,
  choice: Choice,
  latest: CohortCount,
) -> Bool {
  require not activity.is_finished(period)
  claim result

  before = activity.average_retention(age, choice, latest)
  spec earlier = activity
  activity.record(key, period, segment)
  proof cohorts.pooled_counts_agree(activity, earlier, age, choice, latest)
  activity.average_retention(age, choice, latest) == before
}

// An event can only move its own key, and only to an earlier cohort.
pub fn event_moves_only_its_key<K: Key + Copy + Owned>(
  edit activity: Table<K>,
  key: K,
  period: Period,
  other: K,
) {
  claim activity.cohort_of(key) == min(period, (old activity).cohort_of(key) else period)
  claim other == key or activity.cohort_of(other) == (old activity).cohort_of(other)

  activity.record(key, period)
}

// However a batch is ordered, no key ends up in a cohort that's later than one of its events.
pub fn batch_leaves_no_cohort_late<K: Key + Copy + Owned>(
  edit activity: Table<K>,
  events: List<Event<K>>,
) {
  claim every event in events {
    activity.cohort_of(event.key) is some(cohort) and cohort <= event.period
  }

  activity.record_all(events)
  prove every event in events { activity.was_active(event.key, event.period) }
}

// Two events leave every key in the same cohort and segment, whichever of them comes first.
pub fn order_keeps_segment<K: Key + Copy + Owned>(
  activity: Table<K>,
  one: NamedEvent<K>,
  other: NamedEvent<K>,
) -> Bool {
  claim result

  var forward = copy activity, backward = copy activity
  forward.record(one.key, one.period, one.segment)
  forward.record(other.key, other.period, other.segment)
  backward.record(other.key, other.period, other.segment)
  backward.record(one.key, one.period, one.segment)
  forward.cohort_of(one.key) == backward.cohort_of(one.key)
    and forward.segment_of(one.key) == backward.segment_of(one.key)
}

// If two choices share out the listed segments of a third, which may be the whole table, then their
// counts add up to its counts. So no key is in two segments, or in none.
pub proof fn choices_add_up<K: Key + Copy + Owned>(
  activity: Table<K>,
  one: Choice,
  other: Choice,
  both: Choice,
  period: Period,
  age: Age,
  latest: CohortCount,
) {
  spec is_shared_out = every segment in activity.segments() {
    Int(one.has(segment.name)) + Int(other.has(segment.name)) == Int(both.has(segment.name))
  }

  claim if is_shared_out {
    activity.key_count(one) + activity.key_count(other) == activity.key_count(both)
  }

  claim if is_shared_out {
    breakdowns_add_up(
      activity.breakdown(period, one),
      activity.breakdown(period, other),
      activity.breakdown(period, both),
    )
  }

  claim if is_shared_out {
    retentions_add_up(
      activity.retention(period, age, one),
      activity.retention(period, age, other),
      activity.retention(period, age, both),
    )
  }

  claim if is_shared_out {
    retentions_add_up(
      activity.average_retention(age, one, latest),
      activity.average_retention(age, other, latest),
      activity.average_retention(age, both, latest),
    )
  }

  prove every choice: Choice {
    0
      <= activity.count_retained_in(period, age, choice)
      <= activity.count_with_status_in(:new, period, choice)
  }

  if is_shared_out {
    cohorts.counts_add_up(activity, one, other, both, period, age, latest)
  }
}

spec fn breakdowns_add_up(one: Breakdown, other: Breakdown, both: Breakdown) -> Bool {
  one.active + other.active == both.active
    and one.new + other.new == both.new
    and one.continuing + other.continuing == both.continuing
    and one.returning + other.returning == both.returning
    and one.lapsed + other.lapsed == both.lapsed
}

spec fn retentions_add_up(one: Retention?, other: Retention?, both: Retention?) -> Bool {
  (one?.size else 0) + (other?.size else 0) == (both?.size else 0)
    and (one?.retained else 0) + (other?.retained else 0) == (both?.retained else 0)
}

// A key's status follows from its events alone, so the order in which they arrived can't matter.
pub proof fn status_follows_from_events<K: Key + Copy + Owned>(
  activity: Table<K>,
  key: K,
  period: Period,
) {
  spec status = activity.status_of(key, period)
  spec is_active = activity.was_active(key, period)
  spec was_just_active = Period.of(period - 1) is some(before) and activity.was_active(key, before)
  spec was_ever_active = any earlier: Period {
    earlier < period and activity.was_active(key, earlier)
  }

  claim (status == :new) == (is_active and not was_ever_active)
  claim (status == :continuing) == (is_active and was_just_active)
  claim (status == :returning) == (is_active and was_ever_active and not was_just_active)
  claim (status == :lapsed) == (not is_active and was_just_active)
}
