// Laws that take several calls to state. This file is only here for its proofs, and the package's
// users can't import it.
//
// It imports every public module. One that it left out would be proved as a program of its own, and
// `stet prove` would list the steps that this program never reaches as "Not proved".

import ./cohorts { Age, Event, Period, Table }
import ./report

// Whatever happens in an unfinished period, no average changes.
pub fn unfinished_event_keeps_averages(
  edit activity: Table<Text>,
  key: Str,
  period: Period,
  age: Age,
) -> Bool {
  require not activity.is_finished(period)
  claim result

  before = activity.average_retention(age)
  activity.record(key, period)
  activity.average_retention(age) == before
}

// An event can only move its own key, and only to an earlier cohort.
pub fn event_moves_only_its_key(edit activity: Table<Text>, key: Str, period: Period, other: Str) {
  claim activity.cohort_of(key) == min(period, (old activity).cohort_of(key) else period)
  claim other == key or activity.cohort_of(other) == (old activity).cohort_of(other)

  activity.record(key, period)
}

// However a batch is ordered, no key ends up in a cohort that's later than one of its events.
pub fn batch_leaves_no_cohort_late(edit activity: Table<Text>, events: List<Event<Text>>) {
  claim every event in events {
    activity.cohort_of(event.key) is some(cohort) and cohort <= event.period
  }

  activity.record_all(events)
  prove every event in events { activity.was_active(event.key, event.period) }
}

// A key's status follows from its events alone, so the order in which they arrived can't matter.
pub proof fn status_follows_from_events(activity: Table<Text>, key: Text, period: Period) {
  spec status = activity.status_of(key, period)
  spec is_active = activity.was_active(key, period)
  spec was_just_active = Period.of(period - 1) is some(before) and activity.was_active(key, before)
  spec was_ever_active = any earlier: Period {
    earlier < period and activity.was_active(key, earlier)
  }

  claim (status == :new) == (is_active and not was_ever_active)
  claim (status == :continuing) == (is_active and was_just_active)
  claim (status == :returning) == (is_active and was_ever_active and not was_just_active)
  claim (status == :lapsed) == (not is_active and was_just_active)
}

// Has the reports proved along with the table that they read.
pub fn both_reports(activity: Table<Text>, first: Period, last: Period, max_age: Age) -> Text {
  report.retention(activity, max_age, number_of)
    + report.breakdown(activity, first, last, number_of)
}

fn number_of(period: Period) -> Text { "{period}" }
