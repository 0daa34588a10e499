// This arithmetic is only safe because of a table's claims, so keep it out of Table's methods.
// A user's build checks generic code again without the claims, and refuses a guard there that needs
// them. test/user-project.sh catches that.

part of cohorts

fn breakdown_of(
  active: Int,
  active_before: Int,
  new: Int,
  continuing: Int,
  is_finished: Bool,
) -> Breakdown {
  proved require new >= 0 and 0 <= continuing <= active_before and new + continuing <= active

  Breakdown {
    active,
    new,
    continuing,
    returning: active - new - continuing,
    lapsed: active_before - continuing,
    is_finished,
  }
}

fn retention_of(retained: Int, size: Int, is_finished: Bool) -> Retention {
  proved require 0 <= retained <= size and size > 0

  Retention { retained, size, is_finished }
}

fn row_length(cohort: Period, latest: Period, max_age: Age) -> Age {
  proved require cohort <= latest

  min(max_age, latest - cohort) + 1
}

fn add_keys(edit total: Int, keys: Int) {
  proved require Int.min_value() <= total + keys <= Int.max_value()

  total += keys
}
