// One key's segment and active periods, and what those make the key in each period.

must only panic explicitly

import ./bitmap { Bitmap, is_rising }

// The number of a month, a week or any other step of time, where the next one is 1 greater. The
// range is the widest in which the distance between any two periods fits in an Int.
pub type Period = Int where -(1 << 62) < it < 1 << 62

// The number of periods since a cohort's own, which is age 0. It is never negative.
pub type Age = bitmap.Position

// What a key is in one period.
// - `new`: active for the first time.
// - `continuing`: active, as it was in the period before.
// - `returning`: active again after missing at least one period.
// - `lapsed`: not active, though it was in the period before.
pub type Status = new | continuing | returning | lapsed

// Something that a table keeps a running count of keys for.
pub type Figure = keys | new(Period) | active(Period) | continuing(Period) | retained(Period, Age)

// Where a table keeps a named segment, or none for the unnamed.
pub type SegmentId = u32?

// The bitmap is indexed by age and not by period, so that it's short however periods are numbered.
pub type History {
  pub readonly cohort: Period,
  ages: Bitmap,
  // A key stores just the id, which is far smaller than a name. The name is only for proofs.
  pub readonly segment_id: SegmentId = none,
  pub readonly segment: ProofOnly<Text> = proof_only(""),
}
  claim @ages.holds(0)
  claim every age: Age { not @ages.holds(age) or @cohort + age < 1 << 62 }

pub fn History.new(first: Period) -> History {
  claim result.cohort == first
  claim every period: Int { result.was_active(period) == (period == first) }

  var ages = Bitmap.new()
  ages.add(0)
  History { cohort: first, ages }
}

pub fn History.has(self, period: Int) -> Bool {
  claim result == @was_active(period)

  @cohort <= period < 1 << 62 and @ages.has(period - @cohort)
}

// Returns the ages at which the key was active, in rising order.
pub fn History.active_ages(self) -> List<Age> {
  claim every age: Age { result.has(age) == @was_active(@cohort + age) }
  claim is_rising(result)

  @ages.list()
}

pub fn History.add(edit self, period: Period) {
  claim @cohort == min(old @cohort, period)
  claim @segment_id == old @segment_id and @segment == old @segment
  claim every other: Int {
    @was_active(other) == (other == period or (old self).was_active(other))
  }

  claim every figure: Figure {
    @counts_in(figure) == (old self).would_count_in(figure, period)
  }

  if period >= @cohort {
    @ages.add(period - @cohort)
    return
  }

  var moved = History.new(period)
  ages = @active_ages()
  for at, age in ages {
    invariant every other: Int {
      moved.was_active(other) == (other == period or any i in 0..at { @cohort + ages[i] == other })
    }

    moved.ages.add(@cohort + age - period)
  }

  self = History { ..moved, segment_id: @segment_id, segment: @segment }
}

pub fn History.set_segment(edit self, id: SegmentId, name: Str) {
  @segment_id = id
  @segment = proof_only(name)
}

// Returns none before the key's first period, and while it stays away after lapsing.
pub fn History.status(self, period: Period) -> Status? {
  claim every status: Status { (result == status) == @has_status(status, period) }

  if period == @cohort { return :new }
  match (@has(period - 1), @has(period)) {
    (true, true) => :continuing
    (false, true) => :returning
    (true, false) => :lapsed
    (false, false) => none
  }
}

// The package's claims are written in terms of these definitions.

pub spec fn History.was_active(self, period: Int) -> Bool { @ages.holds(period - @cohort) }

pub spec fn History.has_status(self, status: Status, period: Int) -> Bool {
  match status {
    :new => @cohort == period
    :continuing => @was_active(period) and @was_active(period - 1)
    :returning => @was_active(period) and not @was_active(period - 1) and @cohort < period
    :lapsed => not @was_active(period) and @was_active(period - 1)
  }
}

pub spec fn History.is_retained(self, cohort: Int, age: Int) -> Bool {
  @cohort == cohort and @was_active(cohort + age)
}

pub spec fn History.counts_in(self, figure: Figure) -> Bool {
  match figure {
    :keys => true
    :new(period) => @has_status(:new, period)
    :active(period) => @was_active(period)
    :continuing(period) => @has_status(:continuing, period)
    :retained(cohort, age) => @is_retained(cohort, age)
  }
}

pub spec fn History.counts_for(self, segment: Str, figure: Figure) -> Bool {
  @segment == segment and @counts_in(figure)
}

// What `counts_in` will be once a period has been added.
pub spec fn History.would_count_in(self, figure: Figure, added: Int) -> Bool {
  match figure {
    :keys => true
    :new(period) => period == min(@cohort, added)
    :active(period) => period == added or @was_active(period)
    :continuing(period) =>
      (period == added or @was_active(period)) and (period - 1 == added or @was_active(period - 1))
    :retained(cohort, age) =>
      cohort == min(@cohort, added) and (cohort + age == added or @was_active(cohort + age))
  }
}
