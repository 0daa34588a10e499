// The running totals of each segment and of the whole table.

import ./choices { Choice }
import ./history { Figure, History, Period, SegmentId }
import ./naming { comes_before, outranks, unnamed }
import ./totals { Totals, max_keys }

pub type Segments {
  unnamed_totals: Totals = Totals.new(),
  // A history holds its segment's position here, so a segment stays even once its keys have left.
  named_totals: Map<Text, Totals> = Map(),
  // Until a key is named, the unnamed are the whole table, and nothing is counted twice.
  whole: Totals? = none,
}
  claim not @named_totals.has(unnamed)
  claim @whole is not none or @named_totals.is_empty()

pub fn Segments.new() -> Segments {
  claim every figure: Figure { result.spec_whole_totals().spec_look_up(figure) == 0 }
  claim every name: Text {
    every figure: Figure { result.spec_look_up(name, figure) == 0 }
  }

  Segments {}
}

pub fn Segments.whole_totals(self) -> read Totals {
  claim identical(result, @spec_whole_totals())

  if @whole is some(whole) { whole } else { @unnamed_totals }
}

// Returns one segment's count.
pub fn Segments.look_up(self, name: Str, figure: Figure) -> Int {
  claim result == @spec_look_up(name, figure)

  @totals_by_name(name)?.look_up(figure) else 0
}

fn Segments.totals_by_name(self, name: Str) -> read Totals? {
  if name == unnamed { @unnamed_totals } else { @named_totals.get(name) }
}

// Returns the totals of a history's own segment.
fn Segments.totals_of(self, history: History) -> edit Totals {
  require history.segment_id is not some(id) or id < @named_totals.size

  if history.segment_id is some(id) { @named_totals.value_at(id) } else { @unnamed_totals }
}

// Returns the chosen segments' counts, added up. `histories` are those that have been counted.
pub fn Segments.total(
  self,
  figure: Figure,
  choice: Choice,
  histories: ProofOnly<List<History>>,
) -> Int {
  proved require histories.size <= max_keys
  proved require @spec_whole_totals().spec_look_up(figure)
    == histories.count(known => known.counts_in(figure))
  proved require every name: Text {
    @spec_look_up(name, figure) == histories.count(known => known.counts_for(name, figure))
  }

  claim result == histories.count(known => choice.has(known.segment) and known.counts_in(figure))

  :only(names) = choice else return @whole_totals().look_up(figure)
  var total = 0
  for name in names {
    invariant total == histories.count(
      known => names.has(known.segment) and not _rest.has(known.segment) and known.counts_in(figure)
    )

    total += @look_up(name, figure)
  }

  total
}

// Returns the chosen segments' totals added into one, for a caller that wants about `figure_count`
// figures. Returns none if it's quicker to call `total` for each.
pub fn Segments.merged(
  self,
  choice: Choice,
  figure_count: F64,
  histories: ProofOnly<List<History>>,
) -> Totals? {
  proved require histories.size <= max_keys
  proved require every name: Text {
    every figure: Figure {
      @spec_look_up(name, figure) == histories.count(known => known.counts_for(name, figure))
    }
  }

  claim if result is some(merged) {
    every figure: Figure {
      merged.spec_look_up(figure)
        == histories.count(known => choice.has(known.segment) and known.counts_in(figure))
    }
  }

  :only(names) = choice else return none

  // Merging reads each segment in order, whereas lookups go from one to another. With many segments
  // that misses the cache, and a lookup was measured to cost as much as merging about 8 entries.
  lookup_cost = F64(min(names.size, 8))
  if @entry_count(names) >= figure_count * F64(names.size) * lookup_cost { return none }

  var merged = Totals.new()
  for name in names {
    invariant every figure: Figure {
      merged.spec_look_up(figure) == histories.count(
        known => names.has(known.segment)
          and not _rest.has(known.segment)
          and known.counts_in(figure)
      )
    }

    if @totals_by_name(name) is some(totals) { merged.add_all(totals) }
  }

  merged
}

fn Segments.entry_count(self, names: Set<Text>) -> F64 {
  var count = 0.0
  for name in names { count += F64(@totals_by_name(name)?.entry_count() else 0) }
  count
}

// Returns the names of the segments that have keys, in order.
pub fn Segments.names(self) -> List<Text> {
  claim every name: Text { result.has(name) == (@spec_look_up(name, :keys) > 0) }
  claim every j in 0..result.size {
    every i in 0..j { comes_before(result[i], result[j]) }
  }

  var names = @named_totals.keys().filter(name => @look_up(name, :keys) > 0).sorted()
  if @look_up(unnamed, :keys) > 0 { names.push(unnamed) }
  names
}

pub fn Segments.name_of(self, history: History) -> Str {
  proved require @knows(history)
  claim result == history.segment

  if history.segment_id is some(id) { @named_totals.key_at(id) } else { unnamed }
}

// Counts a key that hasn't been seen before, and returns its history.
pub fn Segments.add_key(edit self, period: Period, name: Str) -> History {
  proved require @has_room()
  claim result.cohort == period and result.segment == name
  claim every other: Int { result.was_active(other) == (other == period) }
  claim @knows(result) and @knows_all_of(old self)
  claim every figure: Figure {
    @spec_whole_totals().spec_look_up(figure)
      == (old self).spec_whole_totals().spec_look_up(figure) + Int(result.counts_in(figure))
  }

  claim every other: Text {
    every figure: Figure {
      @spec_look_up(other, figure)
        == (old self).spec_look_up(other, figure) + Int(result.counts_for(other, figure))
    }
  }

  var history = History.new(period)
  history.set_segment(@id_of(name), name)
  @totals_of(history).add_key(history)
  if edit @whole is some(whole) { whole.add_key(history) }
  history
}

// Adds an event to a history that's already counted.
pub fn Segments.add_event(edit self, edit history: History, period: Period, name: Str) {
  // Joining these with `and` would pass the gate, but fail slow/package-on-top.sh.
  proved require @has_room()
  proved require @knows(history)
  claim history.cohort == min(old history.cohort, period)
  claim if period < old history.cohort
      or (period == old history.cohort and comes_before(name, old history.segment)) {
    history.segment == name
  } else {
    history.segment == old history.segment
  }

  claim every other: Int {
    history.was_active(other) == (other == period or (old history).was_active(other))
  }

  claim @knows(history) and @knows_all_of(old self)
  claim if (old history).was_active(period) and history.segment == old history.segment {
    identical(self, old self) and identical(history, old history)
  }

  claim every figure: Figure {
    @spec_whole_totals().spec_look_up(figure) - (old self).spec_whole_totals().spec_look_up(figure)
      == Int(history.counts_in(figure)) - Int((old history).counts_in(figure))
  }

  claim every other: Text {
    every figure: Figure {
      @spec_look_up(other, figure) - (old self).spec_look_up(other, figure)
        == Int(history.counts_for(other, figure)) - Int((old history).counts_for(other, figure))
    }
  }

  decides = outranks(period, name, history.cohort, @name_of(history))
  if not history.has(period) {
    @add_period(history, period)
    history.add(period)
  }

  if decides and name != @name_of(history) {
    id = @id_of(name)
    @count_history(history, -1)
    history.set_segment(id, name)
    @count_history(history, 1)
  }
}

// Counts a period that's about to be added to a history.
fn Segments.add_period(edit self, history: History, period: Period) {
  // These are on separate lines for the same reason as in `add_event`.
  proved require @has_room()
  proved require @knows(history) and not history.was_active(period)
  claim @knows_all_of(old self)
  claim every figure: Figure {
    @spec_whole_totals().spec_look_up(figure) - (old self).spec_whole_totals().spec_look_up(figure)
      == Int(history.would_count_in(figure, period)) - Int(history.counts_in(figure))
  }

  claim every name: Text {
    every figure: Figure {
      @spec_look_up(name, figure) - (old self).spec_look_up(name, figure)
        == if name == history.segment {
          Int(history.would_count_in(figure, period)) - Int(history.counts_in(figure))
        } else {
          0
        }
    }
  }

  @totals_of(history).add_period(history, period)
  if edit @whole is some(whole) { whole.add_period(history, period) }
}

// Adds a key to its segment if `change` is 1, or takes it out if that's -1.
fn Segments.count_history(edit self, history: History, change: Int) {
  proved require @knows(history) and @whole is not none and (change == 1 or change == -1)
  proved require every figure: Figure {
    -1 <= @spec_look_up(history.segment, figure) <= max_keys + 1
  }

  claim @knows_all_of(old self) and identical(@whole, old @whole)
  claim every name: Text {
    every figure: Figure {
      @spec_look_up(name, figure) - (old self).spec_look_up(name, figure)
        == if history.counts_for(name, figure) { change } else { 0 }
    }
  }

  @totals_of(history).count_history(history, change)
}

// Adds the segment if it's new.
fn Segments.id_of(edit self, name: Str) -> SegmentId {
  claim @is_id_of(result, name) and @knows_all_of(old self)
  claim identical(@spec_whole_totals(), (old self).spec_whole_totals())
  claim every other: Text {
    every figure: Figure {
      @spec_look_up(other, figure) == (old self).spec_look_up(other, figure)
    }
  }

  if name == unnamed { return none }
  if @whole is none { @whole = @unnamed_totals }
  u32(@named_totals.position_or_insert(name, Totals.new()))
}

// The rest is for proofs only, and `proved require`s use it. If one of those reaches ordinary code,
// the gate passes, but users can't add a package that's built on this one (slow/package-on-top.sh).
// So the next two repeat `whole_totals` and `look_up`, and mustn't call them.

pub spec fn Segments.spec_whole_totals(self) -> Totals {
  if @whole is some(whole) { whole } else { @unnamed_totals }
}

pub spec fn Segments.spec_look_up(self, name: Str, figure: Figure) -> Int {
  if name == unnamed {
    @unnamed_totals.spec_look_up(figure)
  } else {
    @named_totals.get(name)?.spec_look_up(figure) else 0
  }
}

// A history's id stands for its segment.
pub spec fn Segments.knows(self, history: History) -> Bool {
  @is_id_of(history.segment_id, history.segment)
}

// `key_at` would be shorter than `entry_list()`, but it counts as ordinary code, so it would stop
// users from adding a package that's built on this one.
spec fn Segments.is_id_of(self, id: SegmentId, name: Str) -> Bool {
  if id is some(at) {
    at < @named_totals.size and @named_totals.entry_list()[at].key == name
  } else {
    name == unnamed
  }
}

// No id has changed its meaning. This avoids `key_at`, as `is_id_of` does.
pub spec fn Segments.knows_all_of(self, earlier: Segments) -> Bool {
  earlier.named_totals.size <= @named_totals.size and every id in 0..earlier.named_totals.size {
    @named_totals.entry_list()[id].key == earlier.named_totals.entry_list()[id].key
  }
}

// Every total is far from overflowing. A table has to prove this before each change.
pub spec fn Segments.has_room(self) -> Bool {
  (every figure: Figure { 0 <= @spec_whole_totals().spec_look_up(figure) <= max_keys })
    and every name: Text {
      every figure: Figure { 0 <= @spec_look_up(name, figure) <= max_keys }
    }
}
