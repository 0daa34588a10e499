// A count for each label, which is 0 until it's changed.

// A count that returns to 0 is dropped, so a cohort that all its keys have left holds no entries.
pub type Counts<Label: Key + Plain> {
  pub readonly nonzero: Map<Label, Int>,
  // The most entries that the map has had at a removal, since it last gave back its spare room.
  peak: Size = 0,
}
  claim every _, count in @nonzero { count != 0 }

pub fn Counts.new() -> Counts<Label> {
  claim every label: Label { result.get(label) == 0 }

  Counts { nonzero: Map() }
}

pub fn Counts.look_up(self, label: Label) -> Int {
  claim result == @get(label)

  @nonzero.get(label) else 0
}

pub fn Counts.add(edit self, label: Label, change: Int) {
  proved require Int.min_value() <= @get(label) + change <= Int.max_value()
  claim every other: Label {
    @get(other) == (old self).get(other) + (if other == label { change } else { 0 })
  }

  edit count = @nonzero.get_or_insert(label, 0)
  count += change
  if count != 0 { return }

  // A Map keeps the room of what's removed. Giving that back takes time in proportion to the
  // entries that remain, so it waits until as many have gone.
  @peak = max(@peak, @nonzero.size)
  @nonzero.swap_remove(label)
  if @nonzero.size <= @peak / 2 {
    @nonzero.shrink_to_fit()
    @peak = @nonzero.size
  }
}

pub fn Counts.add_all(edit self, other: Counts<Label>) {
  proved require @is_within(1 << 61) and other.is_within(1 << 61)
  claim every label: Label { @get(label) == (old self).get(label) + other.get(label) }

  for label, count in other.nonzero {
    // Only a user's `claim never panics` needs this, so put it back if it's pruned.
    invariant every seen: Label {
      @get(seen) == (old self).get(seen) + (if _rest.has(seen) { 0 } else { other.get(seen) })
    }

    @add(label, count)
  }
}

// What `look_up` gives, in a form that a `proved require` can use (AGENTS.md).
pub spec fn Counts.get(self, label: Label) -> Int { @nonzero.get(label) else 0 }

pub spec fn Counts.is_within(self, limit: Int) -> Bool {
  every label: Label { -limit <= @get(label) <= limit }
}

test "a count that returns to 0 is dropped" {
  var counts = Counts<Int>.new()
  counts.add(7, 2)
  counts.add(8, 1)
  counts.add(7, -2)
  expect counts.look_up(7) == 0 and counts.look_up(8) == 1
  expect counts.nonzero.keys() == [8]
}
