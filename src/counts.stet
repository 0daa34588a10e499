// A count for each label, which is 0 until it's changed.

// A count that returns to 0 is dropped, so a cohort that all its keys have left holds no entries.
pub type Counts<Label: Key + Plain> {
  pub readonly nonzero: Map<Label, Int>,
  // The most entries that the map has had at a removal, since it last gave back its spare room.
  peak: Size = 0,
}
  claim every _, count in @nonzero { count != 0 }

pub fn Counts.new() -> Counts<Label> {
  claim every label: Label { result.spec_look_up(label) == 0 }

  Counts { nonzero: Map() }
}

pub fn Counts.look_up(self, label: Label) -> Int {
  claim result == @spec_look_up(label)

  @nonzero.get(label) else 0
}

pub fn Counts.add(edit self, label: Label, change: Int) {
  proved require Int.min_value() <= @spec_look_up(label) + change <= Int.max_value()
  claim every other: Label {
    @spec_look_up(other)
      == (old self).spec_look_up(other) + (if other == label { change } else { 0 })
  }

  edit count = @nonzero.get_or_insert(label, 0)
  count += change
  if count != 0 { return }

  // A Map keeps the room of what's removed. Giving that back takes time in proportion to the
  // entries that remain, so it waits until as many have gone.
  @peak = max(@peak, @nonzero.size)
  @nonzero.swap_remove(label)
  if @nonzero.size <= @peak / 2 {
    @nonzero.shrink_to_fit()
    @peak = @nonzero.size
  }
}

pub fn Counts.add_all(edit self, other: Counts<Label>) {
  proved require @is_within(1 << 61) and other.is_within(1 << 61)
  claim every label: Label {
    @spec_look_up(label) == (old self).spec_look_up(label) + other.spec_look_up(label)
  }

  for label, count in other.nonzero {
    // Only a user's `claim never panics` needs this, so put it back if it's pruned.
    invariant every seen: Label {
      @spec_look_up(seen)
        == (old self).spec_look_up(seen)
          + (if _rest.has(seen) { 0 } else { other.spec_look_up(seen) })
    }

    @add(label, count)
  }
}

// `look_up`, for proofs only. Keep both: if a `proved require` reaches ordinary code, the gate
// passes, but users can't add a package that's built on this one (slow/package-on-top.sh).
pub spec fn Counts.spec_look_up(self, label: Label) -> Int { @nonzero.get(label) else 0 }

pub spec fn Counts.is_within(self, limit: Int) -> Bool {
  every label: Label { -limit <= @spec_look_up(label) <= limit }
}

test "a count that returns to 0 is dropped" {
  var counts = Counts<Int>.new()
  counts.add(7, 2)
  counts.add(8, 1)
  counts.add(7, -2)
  expect counts.look_up(7) == 0 and counts.look_up(8) == 1
  expect counts.nonzero.keys() == [8]
}
