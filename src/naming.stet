// The rule for which of a key's events names its segment.

import ./history { Period }

// The name of the segment of keys that have no name.
pub const unnamed = ""

// Names are in order of code point, with the unnamed last. That's both the order in which segments
// are listed, and the order in which names win.
pub fn comes_before(name: Str, other: Str) -> Bool {
  claim if name == unnamed {
    not result
  } else if other == unnamed {
    result
  } else {
    result == (name < other)
  }

  name != unnamed and (other == unnamed or name < other)
}

// Of two events for one key, the earlier decides its segment, and in one period the first name
// does.
pub fn outranks(period: Period, name: Str, other_period: Period, other_name: Str) -> Bool {
  period < other_period or (period == other_period and comes_before(name, other_name))
}
