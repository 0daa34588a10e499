// A choice of segments.

// The keys that an answer counts: the whole table's, or only those of some segments.
pub type Choice = all | only(Set<Text>)

// Chooses the segments with these names. Repeats, and segments with no keys, add nothing.
pub fn Choice.of(names: [Text]) -> Choice {
  claim every name: Text { result.has(name) == names.has(name) }

  :only(Set.of(names))
}

pub spec fn Choice.has(self, name: Str) -> Bool {
  match self {
    :all => true
    :only(names) => names.has(name)
  }
}
