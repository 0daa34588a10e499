// Prepares a batch of events to be recorded.

part of cohorts

// Returns each key's earliest event, and of several, the one whose name wins.
fn first_events<K: Key + Copy + Owned>(events: [NamedEvent<K>]) -> Map<K, NamedEvent<K>> {
  claim every key, first in result { first.key == key and events.has(first) }
  claim every event in events {
    result.get(event.key) is some(first)
      and not outranks(event.period, event.segment, first.period, first.segment)
  }

  var firsts = Map<K, NamedEvent<K>>()
  for event in events {
    if firsts.get(event.key) is some(first)
        and not outranks(event.period, event.segment, first.period, first.segment) {
      continue
    }

    firsts.set(event.key, event)
  }

  firsts
}
