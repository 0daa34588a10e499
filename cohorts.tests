// The order of a batch changes no answer, so this looks at the order in which its keys were stored.
test "a batch is recorded oldest first" {
  var activity = Table<Text>.new()
  activity.record_all([
    Event { key: "bob", period: 2 },
    Event { key: "cy", period: 3 },
    Event { key: "ann", period: 4 },
    Event { key: "ann", period: -1 },
  ])
  expect activity.histories.keys() == ["ann", "bob", "cy"]
}
