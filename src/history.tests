fn history_of(first: Period, others: [Period]) -> History {
  var history = History.new(first)
  for period in others { history.add(period) }
  history
}

test "a key is new, continues, lapses once and returns" {
  history = history_of(3, [4, 7])
  expect history.status(2) is none
  expect history.status(3) == :new
  expect history.status(4) == :continuing
  expect history.status(5) == :lapsed
  expect history.status(6) is none
  expect history.status(7) == :returning
  expect history.status(8) == :lapsed
}

test "an earlier period becomes the cohort, and pushes the others past the first word" {
  history = history_of(10, [11, 73, -2])
  expect history.cohort == -2
  expect history.active_ages() == [0, 12, 13, 75]
  expect history.status(10) == :returning
}

test "a history can span the whole range of periods" {
  last: Period = (1 << 62) - 1
  history = each(history_of(last, [-last]), history_of(-last, [last]))
  expect history.active_ages() == [0, 2 * last]
  expect history.status(-last) == :new and history.status(last) == :returning
}
