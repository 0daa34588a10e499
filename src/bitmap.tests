fn bitmap_of(positions: [Position]) -> Bitmap {
  var bitmap = Bitmap.new()
  for position in positions { bitmap.add(position) }
  bitmap
}

test "the first 64 positions need no more words" { expect bitmap_of([63, 0, 17]).rest.is_empty() }

test "a distant position costs one word" {
  bitmap = bitmap_of([Int.max_value(), 0])
  expect bitmap.rest.size == 1
  expect bitmap.list() == [0, Int.max_value()]
}

test "positions on both sides of a word's edge are kept apart" {
  expect bitmap_of([128, 64, 127, 63, 64]).list() == [63, 64, 127, 128]
}

type NearPosition = Int where 0 <= it < 300

test "a bitmap behaves like a Set" (positions: List<NearPosition>) {
  var bitmap = Bitmap.new(), model = Set<Int>()
  for position in positions {
    bitmap.add(position)
    model.add(position)
  }

  expect bitmap.list().map(position => Int(position)) == model.keys().sorted()
  for position in -70..370 { expect bitmap.has(position) == model.has(position) }
}
