// A set of numbers from 0 up, with one bit for each.

must only panic explicitly

pub type Position = Int where it >= 0

// Holds the 64 positions from `index * 64` on.
type Word { index: WordIndex, bits: u64 }
type WordIndex = Int where 0 <= it < 1 << 57

// The first word needs no allocation. The others are stored only once they have a bit set, so a
// position that's far from the rest costs one word, and not all the words up to it.
pub type Bitmap { first: u64, rest: List<Word> }
  claim every word in @rest { word.index > 0 }
  claim every j in 0..@rest.size {
    every i in 0..j { @rest[i].index < @rest[j].index }
  }

pub fn Bitmap.new() -> Bitmap {
  claim every position: Int { not result.holds(position) }

  Bitmap { first: 0, rest: [] }
}

pub fn Bitmap.has(self, position: Int) -> Bool {
  claim result == @holds(position)

  if position < 64 { return position >= 0 and is_set(@first, position) }
  word = @rest.get(place_of(@rest, position / 64)) else return false
  word.index == position / 64 and is_set(word.bits, position % 64)
}

pub fn Bitmap.add(edit self, position: Position) {
  claim every other: Int {
    @holds(other) == (other == position or (old self).holds(other))
  }

  if position < 64 {
    @first = with_bit(@first, position)
    return
  }

  index = position / 64
  at = place_of(@rest, index)
  if at < @rest.size and @rest[at].index == index {
    @rest[at].bits = with_bit(@rest[at].bits, position % 64)
  } else {
    @rest.insert(at, Word { index, bits: with_bit(0, position % 64) })
  }
}

// Returns the positions that are set, in rising order.
pub fn Bitmap.list(self) -> List<Position> {
  claim every position: Position { result.has(position) == @holds(position) }
  claim is_rising(result)

  var positions = List<Position>()
  Word { index: 0, bits: @first }.list_into(edit positions)
  for word in @rest { word.list_into(edit positions) }

  positions
}

fn Word.list_into(self, edit positions: List<Position>) {
  proved require is_rising(positions) and every position in positions { position < @index * 64 }
  claim is_rising(positions) and every position in positions { position < @index * 64 + 64 }
  claim every position: Position {
    positions.has(position) == ((old positions).has(position) or @holds(position))
  }

  var left = @bits
  spec var done = 0
  while left != 0 {
    decreases left
    invariant every bit in 0..64 { has_bit(left, bit) == (bit >= done and has_bit(@bits, bit)) }
    invariant every position: Position {
      positions.has(position)
        == ((old positions).has(position) or (@holds(position) and position % 64 < done))
    }

    lowest = pop_lowest(edit left)
    positions.push(@index * 64 + lowest)
    spec done = lowest + 1
  }
}

// Returns where the word with this index is, or where it would go.
fn place_of(words: [Word], index: Int) -> Int { words.partition_point(word => word.index < index) }

type Bit = Int where 0 <= it < 64

fn is_set(bits: u64, bit: Bit) -> Bool {
  claim result == has_bit(bits, bit)

  ((bits >> bit) & 1) == 1
}

fn with_bit(bits: u64, bit: Bit) -> u64 {
  claim every other in 0..64 {
    has_bit(result, other) == (other == bit or has_bit(bits, other))
  }

  bits | (u64(1) << bit)
}

// Clears the lowest bit that's set, and returns which one it was.
fn pop_lowest(edit bits: u64) -> Bit {
  require bits != 0
  claim has_bit(old bits, result) and bits < old bits
  claim every bit in 0..64 { bit >= result or not has_bit(old bits, bit) }
  claim every bit in 0..64 {
    has_bit(bits, bit) == (bit != result and has_bit(old bits, bit))
  }

  lowest = bits.trailing_zeros()
  bits &= bits - 1
  lowest
}

// What the words mean. The claims above are written in terms of this.
pub spec fn Bitmap.holds(self, position: Int) -> Bool {
  if position < 64 {
    position >= 0 and has_bit(@first, position)
  } else {
    any word in @rest { word.holds(position) }
  }
}

spec fn Word.holds(self, position: Int) -> Bool {
  position >= 0 and position / 64 == @index and has_bit(@bits, position % 64)
}

pub spec fn is_rising(numbers: [Int]) -> Bool {
  every j in 0..numbers.size {
    every i in 0..j { numbers[i] < numbers[j] }
  }
}
