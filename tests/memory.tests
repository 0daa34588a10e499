// A table's memory depends on where its keys are, and not on where they've been.
import sim

import cohorts { Table }

// A copy of a Map has as much spare room as the original, so this counts that too.
fn bytes_of(activity: Table<Int>) -> Int {
  sim.bytes_allocated(() => {
    var twin = copy activity
    twin.finish_through(0)
  })
}

type Few = Int where 0 <= it < 4
type Stride = Int where 1 <= it <= 3

// - `by_name`: a name that wins in the cohort's own period.
// - `by_cohort`: an earlier period, with a name of its own.
// - `to_unnamed`: an earlier period with no name, before each of those.
type Move = by_name | by_cohort | to_unnamed

const names: List<Text> = List.filled_by(20, at => "plan {(99 - at).zero_pad(2)}")

test "a segment keeps no room for keys that have left it" (
  move: Move,
  leaving: Few,
  staying: Few,
  stride: Stride,
) {
  // Key 0 and the others that leave pass through every segment, and end in the last.
  var visits = List<(Int, Int, Text)>(), rest = List<(Int, Int, Text)>()
  for at, name in names {
    period = if move == :by_name { 0 } else { -2 * at }
    for key in 0..=leaving {
      if move == :to_unnamed { visits.push((key, period + 1, "")) }
      visits.push((key, period, name))
    }

    for key in 0..staying { rest.push((10 + at * 4 + key, period, name)) }
  }

  for key in 0..=leaving {
    for step in 1..=200 { rest.push((key, step * stride + key, "")) }
  }

  var moved = Table<Int>.new(), direct = Table<Int>.new()
  for (key, period, name) in rest + visits { moved.record(key, period, name) }
  for (key, period, name) in visits.reversed() + rest { direct.record(key, period, name) }

  // A name that has had a key stays in memory, which is allowed for here.
  expect moved.segments() == direct.segments()
  expect bytes_of(moved) <= 2 * bytes_of(direct) + 1000 * names.size
}
