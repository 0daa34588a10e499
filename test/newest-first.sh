#!/bin/sh
# When a log comes newest first and its names change daily, each key passes through a thousand
# segments. The runtime stops the work here if it goes over its limit on memory.
set -eu
. test/common.sh

build_program <<'END'
import tasks

import cohorts { Table }

// Each day, `staying` more keys are never seen again, so that their segments aren't emptied.
fn load(staying: Int) -> Text {
  var activity = Table<Int>.new()
  for day in reverse 0..1095 {
    for key in 0..100 { activity.record(key, day, "build {day} of model {key % 20}") }
    for model in 0..staying {
      activity.record(100 + day * 20 + model, day, "build {day} of model {model}")
    }
  }

  activity.finish_through(1094)
  segments = activity.segments()
  first = segments.filter(segment => segment.name.starts_with("build 0 "))
  sizes = Set.of(first.map(segment => segment.key_count)).keys()
  average = activity.average_retention(1) else panic("age 1 has finished")
  "{activity.key_count()} keys, {segments.size} segments, {first.size} of build 0 with {sizes} keys"
    + ", {average.retained} of {average.size}"
}

fn main() {
  Console.print(tasks.isolated(limits: tasks.Limits { memory: 100_000_000 }, () => load(0)))
  Console.print(tasks.isolated(limits: tasks.Limits { memory: 150_000_000 }, () => load(20)))
}
END

expect_output <<'END'
100 keys, 20 segments, 20 of build 0 with [5] keys, 100 of 100
22000 keys, 21900 segments, 20 of build 0 with [6] keys, 100 of 21980
END
