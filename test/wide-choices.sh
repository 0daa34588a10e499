#!/bin/sh
# For a million keys in 1,000 segments, a retention report takes a few seconds at most, whatever is
# chosen. The runtime stops one here that takes longer.
set -eu
. test/common.sh

build_program <<'END'
import codec
import sha256
import tasks

import cohorts { Choice, Table, all_cohorts }
import cohorts/report

fn main() {
  names = List.filled_by(1000, at => "segment {at}")
  var activity = Table<Int>.new()
  for key in 0..1_000_000 {
    first = key * 1095 / 1_000_000
    for age in [0, 1, 7, 30] {
      if first + age <= 1094 { activity.record(key, first + age, names[key % 1000]) }
    }
  }

  activity.finish_through(1094)
  for choice in [Choice.of(names[1..]), Choice.of(List.filled_by(500, at => names[2 * at]))] {
    average = activity.average_retention(1, choice) else panic("age 1 has finished")
    Console.print("{average.retained} of {average.size}")
    for latest in [all_cohorts, 4] {
      text = tasks.isolated(
        limits: tasks.Limits { cpu: :total(5s) },
        () => report.retention(activity, 365, period => "{period}", choice, latest),
      )
      Console.print(codec.hex(sha256.sha256(text)))
    }
  }
}
END

# The hashes are those of the reports made by looking up every figure in every chosen segment.
expect_output <<'END'
998087 of 998087
a2f4f7fb0c73ab2c1da6bff54076ee811df06c7d037159aab8911c69cb01d09f
3926925cb23944cce75e66a70fa386ab6cc6a74eca3c19149d92c0444b72831e
499544 of 499544
1e44da0d1812a379d44c7f101abd230897191f2a7c5d3bde22cdc6abccfec023
336cd2093ae8f2e14b0f7d2182b3a031b2148518142a160e24e00313b1b3dbee
END
