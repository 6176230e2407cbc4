// Checks that a touch with few rows costs no more than it takes to read its composition.

import tasks { Limits }

import ../bellproof { prove_composition }
import ../composition { Call, Composition }

// Fails with a StopReport if the proof goes over the limits.
fn count_rows(composition: Composition, limits: Limits) -> Int {
  tasks.isolated(limits: limits, () => prove_composition(composition).rows.size)
}

test "a long call that's made many times fits in a few megabytes" {
  composition = Composition {
    bells: 32,
    method: "x1".repeat(1000),
    calls: [Call { name: "b", notation: "xx".repeat(1000) }],
    calling: List.filled_by(250, index => "b@{index + 1}").join(" "),
  }

  expect count_rows(composition, Limits { memory: 8 << 20 }) == 3
}
