import ./composition { Call, Method }

// Places a calling among leads of Plain Bob Minor and Little Bob Minor. Lists the change at which
// each call begins, or else says why it's refused.
fn place(order: Str, calling: Str) -> Text {
  composition = Composition {
    bells: 6,
    methods: [
      Method { name: "Plain", notation: "x16x16x16,12" },
      Method { name: "Little", notation: "x16x14,12" },
    ],
    order: order.bytes,
    calls: [
      Call { name: "bob", notation: "14" },
      Call { name: "late", notation: "14", starts_at: 10 },
      Call { name: "long", notation: "x16x16x16x16x14" },
      Call { name: "over", notation: "14.36", starts_at: 8 },
    ],
    positions: [
      Position { name: "W", bell: 6, place: 5 },
      Position { name: "H", bell: 6, place: 6 },
      Position { name: "T", bell: 1, place: 2 },
    ],
    calling: calling.bytes,
  }

  schedule = composition.schedule() catch e { return "{e.input} {e.at else -1}: {e.explanation}" }

  schedule.calls.map(call => "{call.start}").join(" ")
}

test "a call finishes with whichever lead it's in, or begins at its change of that lead" {
  expect place("Plain Little", "bob@1 bob@2 long@3 late@5 over@6 over@7") == "11 19 22 49 59 67"
}

test "a call can't be numbered into a lead that it doesn't fit" {
  word = each("late@3", "long@3")
  expect place("Little Plain", "bob@1 {word}")
    == "calling 6: In the calling, at \"{word}\": that call doesn't fit lead 3, which only has 8 changes."
}

test "a position is the first chance as the order goes on" {
  expect place("Plain Plain Little", "bob@W bob@H bob@W bob@H") == "11 31 43 63"
  expect place("Little Plain", "late@W") == "97"
  expect place("Plain Little", "bob@1000000000002 bob@H") == "10000000000019 10000000000079"
  expect place("Plain Little", "bob@T")
    == `calling 0: In the calling, at "bob@T": from here, that call never leaves bell 1 in place 2.`
}
