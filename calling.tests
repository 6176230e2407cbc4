import ./notation
import ./order { KnownMethod, Order }

// Places a calling among leads of Plain Bob Minor, for each 0, and Little Bob Minor, for each 1.
// Lists the change at which each call begins, or else says why it can't be placed.
fn place(indexes: [Size], calling: Str) -> Text {
  methods: List<KnownMethod> = [
    KnownMethod { name: "Plain", lead: Frozen.of(notation.parse("x16x16x16,12", 6)) },
    KnownMethod { name: "Little", lead: Frozen.of(notation.parse("x16x14,12", 6)) },
  ]

  var calls = Map<List<u8>, KnownCall>(), positions = Map<List<u8>, Position>()
  calls["bob".bytes] = KnownCall(6, none, notation.parse("14", 6))
  calls["late".bytes] = KnownCall(6, 10, notation.parse("14", 6))
  calls["long".bytes] = KnownCall(6, none, notation.parse("x16x16x16x16x14", 6))
  calls["over".bytes] = KnownCall(6, 8, notation.parse("14.36", 6))
  positions["W".bytes] = Position { name: "W", bell: 6, place: 5 }
  positions["H".bytes] = Position { name: "H", bell: 6, place: 6 }
  positions["T".bytes] = Position { name: "T", bell: 1, place: 2 }

  var schedule = Schedule(Order(6, true, methods, indexes))
  vocabulary = Vocabulary {
    calls,
    positions,
    source: proof_only(Composition { bells: 6, method: "" }),
  }

  add_calls(edit schedule, calling, vocabulary) catch e { return e.reason }

  schedule.calls.map(call => "{call.start}").join(" ")
}

test "a call finishes with whichever lead it's in, or begins at its change of that lead" {
  expect place([0, 1], "bob@1 bob@2 long@3 late@5 over@6 over@7") == "11 19 22 49 59 67"
}

test "a call can't be numbered into a lead that it doesn't fit" {
  expect place([0, 1], each("late@4", "long@4"))
    == "that call doesn't fit lead 4, which only has 8 changes"
}

test "a position is the first chance as the order goes on" {
  expect place([0, 0, 1], "bob@W bob@H bob@W bob@H") == "11 31 43 63"
  expect place([1, 0], "late@W") == "97"
  expect place([0, 1], "bob@1000000000002 bob@H") == "10000000000019 10000000000079"
  expect place([0, 1], "bob@T") == "from here, that call never leaves bell 1 in place 2"
}
