import ./composition { Call }
import ./tests/fixtures { outcome, spliced, with_more }

// Places a calling among leads of Plain Bob Minor and Little Bob Minor.
fn place_in(order: Str, calling: Str) -> Text {
  calls = [
    Call { name: "late", notation: "14", starts_at: 10 },
    Call { name: "long", notation: "x16x16x16x16x14" },
    Call { name: "over", notation: "14.36", starts_at: 8 },
  ]

  outcome(with_more(spliced(order, calling), calls, [Position { name: "T", bell: 1, place: 2 }]))
}

test "a call finishes with whichever lead it's in, or begins at its change of that lead" {
  expect place_in("Plain Little", "bob@1 bob@2 long@3 late@5 over@6 over@7")
    == "bob=11 bob=19 long=22 late=49 over=59 over=67"
}

test "a call can't be numbered into a lead that it doesn't fit" {
  word = each("late@3", "long@3")
  expect place_in("Little Plain", "bob@1 {word}")
    == "calling 6: In the calling, at \"{word}\": that call doesn't fit lead 3, which only has 8 changes."
}

test "a position is the first chance as the order goes on" {
  expect place_in("Plain Plain Little", "bob@W bob@H bob@W bob@H") == "bob=11 bob=31 bob=43 bob=63"
  expect place_in("Little Plain", "late@W") == "late=97"
  expect place_in("Plain Little", "bob@1000000000002 bob@H")
    == "bob=10000000000019 bob=10000000000079"
  expect place_in("Plain Little", "bob@T")
    == `calling 0: In the calling, at "bob@T": from here, that call never leaves bell 1 in place 2.`
}
