import ./change { max_bells, symbols }
import ./composition { Call }
import ./tests/fixtures { bob, latin1, outcome, plain_bob, plain_bob_minor, spliced, with_more }

// Places a calling in Plain Bob Minor.
fn place(calling: Str) -> Text {
  calls = [
    Call { name: "half", notation: "56", starts_at: 6 },
    Call { name: "long", notation: "14.36", starts_at: 12 },
    Call { name: "early", notation: "12", starts_at: 1 },
    Call { name: "double", notation: "36.14" },
  ]

  lie = Position { name: "lie", bell: 1, place: 6 }
  outcome(with_more(plain_bob_minor(calling), calls, [lie]))
}

test place {
  ""                     => ""
  " bob@1\n\tbob@03 "    => "bob=11 bob=35"
  "half@2 bob@2 early@3" => "half=17 bob=23 early=24"
  "double@1 long@2"      => "double=10 long=23"
  "bob@1000000000000"    => "bob=11999999999999"
}

test "a call at a position falls at the next chance" {
  expect place("bob@W bob@H bob@W") == "bob=11 bob=59 bob=71"
  expect place("bob@H bob@H") == "bob=59 bob=119"
  expect place("half@lie bob@W bob@7") == "half=5 bob=59 bob=83"
}

test "a position is found even in the last lead of the longest course" {
  // In plain hunt, the tenor visits every place, and takes a lead for each before it's home again.
  bells = each(3..=max_bells)
  back = symbols[bells - 1..bells]
  (first, second) = if bells % 2 == 0 { ("x", "1{back}") } else { (back, "1") }
  calls: List<Call> = [Call { name: "p", notation: second.bytes }]
  positions: List<Position> = [Position { name: "H", bell: bells, place: bells }]
  hunt = Composition {
    bells,
    method: "{first}.{second}".bytes,
    calls,
    positions,
    calling: "p@H p@H",
  }

  expect outcome(hunt) == "p={2 * bells - 1} p={4 * bells - 1}"
}

expect place("bob@lie")
  == `calling 0: In the calling, at "bob@lie": from here, that call never leaves bell 1 in place 6.`

test "a word that makes no sense is refused, with its place in the calling" {
  (word, reason) = each(
    ("bob", "write a call's name, an @, and where it falls"),
    ("Bob@3", `there's no call named "Bob"`),
    ("bob@", `"" isn't a lead's number or a position's name`),
    ("bob@-3", `"-3" isn't a lead's number or a position's name`),
    ("bob@0", "leads count from 1"),
    ("bob@9223372036854775807", "that lead is too far off to count"),
    ("bob@99999999999999999999", "that lead is too far off to count"),
    ("bob@1", "it would begin before the previous call is over"),
    ("bob@2", "it would begin before the previous call is over"),
    ("early@3", "it would begin before the previous call is over"),
  )

  expect place("long@2 {word}") == "calling 7: In the calling, at \"{word}\": {reason}."
}

expect place("{"bob@H ".repeat(50)}bib@H")
  == `calling 300: In the calling, at "bib@H": there's no call named "bib".`

test "a stray byte in the calling is refused at the start of its word" {
  calling = latin1("bob@1 bob@2\u{a0}bob@3")
  composition = Composition { bells: 6, method: plain_bob, calls: [bob], calling }
  expect outcome(composition).starts_with(`calling 6: In the calling, at "bob@2<0xA0>bob@3":`)
  expect outcome(Composition { ..composition, method: "x18x18x18,12" }).starts_with("method 2:")
}

// Places a calling among leads of Plain Bob Minor and Little Bob Minor.
fn place_in(order: Str, calling: Str) -> Text {
  calls = [
    Call { name: "late", notation: "14", starts_at: 10 },
    Call { name: "long", notation: "x16x16x16x16x14" },
    Call { name: "over", notation: "14.36", starts_at: 8 },
  ]

  outcome(with_more(spliced(order, calling), calls, [Position { name: "T", bell: 1, place: 2 }]))
}

test "a call finishes with whichever lead it's in, or begins at its change of that lead" {
  expect place_in("Plain Little", "bob@1 bob@2 long@3 late@5 over@6 over@7")
    == "bob=11 bob=19 long=22 late=49 over=59 over=67"
}

test "a call can't be numbered into a lead that it doesn't fit" {
  word = each("late@3", "long@3")
  expect place_in("Little Plain", "bob@1 {word}")
    == "calling 6: In the calling, at \"{word}\": that call doesn't fit lead 3, which only has 8 changes."
}

test "a position is the first chance as the order goes on" {
  expect place_in("Plain Plain Little", "bob@W bob@H bob@W bob@H") == "bob=11 bob=31 bob=43 bob=63"
  expect place_in("Little Plain", "late@W") == "late=97"
  expect place_in("Plain Little", "bob@1000000000002 bob@H")
    == "bob=10000000000019 bob=10000000000079"
  expect place_in("Plain Little", "bob@T")
    == `calling 0: In the calling, at "bob@T": from here, that call never leaves bell 1 in place 2.`
}
