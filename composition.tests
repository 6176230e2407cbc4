import unicode

import ./tests/fixtures { bob, latin1, outcome, plain_bob, plain_bob_minor, spliced }

const home = Position { name: "H", bell: 6, place: 6 }

test "a position that makes no sense is refused" {
  (position, reason) = each(
    (home, "that name is used twice"),
    (Position { ..home, name: "" }, "a name has to be one word, with no @"),
    (
      Position { ..home, name: "5" },
      "a name that begins with a digit would be taken for a lead's number",
    ),
    (Position { name: "X", bell: 0, place: 6 }, "there's no bell 0 on 6 bells"),
    (Position { name: "X", bell: 7, place: 6 }, "there's no bell 7 on 6 bells"),
    (Position { name: "X", bell: 6, place: 0 }, "there's no place 0 on 6 bells"),
    (Position { name: "X", bell: 6, place: 7 }, "there's no place 7 on 6 bells"),
  )

  expect outcome(Composition { bells: 6, method: plain_bob, positions: [home, position] })
    == "position(1) -1: In the position \"{position.name.utf8_lossy()}\": {reason}."
}

test "the number of bells has to be one that notation can be written for" {
  bells = each(Int.min_value(), 0, 1, 34)
  expect outcome(Composition { bells, method: "x" })
    == "bells -1: Place notation is for 2 to 33 bells, and not {bells}."
}

expect outcome(Composition { bells: 6, method: "x18x18" })
  == "method 2: In the method, at character 3: there's no place 8 on 6 bells."

test "a call that makes no sense is refused, even if it isn't used" {
  define = each(
    (
      Call { name: "s", notation: "1238" },
      `3: In the call "s", at character 4: there's no place 8 on 6 bells.`,
    ),
    (bob, `-1: In the call "bob": that name is used twice.`),
    (Call { ..bob, name: "" }, `-1: In the call "": a name has to be one word, with no @.`),
    (Call { ..bob, name: "a b" }, `-1: In the call "a b": a name has to be one word, with no @.`),
    (Call { ..bob, name: "a@" }, `-1: In the call "a@": a name has to be one word, with no @.`),
    (
      Call { ..bob, name: "s", starts_at: 0 },
      `-1: In the call "s": it starts at change 0, but a lead has changes 1 to 12.`,
    ),
    (
      Call { ..bob, name: "s", starts_at: 13 },
      `-1: In the call "s": it starts at change 13, but a lead has changes 1 to 12.`,
    ),
    (
      Call { name: "s", notation: "x1x1x1x,2" },
      `-1: In the call "s": it has 14 changes, but a lead only has 12.`,
    ),
  )

  expect outcome(Composition { bells: 6, method: plain_bob, calls: [bob, define.0] })
    == "call(1) {define.1}"
}

test "a refusal points to the fault, however far in it is" {
  (fault, offset, reason) = each(
    ("18", 1, "there's no place 8 on 6 bells"),
    ("1?", 1, "'?' isn't a place, a cross or a dot"),
    ("41", 1, "place 1 isn't higher than the one before it, so a dot may be missing"),
    ("13", 0, "the bell in place 2 has to move, but has no neighbor to swap with"),
    ("2345", 0, "all 6 bells would stay where they are"),
    (",", 0, "a change is needed here"),
  )

  notation = "{"x16x16x16,".repeat(30)}{fault}"
  at = 300 + offset
  expect outcome(Composition { bells: 6, method: notation.bytes })
    == "method {at}: In the method, at character {at + 1}: {reason}."
  expect outcome(Composition {
    bells: 6,
    method: plain_bob,
    calls: [Call { ..bob, notation: notation.bytes }],
  }) == "call(0) {at}: In the call \"bob\", at character {at + 1}: {reason}."
}

test "a refusal shows a character that came unseen with pasted text" {
  expect outcome(plain_bob_minor("\u{feff}bob@1"))
    == `calling 0: In the calling, at "<U+FEFF>bob@1": there's no call named "<U+FEFF>bob".`
  expect outcome(Composition { bells: 6, method: "x16\u{a0}x12" })
    == "method 3: In the method, at character 4: '<U+00A0>' isn't a place, a cross or a dot."
  expect outcome(Composition { bells: 6, method: "1\u{1b}" })
    == "method 1: In the method, at character 2: '<U+001B>' isn't a place, a cross or a dot."
  expect outcome(plain_bob_minor("bób@1"))
    == `calling 0: In the calling, at "bób@1": there's no call named "bób".`
}

test "all of a refusal can be seen, whatever it quotes" (drawn: Char) {
  set_time_limit(120s)
  odd = each(drawn, '\u{0}', '\u{1b}', '\u{a0}', '\u{200b}', '\u{202e}', '\u{fe0f}')
  plain = Composition { bells: 6, method: plain_bob, calls: [bob] }
  refusal = outcome(
    each(
      Composition { ..plain, method: "{odd}?".bytes },
      Composition { ..plain, calls: [Call { ..bob, notation: "{odd}?".bytes }] },
      Composition { ..plain, calls: [Call { name: "{odd}".bytes, notation: "?" }] },
      Composition { ..plain, calls: [Call { ..bob, name: "{odd}@".bytes }] },
      Composition { ..plain, positions: [Position { ..home, name: "{odd}@".bytes }] },
      Composition { ..plain, calling: "?{odd}@1".bytes },
      Composition { ..plain, calling: "bob@?{odd}".bytes },
    )
  )

  expect refusal.contains(": In the ")
  expect refusal.chars.all(c => unicode.is_printable(c) and not unicode.is_default_ignorable(c))
}

test "a refusal gives the first mistake, input by input" {
  var composition = Composition {
    bells: 1,
    method: "x17x18",
    calls: [bob, Call { name: "", notation: "19" }, bob],
    positions: [home, Position { ..home, name: "W", bell: 7 }, home],
    calling: "bob@H bib@H bob",
  }

  expect outcome(composition).starts_with("bells -1:")
  composition.bells = 6
  expect outcome(composition).starts_with("method 2:")
  composition.method = plain_bob
  expect outcome(composition).starts_with("call(1) 1:")
  composition.calls = [bob]
  expect outcome(composition).starts_with("position(1) -1:")
  composition.positions = [home]
  expect outcome(composition).starts_with("calling 6:")
}

test "a name has to be UTF-8, even if it isn't used" {
  calls: List<Call> = [bob, Call { name: "single", notation: "1234" }, Call { ..bob, name: "é" }]
  var composition = Composition { bells: 6, method: plain_bob, calls, calling: "bob@1" }
  expect outcome(composition) == "bob=11"
  composition.calls[2].name.extend([0xE2, 0x80])
  expect outcome(composition)
    == `call(2) -1: In the call "é<0xE2><0x80>": a name has to be written in UTF-8.`
}

test "a stray byte takes its turn among the other mistakes" {
  plain = Composition { bells: 6, method: plain_bob, calls: [bob] }
  (composition, first) = each(
    (Composition { bells: 1, method: latin1("×") }, "bells -1:"),
    (Composition { ..plain, method: latin1("x18×") }, "method 2:"),
    (Composition { ..plain, method: latin1("x1×8") }, "method 2:"),
    (Composition { ..plain, calls: [Call { name: latin1("é"), notation: "18" }] }, "call(0) 1:"),
    (Composition { ..plain, calls: [bob, bob, Call { ..bob, name: latin1("é") }] }, "call(1) -1:"),
    (
      Composition { ..plain, positions: [Position { ..home, name: latin1("é") }], calling: "bib" },
      "position(0) -1:",
    ),
    (Composition { ..plain, calling: latin1("bob@2 bob@1 bób@3") }, "calling 6:"),
  )

  expect outcome(composition).starts_with(first)
}

test "an order's words may have any spaces around them" {
  expect spliced(" Plain\tLittle\r\n Plain ").schedule().order.indexes == [0, 1, 0]
}

test "an order with no words is none" {
  order = each("", " \t\r\n")
  expect outcome(spliced(order))
    == "order -1: In the order: spliced needs one, with a method's name for each lead."
  expect not Composition {
    bells: 6,
    method: plain_bob,
    order: order.bytes,
  }.schedule().order.is_spliced
}

test "spliced can't have a single method too, whichever input makes it spliced" {
  composition = each(spliced("Plain"), spliced(""), Composition { bells: 6, order: "Plain" })
  expect outcome(Composition { ..composition, method: each(plain_bob, "x18", " ").bytes })
    == "method -1: In the method: spliced has named methods, so this has to be empty."
}

test "a word that names no method is refused at its start" {
  expect outcome(spliced("Plain little"))
    == `order 6: In the order: there's no method named "little".`
  expect outcome(Composition { bells: 6, order: " Plain" })
    == `order 1: In the order: there's no method named "Plain".`
  expect outcome(Composition { ..spliced(""), order: latin1("Little Plain\u{a0}Little bob") })
    == `order 7: In the order: there's no method named "Plain<0xA0>Little".`
  expect outcome(spliced("Plain Pl\u{1b}ain"))
    == `order 6: In the order: there's no method named "Pl<U+001B>ain".`
}

test "a named method that makes no sense is refused, even if it isn't used" {
  (name, written, refusal) = each(
    (
      "Big",
      "x18x18x18,12",
      `2: In the method "Big", at character 3: there's no place 8 on 6 bells.`,
    ),
    ("", "", `0: In the method "", at character 1: a change is needed here.`),
    ("Plain", "x", `-1: In the method "Plain": that name is used twice.`),
    ("", "x", `-1: In the method "": a name has to be one word, with no @.`),
    ("a b", "x", `-1: In the method "a b": a name has to be one word, with no @.`),
    ("a@", "x", `-1: In the method "a@": a name has to be one word, with no @.`),
    ("é", "x", `-1: In the method "<0xE9>": a name has to be written in UTF-8.`),
  )

  var composition = spliced("Plain")
  composition.methods.push(Method { name: latin1(name), notation: written.bytes })
  expect outcome(composition) == "named_method(2) {refusal}"
}

test "a method may share its name with a call or a position, or begin it with a digit" {
  name = each("bob", "H", "4")
  methods: List<Method> = [Method { name: name.bytes, notation: plain_bob }]
  composition = Composition { ..spliced(name), methods, calls: [bob], positions: [home] }
  expect outcome(Composition { ..composition, calling: "bob@H" }) == "bob=59"
}

test "a call that fits no lead of the order is refused, even if it fits an unused method" {
  (call, reason) = each(
    (
      Call { name: "late", notation: "14", starts_at: 9 },
      "it starts at change 9, but the order's longest lead has changes 1 to 8",
    ),
    (
      Call { name: "late", notation: "x1x1x1x1x" },
      "it has 9 changes, but the order's longest lead only has 8",
    ),
  )

  expect outcome(Composition { ..spliced("Little Little"), calls: [bob, call] })
    == "call(1) -1: In the call \"late\": {reason}."
  expect outcome(Composition { ..spliced("Little Plain Little"), calls: [bob, call] }) == ""
}

test "mistakes in the named methods, and then the order, come between the method's and the calls'" {
  var composition = Composition { ..spliced("Plain little"), method: plain_bob, calls: [bob, bob] }
  composition.methods.push(Method { name: "Big", notation: "x18x18x18,12" })

  expect outcome(Composition { ..composition, bells: 1 }).starts_with("bells -1:")
  expect outcome(composition).starts_with("method -1:")
  composition.method = ""
  expect outcome(composition).starts_with("named_method(2) 2:")
  expect outcome(Composition { ..composition, order: "" }).starts_with("named_method(2) 2:")
  _ = composition.methods.pop()
  expect outcome(composition).starts_with("order 6:")
  composition.order = ""
  expect outcome(composition).starts_with("order -1:")
  composition.order = "Plain"
  expect outcome(composition).starts_with("call(1) -1:")
}
