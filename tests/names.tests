// Checks which characters a name may have, and that an explanation is safe to print.

import ../composition { Call, Composition, Method, Position }
import ./fixtures { answer, plain_bob }

const plain = Composition { bells: 6, method: plain_bob }

fn with_call(name: [u8]) -> Composition {
  Composition { ..plain, calls: [Call { name, notation: "14" }] }
}

fn with_position(name: [u8]) -> Composition {
  Composition { ..plain, positions: [Position { name, bell: 6, place: 6 }] }
}

fn with_method(name: [u8]) -> Composition {
  methods: List<Method> = [
    Method { name: "P", notation: plain_bob },
    Method { name, notation: "x" },
  ]
  Composition { bells: 6, methods, order: "P" }
}

test "a name with a control character is refused, even if it isn't used" {
  (odd, code) = each(("\u{1b}", "001B"), ("\u{0}", "0000"), ("\u{7f}", "007F"), ("\u{9f}", "009F"))
  name = "b{odd}ob"
  rest = "\"b<U+{code}>ob\": a name can't have a control character."
  expect answer(with_call(name)) == "call(0) -1: In the call {rest}"
  expect answer(with_position(name)) == "position(0) -1: In the position {rest}"
  expect answer(with_method(name)) == "named_method(1) -1: In the method {rest}"
}

test "other names are legal, even if they can't be seen" {
  name = "b{each("\u{a0}", "é", "~", "\u{100}", "\u{200b}", "\u{2028}")}ob"
  expect answer(each(with_call(name), with_position(name), with_method(name)))
    .starts_with("Passes: it comes round after 60 changes")
}

test "a name that's wrong in some other way too is refused for that" {
  (composition, reason) = each(
    (with_call("b\tob"), "a name has to be one word, with no @."),
    (with_call("\u{1b}@"), "a name has to be one word, with no @."),
    (with_method(concat(["\u{1b}", [0x9F]])), "a name has to be written in UTF-8."),
    (
      with_position("5\u{1b}"),
      "a name that begins with a digit would be taken for a lead's number.",
    ),
    (with_position("5\t"), "a name has to be one word, with no @."),
    (with_position(concat(["5", [0x9F]])), "a name has to be written in UTF-8."),
  )

  expect answer(composition).ends_with(reason)
}

test "a control character comes after a mistake in the notation, and before any other" {
  name = "b\u{1b}ob".bytes
  expect answer(Composition { ..plain, calls: [Call { name, notation: "18" }] })
    .starts_with("call(0) 1:")
  expect answer(Composition { bells: 6, methods: [Method { name, notation: "18" }] })
    .starts_with("named_method(0) 1:")

  composition = each(
    Composition { ..plain, calls: [Call { name, notation: "14", starts_at: 13 }] },
    Composition { ..plain, positions: [Position { name, bell: 7, place: 7 }] },
    Composition { bells: 6, methods: [Method { name, notation: "x" }] },
    Composition { ..with_call(name), calling: "nonsense", parts: 0 },
  )

  expect answer(composition).ends_with("a name can't have a control character.")
}

// Answers a touch of each verdict, and one that's refused, with these names in them.
fn answers_with(method: Str, call: Str, position: Str) -> List<Text> {
  (wrong, five_leads) = ("{call}@{position}", "{method} ".repeat(5))
  touches: List<(Text, Int)> = [
    (wrong, 3),
    (wrong, 2),
    (wrong, 5),
    ("{wrong} {call}@3 {call}@4 {call}@5", 1),
    ("{wrong} {wrong}", 1),
  ]

  touches.map(((calling, parts)) => {
    answer(Composition {
      bells: 6,
      methods: [Method { name: method.bytes, notation: plain_bob }],
      order: five_leads.bytes,
      calls: [Call { name: call.bytes, notation: "14" }],
      positions: [Position { name: position.bytes, bell: 6, place: 5 }],
      calling: calling.bytes,
      parts,
    })
  })
}

fn count_controls(text: Str) -> Int {
  text.char_list().count(symbol => Int(symbol) is 0..=0x1F | 0x7F..=0x9F)
}

// Puts the character in each name. A refusal is one line, and a report has as many as it would with
// ordinary names.
fn expect_only_line_breaks(symbol: Char) {
  ordinary = answers_with("M", "c", "P")
  expect ordinary.map(text => (text[..9], text.count("\n"), count_controls(text))) == [
    ("Passes: i", 1, 1),
    ("Fails: it", 2, 2),
    ("Fails: it", 3, 3),
    ("Fails: 13", 2, 2),
    ("calling 4", 0, 0),
  ]

  (method, call, position) =
    each(("M{symbol}", "c", "P"), ("M", "{symbol}c", "P"), ("M", "c", "P{symbol}P"))
  for i, text in answers_with(method, call, position) {
    breaks = if text.contains(": In the ") { 0 } else { ordinary[i].count("\n") }
    expect text.count("\n") == breaks and count_controls(text) == breaks
  }
}

test "no explanation has a control character but its line breaks, with any of Latin-1 in a name" {
  expect_only_line_breaks(Char(u8(each(0..=255))))
}

test "no explanation has a control character but its line breaks, whatever is in a name" (
  symbol: Char,
) {
  expect_only_line_breaks(symbol)
}
