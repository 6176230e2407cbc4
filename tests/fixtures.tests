// The methods, calls and compositions that the tests share, and the ways that they read an answer.

import ../bellproof { prove_composition }
import ../composition { Call, Composition, Method, Position, Refusal }
import ../notation
import ../order { KnownMethod, Order }

// Plain Bob Minor has 12 changes in a lead, and Little Bob Minor has 8.
pub const plain_bob = "x16x16x16,12"
pub const little_bob = "x16x14,12"
pub const cambridge_minor = "x36x14x12x36x14x56,12"
pub const cambridge_major = "x38x14x1258x36x14x58x16x78,12"
pub const bristol_major = "x58x14.58x58.36.14x14.58x14x18,18"

pub const bob = Call { name: "bob", notation: "14" }
pub const single = Call { name: "single", notation: "1234" }

// Middle, Wrong and Home, on an even number of bells.
fn tenor_positions(bells: Int) -> List<Position> {
  [
    Position { name: "M", bell: bells, place: bells - 2 },
    Position { name: "W", bell: bells, place: bells - 1 },
    Position { name: "H", bell: bells, place: bells },
  ]
}

// This and the next three have a bob, a single and the tenor's positions.
pub fn called(bells: Int, method: Str, calling: Str, parts: Int? = none) -> Composition {
  Composition {
    bells,
    method: method.bytes,
    calls: [bob, single],
    positions: tenor_positions(bells),
    calling: calling.bytes,
    parts,
  }
}

pub fn plain_bob_minor(calling: Str = "", parts: Int? = none) -> Composition {
  called(6, plain_bob, calling, parts)
}

pub fn spliced(order: Str, calling: Str = "", parts: Int? = none) -> Composition {
  methods: List<Method> = [
    Method { name: "Plain", notation: plain_bob },
    Method { name: "Little", notation: little_bob },
  ]

  Composition { ..called(6, "", calling, parts), methods, order: order.bytes }
}

// Cambridge, Yorkshire, Superlative and Bristol, in the order of one part of a quarter peal.
pub fn four_surprise(calling: Str, parts: Int? = none) -> Composition {
  methods: List<Method> = [
    Method { name: "C", notation: cambridge_major },
    Method { name: "Y", notation: "x38x14x58x16x12x38x14x78,12" },
    Method { name: "S", notation: "x36x14x58x36x14x58x36x78,12" },
    Method { name: "B", notation: bristol_major },
  ]

  Composition { ..called(8, "", calling, parts), methods, order: "Y C S C S S S B" }
}

// Defines these calls and positions after the composition's own.
pub fn with_more(
  take composition: Composition,
  calls: [Call] = [],
  positions: [Position] = [],
) -> Composition {
  composition.calls.extend(calls)
  composition.positions.extend(positions)
  composition
}

// Has a lead of Plain Bob for each 0, of Little Bob for each 1, and of just a cross for each 2.
pub fn order_of(indexes: [Size]) -> Order {
  methods = [known("Plain", plain_bob), known("Little", little_bob), known("Cross", "x")]
  Order(6, true, methods, indexes)
}

fn known(name: Str, written: Str) -> KnownMethod {
  KnownMethod { name, lead: Frozen.of(notation.parse(written, 6)) }
}

// Returns the text as an old file would have it, with one byte for each character.
pub fn latin1(text: Str) -> List<u8> { text.char_list().map(symbol => u8(Int(symbol))) }

fn show_refusal(refusal: Refusal) -> Text {
  "{refusal.input} {refusal.at else -1}: {refusal.explanation}"
}

// Gives the report's explanation, or else says why the composition is refused.
pub fn answer(composition: Composition) -> Text {
  report = prove_composition(composition) catch e { return show_refusal(e) }
  report.explanation
}

// Lists the change at which each call begins, or else says why the composition is refused.
pub fn outcome(composition: Composition) -> Text {
  schedule = composition.schedule() catch e { return show_refusal(e) }
  schedule.calls.map(call => "{call.name}={call.start}").join(" ")
}
