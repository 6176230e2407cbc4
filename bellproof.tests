import ./composition { Call, Position }
import ./tests/fixtures {
  bristol_major, called, cambridge_major, cambridge_minor, plain_bob, plain_bob_minor, with_more,
}

fn prove_minor(calling: Str) -> Report {
  // No call at a lead's end can reach this position.
  out_of_reach = Position { name: "T", bell: 1, place: 2 }
  prove_composition(with_more(plain_bob_minor(calling), positions: [out_of_reach]))
}

fn grandsire_doubles(calling: Str) -> Report {
  calls: List<Call> = [Call { name: "b", notation: "3.1" }, Call { name: "s", notation: "3.123" }]
  prove_composition(Composition { bells: 5, method: "3,1.5.1.5.1", calls, calling: calling.bytes })
}

// Returns how many changes a composition has, if it passes.
fn length(composition: Composition) -> Int? {
  report = prove_composition(composition)
  if report.verdict is :passes { report.rows.size - 1 } else { none }
}

test "plain courses have their well-known lengths" {
  (bells, method, changes) = each(
    (5, "3,1.5.1.5.1", 30),                                      // Grandsire Doubles
    (6, cambridge_minor, 120),                                   // Cambridge Surprise Minor
    (7, "3.1.7.3.1.3,1", 84),                                    // Stedman Triples
    (8, bristol_major, 224),                                     // Bristol Surprise Major
    (12, "x3Tx14x125Tx36x147Tx58x169Tx70x18x9Tx10xET,12", 528),  // Cambridge Surprise Maximus
    (33, "Z.1", 66),                                             // Plain hunt
  )

  expect length(Composition { bells, method: method.bytes }) == changes
}

test "Grandsire Doubles, whose calls have two changes, gives all 120 rows" {
  report = grandsire_doubles("b@2 b@4 s@6 b@8 b@10 s@12")
  expect report.verdict is :passes and report.rows.size == 121
}

test "Stedman Doubles, whose singles fall inside the lead, gives all 120 rows" {
  calls: List<Call> = [Call { name: "s", notation: "345", starts_at: 6 }]
  expect length(Composition { bells: 5, method: "3.1.5.3.1.3,1", calls, calling: "s@1 s@6" }) == 120
}

test "Stedman Triples may have a call at both points of a lead" {
  report = prove_composition(Composition {
    bells: 7,
    method: "3.1.7.3.1.3,1",
    calls: [
      Call { name: "odd", notation: "5", starts_at: 3 },
      Call { name: "even", notation: "5", starts_at: 9 },
    ],
    calling: "odd@1 even@1 odd@8 even@8",
  })

  expect report.verdict is :passes and report.rows.size == 169
  expect report.calls.map(call => call.spot.row) == [3, 9, 87, 93]
}

test "a touch that passes says how long it is" {
  report = prove_minor("bob@1 bob@2 bob@3")
  expect report.explanation
    == "Passes: it comes round after 36 changes, at change 12 of lead 3, with no row repeated."
  expect report.calls.map(call => call.spot.row) == [12, 24, 36]
}

test "rounds counts partway through a lead" {
  expect grandsire_doubles("b@2").explanation
    == "Passes: it comes round after 39 changes, at change 9 of lead 4, with no row repeated."
}

test "a false touch shows both appearances of the row, and the calls before each" {
  expect prove_minor("bob@1 bob@3 bob@4 bob@5").explanation == """
    Fails: 136245 is rung twice.
    First at row 24 (change 12 of lead 2), after bob in lead 1.
    Again at row 60 (change 12 of lead 5), after bob in lead 1, bob in lead 3, bob in lead 4, bob in lead 5.
    """
}

test "a touch that's missing a call never comes round" {
  expect prove_minor("bob@1").explanation == """
    Fails: it never comes round, and 123564 is rung twice.
    First at row 12 (change 12 of lead 1), after bob in lead 1.
    Again at row 72 (change 12 of lead 6), after bob in lead 1.
    """
}

test "Grandsire that's missing a bob never comes round, though the loop begins inside the bob" {
  calls: List<Call> = [Call { name: "bob", notation: "3.1" }]
  triples = Composition { bells: 7, method: "3,1.7.1.7.1.7.1", calls, calling: "bob@1" }
  expect prove_composition(triples).explanation == """
    Fails: it never comes round, and 1576243 is rung twice.
    First at row 13 (change 13 of lead 1), after bob in lead 1.
    Again at row 83 (change 13 of lead 6), after bob in lead 1.
    """
}

test "a touch that comes round early lists the calls that are left" {
  expect prove_minor("bob@6 single@1000000000000").explanation == """
    Fails: it comes round too soon.
    Rounds is at row 60 (change 12 of lead 5), with no calls before it.
    Still to be called: bob in lead 6, single in lead 1000000000000.
    """
}

test "calls that were made aren't among those that are left" {
  calling = "bob@1 bob@2 bob@3 single@4 bob@5 bob@6 bob@7 single@8"
  expect prove_minor(calling).explanation == """
    Fails: it comes round too soon.
    Rounds is at row 36 (change 12 of lead 3), after bob in lead 1, bob in lead 2, bob in lead 3.
    Still to be called: single in lead 4, bob in lead 5, bob in lead 6, bob in lead 7, single in lead 8.
    """
}

expect prove_minor("bob@1 bib@2") fails Refusal { input: :calling, at: some(6), .. }

const middletons = "bob@M bob@M bob@W bob@W bob@H bob@H bob@H ".repeat(5)

test "the standard extents of Minor pass" {
  three_parts = "bob@W bob@H bob@W ".repeat(3)
  expect length(called(6, cambridge_minor, three_parts)) == 720
  expect length(called(6, plain_bob, "{three_parts}single@H ".repeat(2))) == 720
}

test "Middleton's peal of Cambridge Surprise Major passes" {
  expect length(called(8, cambridge_major, middletons)) == 5600
}

test "a false peal lists every call before each of the two rows" {
  // This is Middleton's, with a single in place of its last bob. Each part has 35 leads.
  calling = "{middletons.trim_suffix("bob@H ")}single@H"
  var calls = List<Text>()
  for part in 0..5 {
    for (at, lead) in [("M", 3), ("M", 10), ("W", 11), ("W", 18), ("H", 21), ("H", 28), ("H", 35)] {
      calls.push("bob at {at} in lead {35 * part + lead}")
    }
  }

  calls[34] = "single at H in lead 175"
  expect prove_composition(called(8, cambridge_major, calling)).explanation == """
    Fails: 13245678 is rung twice.
    First at row 5058 (change 2 of lead 159), after {calls[..32].join(", ")}.
    Again at row 5600 (change 32 of lead 175), after {calls.join(", ")}.
    """
}

test "three bobs at Home in Maximus are each a whole course apart" {
  method = "x3Tx14x125Tx36x147Tx58x169Tx70x18x9Tx10xET,12"
  report = prove_composition(called(12, method, "bob@H bob@H bob@H"))
  expect report.calls.map(call => call.spot.lead) == [11, 22, 33]
  expect report.verdict is :passes and report.rows.size == 1585
}

test "a failure names the positions of the calls" {
  report = prove_composition(called(6, plain_bob, "bob@W single@H"))
  expect report.explanation.lines().last()
    == "Again at row 120 (change 12 of lead 10), after bob at W in lead 1, single at H in lead 5."
}

test "the furthest lead that can be counted is reported, and the next one is refused" {
  calls: List<Call> = [Call { name: "b", notation: "x" }]
  furthest = Composition { bells: 2, method: "x", calls, calling: "b@72057594037927936" }
  expect prove_composition(furthest).calls[0].spot.lead == 72057594037927936

  expect prove_composition(Composition {
    ..furthest,
    calling: "b@72057594037927937",
  }) fails Refusal { input: :calling, .. }
}

test "leads' numbers and positions can be mixed" {
  report = prove_minor("bob@1 bob@H bob@W bob@H")
  expect report.verdict is :passes and report.rows.size == 121
  expect report.calls.map(call => call.spot.lead) == [1, 5, 6, 10]
  expect report.calls.map(call => call.position else "none") == ["none", "H", "W", "H"]
  expect prove_minor("bob@1 bob@H bob@6 bob@H").rows == report.rows
}

test "a failure gives a call at a lead and the position after it" {
  expect prove_minor("single@1 bob@H").explanation == """
    Fails: it never comes round, and 145326 is rung twice.
    First at row 60 (change 12 of lead 5), after single in lead 1, bob at H in lead 5.
    Again at row 120 (change 12 of lead 10), after single in lead 1, bob at H in lead 5.
    """
}

test "a mixed calling is refused for an overlap, or a position that's out of reach" {
  // Lead 6004799503160661 is the last one whose bob can be counted.
  (before, word, reason) = each(
    ("bob@1 bob@H ", "bob@3", "it would begin before the previous call is over"),
    ("bob@1 ", "bob@T", "from here, that call never leaves bell 1 in place 2"),
    ("bob@6004799503160661 ", "bob@H", "that position is too far off to count"),
    ("bob@6004799503160661 ", "bob@T", "from here, that call never leaves bell 1 in place 2"),
  )

  expect prove_minor("{before}{word}") fails refusal
    and refusal == Refusal {
      input: :calling,
      at: before.size,
      explanation: "In the calling, at \"{word}\": {reason}.",
    }
}

test "a position after a distant lead is found as if the band had rung on" {
  expect prove_minor("bob@1000000000001 bob@H").explanation == """
    Fails: it comes round too soon.
    Rounds is at row 60 (change 12 of lead 5), with no calls before it.
    Still to be called: bob in lead 1000000000001, bob at H in lead 1000000000005.
    """
}
