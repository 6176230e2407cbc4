// Rings compositions in parts whose answers are known.

import ../bellproof { prove_composition }
import ../composition { Call, Composition, Method, Position, Refusal }
import ../report { Report }
import ./fixtures {
  answer, called, cambridge_major, cambridge_minor, four_surprise, plain_bob_minor, spliced,
  with_more,
}

// Adds calls that begin early or run on, and a position that comes up in every lead.
fn with_odd_calls(take composition: Composition) -> Composition {
  calls = [
    Call { name: "first", notation: "12", starts_at: 1 },
    Call { name: "half", notation: "56", starts_at: 6 },
    Call { name: "over", notation: "14.36", starts_at: 12 },
  ]

  with_more(composition, calls, [Position { name: "T", bell: 1, place: 1 }])
}

fn minor(calling: Str, parts: Int?) -> Composition {
  with_odd_calls(plain_bob_minor(calling, parts))
}

fn leads(report: Report) -> List<Int> { report.calls.map(call => call.spot.lead) }

fn passes_after(report: Report, changes: Int) -> Bool {
  report.verdict is :passes and report.rows.size == changes + 1
}

test "Middleton's is seven calls in five parts" {
  calling = "bob@M bob@M bob@W bob@W bob@H bob@H bob@H"
  report = prove_composition(called(8, cambridge_major, calling, 5))
  expect passes_after(report, 5600) and report.calls.size == 35
  expect leads(report)[..9] == [3, 10, 11, 18, 21, 28, 35, 38, 45] and leads(report)[34] == 175
}

test "a lead's number counts from the start of its own part" {
  report = prove_composition(Composition {
    bells: 5,
    method: "3,1.5.1.5.1",
    calls: [Call { name: "bob", notation: "3.1" }, Call { name: "single", notation: "3.123" }],
    calling: "bob@2 bob@4 single@6",
    parts: 2,
  })

  expect passes_after(report, 120) and leads(report) == [2, 4, 6, 8, 10, 12]
}

test "a position is found afresh in each part" {
  report = prove_composition(minor("bob@W", 3))
  expect passes_after(report, 180) and leads(report) == [1, 6, 11]
}

test "a part too few never comes round" {
  report = prove_composition(minor("bob@W", 2))
  expect report.verdict is :never_comes_round(repeat)
    and (repeat.first.row, repeat.second.row) == (72, 132)
  expect report.rows[72] == [1, 5, 2, 3, 6, 4]
}

test "a part too many comes round too soon" {
  expect prove_composition(minor("bob@W", 4)).explanation == """
    Fails: it comes round too soon.
    Rounds is at row 180 (change 12 of lead 15), after bob at W in lead 1, bob at W in lead 6, bob at W in lead 11.
    Still to be called: bob at W in lead 16.
    """

  most = prove_composition(minor("bob@W", 1000))
  expect most.verdict is :rounds_too_soon(spot) and spot.row == 180
  expect most.calls.size == 1000
}

test "a position passes over a chance in the last lead of the part before" {
  expect leads(prove_composition(minor("bob@T half@2 bob@T half@3", none))) == [1, 2, 2, 3]
  expect leads(prove_composition(minor("bob@T half@2", 2))) == [1, 2, 3, 4]
}

test "a call may run into the next part, but not into its first call" {
  expect leads(prove_composition(minor("half@1 over@2", 3))) == [1, 2, 3, 4, 5, 6]
  expect answer(minor(" first@1 over@2", 3))
    == `calling 1: In the calling, in part 2, at "first@1": it would begin before the previous call is over.`
}

test "a refusal is for the first word that can't be called, going part by part" {
  expect answer(minor("first@1 over@2 bib@3", each(1, 3)))
    == `calling 15: In the calling, in part 1, at "bib@3": there's no call named "bib".`
  expect answer(minor("bob@0", 2))
    == `calling 0: In the calling, in part 1, at "bob@0": leads count from 1.`
}

test "parts can add up to a lead that's too far off to count" {
  // Lead 6004799503160661 is the last one whose bob can be counted.
  calling = "bob@1 bob@2001599834386887"
  expect leads(prove_composition(minor(calling, 3))).last() == 6004799503160661
  expect answer(minor(calling, 4))
    == `calling 0: In the calling, in part 4, at "bob@1": that lead is too far off to count.`
}

test "a number of parts that's out of range is refused, whatever the calling" {
  parts = each(0, -1, 1001, Int.min_value(), Int.max_value())
  expect answer(minor(each("bob@W", "nonsense", ""), parts))
    == "parts -1: In the parts: there can be 1 to 1000, and not {parts}."
}

test "a mistake in the positions comes before one in the parts" {
  var composition = minor("bob@W", 0)
  composition.positions[1].bell = 7
  expect prove_composition(composition) fails Refusal { input: :position(1), .. }
}

test "with an empty calling, the parts change nothing" {
  report = prove_composition(minor(each("", " \t"), each(1, 3, 1000)))
  expect passes_after(report, 60) and report == prove_composition(minor("", none))
}

test "in spliced, a part is once through the order" {
  report = prove_composition(spliced("Plain Plain Little", "bob@1", 3))
  expect passes_after(report, 96) and leads(report) == [1, 4, 7]
  expect report.explanation.lines().last() == "Spliced: 72 Plain, 24 Little; 5 changes of method."
}

test "a part of spliced may be called by positions, leads or both" {
  report = prove_composition(four_surprise("bob@M bob@W bob@H bob@H", 5))
  expect passes_after(report, 1280) and leads(report)[4..8] == [11, 12, 15, 16]

  mixed = prove_composition(four_surprise("bob@3 bob@W bob@7 bob@H", 5))
  expect passes_after(mixed, 1280) and mixed.rows == report.rows and leads(mixed) == leads(report)
}

test "a lead's number can't be beyond its part, even if there's only one" {
  composition = four_surprise("bob@3 bob@9", 5)
  expect answer(Composition { ..composition, parts: each(5, 1) })
    == `calling 6: In the calling, in part 1, at "bob@9": it wouldn't begin until the part's 8 leads are over.`
  expect leads(prove_composition(Composition { ..composition, parts: none })) == [3, 9]
}

test "a position has to come up in its own part" {
  expect answer(spliced("Plain Little", "bob@W", 2))
    == `calling 0: In the calling, in part 2, at "bob@W": it wouldn't begin until the part's 2 leads are over.`
}

test "a call may run out of a part of spliced, but not into the next call" {
  expect leads(prove_composition(with_odd_calls(spliced("Little Plain", "half@1 over@2", 2))))
    == [1, 2, 3, 4]
  expect answer(with_odd_calls(spliced("Little Plain", "first@1 over@2", 2)))
    == `calling 0: In the calling, in part 2, at "first@1": it would begin before the previous call is over.`
}

test "with an empty calling, the parts of spliced change only the verdict, and one part nothing" {
  whole = prove_composition(spliced("Plain Little", "", none))
  expect prove_composition(spliced("Plain Little", "", 1)) == whole

  (parts, later) = each((3, "part 3"), (1000, "parts 3 to 1000"))
  report = prove_composition(spliced("Plain Little", "", parts))
  expect report.verdict is :rounds_too_soon(_)
  expect report.explanation.lines().last() == "Still to be rung: Little in lead 4, {later}."
  expect (report.rows, report.calls, report.splicing) == (whole.rows, whole.calls, whole.splicing)
}

test "an order of one word has the parts of that method alone" {
  (calling, parts) = (each("bob@W", "bob@1", "half@2 bob@W"), each(1..=4))
  one_word = prove_composition(with_odd_calls(spliced("Plain", calling, parts)))
  alone = prove_composition(minor(calling, parts))
  expect (one_word.rows, one_word.calls, one_word.verdict)
    == (alone.rows, alone.calls, alone.verdict)
}

test "an order that names one method twice has parts of two leads" {
  expect leads(prove_composition(spliced("Plain Plain", "bob@1", 3))) == [1, 3, 5]
}

test "spliced comes round too soon if leads of its last part are left, though every call is made" {
  report = prove_composition(spliced("Plain Little Plain Little", "bob@1 bob@2", 2))
  expect report.verdict is :rounds_too_soon(_)
  expect report.explanation == """
    Fails: it comes round too soon.
    Rounds is at row 60 (change 8 of lead 6, in Little), after bob in lead 1, bob in lead 2, bob in lead 5, bob in lead 6.
    Still to be rung: Plain in lead 7, Little in lead 8.
    """
}

test "early rounds lists the leads left in its own part, and then the later parts by number" {
  report = prove_composition(spliced("Plain Little Plain Little", "bob@1 bob@2", 3))
  expect report.verdict is :rounds_too_soon(_)
  expect report.explanation == """
    Fails: it comes round too soon.
    Rounds is at row 60 (change 8 of lead 6, in Little), after bob in lead 1, bob in lead 2, bob in lead 5, bob in lead 6.
    Still to be called: bob in lead 9, bob in lead 10.
    Still to be rung: Plain in lead 7, Little in lead 8, part 3.
    """
}

test "rounds at the first part end is too soon, even with an empty calling" {
  (parts, left) =
    each((2, "part 2"), (3, "parts 2 to 3"), (7, "parts 2 to 7"), (1000, "parts 2 to 1000"))
  report = prove_composition(spliced("Plain Plain Little", "", parts))
  expect report.verdict is :rounds_too_soon(_)
  expect report.explanation == """
    Fails: it comes round too soon.
    Rounds is at row 32 (change 8 of lead 3, in Little), with no calls before it.
    Still to be rung: {left}.
    """

  expect passes_after(prove_composition(spliced("Plain Plain Little", "", 1)), 32)
  expect passes_after(prove_composition(spliced("Plain Plain Little", "", none)), 32)
}

test "rounds may come after the last part, but not before its last lead" {
  one_part = prove_composition(spliced("Plain Little", "", 1))
  expect passes_after(one_part, 32) and one_part.explanation.contains("of lead 3,")

  two_parts = prove_composition(spliced("Plain Little", "", 2))
  expect two_parts.verdict is :rounds_too_soon(spot) and spot.row == 32
  expect two_parts.explanation.lines().last() == "Still to be rung: Little in lead 4."
}

test "rounds may come partway through the last lead of the last part" {
  report = prove_composition(Composition {
    bells: 5,
    methods: [Method { name: "Grandsire", notation: "3,1.5.1.5.1" }],
    order: "Grandsire Grandsire Grandsire",
    calls: [Call { name: "single", notation: "3.123" }],
    calling: "single@2",
    parts: 2,
  })

  expect passes_after(report, 59) and report.explanation.contains("at change 9 of lead 6,")
}

test "a single method, or an order of one word, has no leads of its parts to wait for" {
  expect passes_after(prove_composition(spliced("Plain", "bob@W", 3)), 180)
  expect passes_after(prove_composition(each(spliced("Plain", "", 7), minor("", 7))), 60)
}

test "a part only keeps the plain leads at its end if an order names them" {
  expect passes_after(prove_composition(minor("bob@1", 3)), 36)

  minor = prove_composition(spliced("Plain Plain Plain Plain", "bob@1", 3))
  expect minor.verdict is :never_comes_round(repeat)
    and (repeat.first.row, repeat.second.row) == (108, 168)
  expect minor.rows[108] == [1, 6, 2, 4, 5, 3]

  doubles = prove_composition(Composition {
    bells: 5,
    methods: [Method { name: "Plain", notation: "5.1.5.1.5,125" }],
    order: "Plain Plain Plain Plain",
    calls: [Call { name: "bob", notation: "145" }],
    calling: "bob@1",
    parts: 3,
  })

  expect passes_after(doubles, 120)
}

test "a call is made once its first change is rung, but one in a later part is still to be called" {
  over = Call { name: "over", notation: "12.14", starts_at: 12 }
  whole = Composition { ..minor("over@5", none), calls: [over] }
  expect passes_after(prove_composition(whole), 60)

  report = prove_composition(Composition { ..whole, parts: 2 })
  expect report.verdict is :rounds_too_soon(_)
  expect report.explanation == """
    Fails: it comes round too soon.
    Rounds is at row 60 (change 12 of lead 5), after over in lead 5.
    Still to be called: over in lead 10.
    """
}

test "an extent of Cambridge Minor has three parts, and no room for a fourth" {
  extent = called(6, cambridge_minor, "bob@W bob@H bob@W", 3)
  expect passes_after(prove_composition(extent), 720)

  report = prove_composition(Composition { ..extent, parts: 4 })
  expect report.verdict is :rounds_too_soon(spot) and spot.row == 720
  expect report.explanation.lines().last()
    == "Still to be called: bob at W in lead 33, bob at H in lead 35, bob at W in lead 38."
}

test "a call and a position may share a name" {
  call = Call { name: "H", notation: "14" }
  report = prove_composition(with_more(plain_bob_minor("H@H", 3), [call]))
  expect passes_after(report, 180) and leads(report) == [5, 10, 15]
}

test "a call that's too long for its lead is refused in the first part that has it" {
  var composition = spliced("Plain Cross", "double@1 double@2", 2)
  composition.methods.push(Method { name: "Cross", notation: "x" })
  composition.calls.push(Call { name: "double", notation: "36.14" })
  expect answer(composition)
    == `calling 9: In the calling, in part 1, at "double@2": that call doesn't fit lead 2, which only has 1 change.`
}
