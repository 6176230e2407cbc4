// Rings spliced compositions whose answers are known.

import ../bellproof { prove_composition }
import ../composition { Call, Composition, Method, Refusal }
import ../report { Report }
import ../splicing { Splicing }
import ./fixtures { four_surprise, plain_bob, spliced, with_more }

fn splicing(report: Report) -> Splicing { report.splicing else panic("it's spliced") }

// Returns each method's index with its count, and then the changes of method.
fn counts(report: Report) -> (List<(Size, Size)>, Size) {
  summary = splicing(report)
  (summary.counts.map(count => (count.method, count.changes)), summary.changes_of_method)
}

fn call_spots(report: Report) -> List<(Int, Size)> {
  report.calls.map(call => (call.spot.lead, call.spot.row))
}

test "a touch of spliced gives its leads and its counts" {
  report = prove_composition(spliced("Plain Plain Little", "bob@W bob@H bob@W bob@H"))
  expect report.verdict is :passes and report.rows.size == 65
  expect call_spots(report) == [(1, 12), (3, 32), (4, 44), (6, 64)]
  expect splicing(report).leads.map(lead => (lead.method, lead.first_row))
    == [(0, 1), (0, 13), (1, 25), (0, 33), (0, 45), (1, 57)]
  expect counts(report) == ([(0, 48), (1, 16)], 3)
  expect report.explanation == """
    Passes: it comes round after 64 changes, at change 8 of lead 6, in Little, with no row repeated.
    Spliced: 48 Plain, 16 Little; 3 changes of method.
    """
}

test "a quarter peal of four Surprise Major methods passes" {
  report = prove_composition(four_surprise("bob@M bob@W bob@H bob@H ".repeat(5)))
  expect report.verdict is :passes and report.rows.size == 1281
  expect report.calls[..4].map(call => call.spot.lead) == [3, 4, 7, 8]
  expect report.rows[256] == [1, 4, 6, 5, 3, 2, 7, 8]
  expect counts(report) == ([(0, 320), (1, 160), (2, 640), (3, 160)], 29)
  expect report.explanation.lines().last()
    == "Spliced: 320 C, 160 Y, 640 S, 160 B; 29 changes of method."
}

test "rounds may come partway through the order, but only once all of it has been begun" {
  report = prove_composition(spliced("Plain Little"))
  expect report.verdict is :passes and report.rows.size == 33
  expect counts(report) == ([(0, 24), (1, 8)], 2)

  longer = prove_composition(spliced("Plain Little Plain Little Plain"))
  expect longer.verdict is :rounds_too_soon(_) and longer.rows == report.rows
  expect longer.splicing == report.splicing
  expect longer.explanation == """
    Fails: it comes round too soon.
    Rounds is at row 32 (change 12 of lead 3, in Plain), with no calls before it.
    Still to be rung: Little in lead 4, Plain in lead 5.
    """
}

test "early rounds lists the calls that are left, and then the leads" {
  expect prove_composition(spliced("Plain Little Plain Little", "bob@4")).explanation == """
    Fails: it comes round too soon.
    Rounds is at row 32 (change 12 of lead 3, in Plain), with no calls before it.
    Still to be called: bob in lead 4.
    Still to be rung: Little in lead 4.
    """
}

test "a lead is begun by its first change, and just one change of method is singular" {
  hunting = Composition {
    bells: 4,
    methods: [Method { name: "A", notation: "x14x14x14x" }, Method { name: "B", notation: "14x" }],
    order: "A B",
  }

  expect prove_composition(hunting).explanation == """
    Passes: it comes round after 8 changes, at change 1 of lead 2, in B, with no row repeated.
    Spliced: 7 A, 1 B; 1 change of method.
    """
}

test "an order of one word has no changes of method" {
  expect prove_composition(spliced("Little")).explanation.lines().last()
    == "Spliced: 40 Little; 0 changes of method."
}

test "a false touch is counted up to its repeat, partway through a lead" {
  report = prove_composition(spliced("Plain Little", "bob@1"))
  expect report.verdict is :repeats(_)
  expect counts(report) == ([(0, 32), (1, 16)], 4)
  expect report.explanation == """
    Fails: 542136 is rung twice.
    First at row 16 (change 4 of lead 2, in Little), after bob in lead 1.
    Again at row 48 (change 8 of lead 5, in Plain), after bob in lead 1.
    """
}

test "it only never comes round if the loop would last as the order goes on" {
  looping = prove_composition(spliced("Plain", "single@1 bob@H"))
  expect looping.verdict is :never_comes_round(repeat)
    and (repeat.first.row, repeat.second.row) == (60, 120)
  expect looping.rows[60] == [1, 4, 5, 3, 2, 6]

  leaving = prove_composition(spliced("{"Plain ".repeat(11)}Little", "single@1 bob@H"))
  expect leaving.verdict is :repeats(_) and leaving.rows == looping.rows
  expect counts(each(looping, leaving)) == ([(0, 120)], 0)
}

fn with_late(order: Str, calling: Str) -> Composition {
  with_more(spliced(order, calling), [Call { name: "late", notation: "14", starts_at: 10 }])
}

test "a call only falls in a lead that it fits" {
  expect prove_composition(with_late("Little Plain", "late@1")) fails Refusal {
    input: :calling,
    at: some(0),
    ..,
  }

  expect prove_composition(with_late("Little", "")) fails Refusal { input: :call(2), at: none, .. }

  report = prove_composition(with_late("Little Plain", "late@W"))
  expect call_spots(report) == [(10, 98)] and report.rows.size == 37
}

test "a call that runs into the next lead counts to both" {
  over = Call { name: "over", notation: "12.16.16", starts_at: 8 }
  report = prove_composition(with_more(spliced("Little Plain", "over@1"), [over]))
  expect report.verdict is :repeats(_) and report.rows.size == 11
  expect counts(report) == ([(0, 2), (1, 8)], 1)
}

test "a position after a distant lead is found as if the band had rung on" {
  report = prove_composition(spliced("Plain Little", "bob@1000000000002 bob@H"))
  expect report.verdict is :rounds_too_soon(spot) and spot.row == 32
  expect call_spots(report) == [(1000000000002, 10000000000020), (1000000000008, 10000000000080)]
  expect report.explanation == """
    Fails: it comes round too soon.
    Rounds is at row 32 (change 12 of lead 3, in Plain), with no calls before it.
    Still to be called: bob in lead 1000000000002, bob at H in lead 1000000000008.
    """
}

test "a single method has no summary" {
  expect prove_composition(Composition { bells: 6, method: plain_bob }).splicing is none
}

test "two methods with the same notation are still two methods" {
  methods: List<Method> = [
    Method { name: "A", notation: plain_bob },
    Method { name: "B", notation: plain_bob },
  ]

  expect prove_composition(Composition { bells: 6, methods, order: "B A" }).explanation == """
    Passes: it comes round after 60 changes, at change 12 of lead 5, in B, with no row repeated.
    Spliced: 24 A, 36 B; 4 changes of method.
    """
}
