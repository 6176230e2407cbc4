import ./change { Stage, row_text }
import ./notation
import ./order { Order }
import ./schedule { ChangeNumber, PlacedCall }
import ./tests/fixtures { order_of, plain_bob }

// Rings a method with the same call beginning at each of these changes.
fn ring_with(bells: Stage, method: Str, call: Str = "", starts: [ChangeNumber] = []) -> Touch {
  var schedule = Schedule(Order.single(bells, notation.parse(method, bells)))
  for start in starts {
    schedule.add(PlacedCall { name: "bob", start, changes: Frozen.of(notation.parse(call, bells)) })
  }

  ring(schedule)
}

test "a plain course of Plain Bob Minimus is all 24 rows" {
  touch = ring_with(4, "x14x14,12")
  expect touch.verdict == :passes
  expect touch.rows.map(row => row_text(row)).join(" ")
    == "1234 "
      + "2143 2413 4231 4321 3412 3142 1324 1342 "
      + "3124 3214 2341 2431 4213 4123 1432 1423 "
      + "4132 4312 3421 3241 2314 2134 1243 1234"
}

test "rounds counts partway through a lead" {
  touch = ring_with(4, "x14x14x14x14x12")
  expect touch.verdict == :passes
  expect touch.rows.size == 9
}

test "a method can be false in its plain course" {
  touch = ring_with(4, "x14.12.12")
  expect touch.verdict == :repeats(Repeat {
    first: Spot { row: 2, lead: 1, change: 2, calls_before: 0 },
    second: Spot { row: 4, lead: 1, change: 4, calls_before: 0 },
  })
}

test "a lone bob leaves the band in a course that doesn't have rounds" {
  touch = ring_with(6, plain_bob, "14", [11])
  expect touch.verdict == :never_comes_round(Repeat {
    first: Spot { row: 12, lead: 1, change: 12, calls_before: 1 },
    second: Spot { row: 72, lead: 6, change: 12, calls_before: 1 },
  })
}

test "a loop needn't be a whole number of leads" {
  expect ring_with(6, "x16x16x16x16", "14", [7]).verdict == :never_comes_round(Repeat {
    first: Spot { row: 8, lead: 1, change: 8, calls_before: 1 },
    second: Spot { row: 20, lead: 3, change: 4, calls_before: 1 },
  })
}

test "it isn't a loop if the rest of a call would take the band out of it" {
  expect ring_with(4, "x", "14xxxxx", [0]).verdict is :never_comes_round(_)
  expect ring_with(4, "x", "14xxxx14", [0]).verdict is :repeats(_)
}

test "a call on the last change is made, and one on the next change is too late" {
  expect ring_with(4, "x14", "14", [7]).verdict == :passes
  expect ring_with(4, "x14", "14", [7, 8]).verdict
    == :rounds_too_soon(Spot { row: 8, lead: 4, change: 2, calls_before: 1 })
}

// Rings Plain Bob Minor for each 0 and Little Bob Minor for each 1, with a call at each start.
fn ring_spliced(indexes: [Size], calls: [(Text, ChangeNumber)] = []) -> Touch {
  var schedule = Schedule(order_of(indexes))
  for (call, start) in calls {
    schedule.add(PlacedCall { name: "call", start, changes: Frozen.of(notation.parse(call, 6)) })
  }

  ring(schedule)
}

test "rounds is too soon until every lead of the order has been begun" {
  expect ring_spliced([0, 1, 0]).verdict == :passes
  expect ring_spliced([0, 1, 0, 1]).verdict
    == :rounds_too_soon(Spot { row: 32, lead: 3, change: 12, calls_before: 0 })
}

test "it isn't a loop if a later lead of the order would take the band out of it" {
  calls: List<(Text, ChangeNumber)> = [("1234", 11), ("14", 59)]
  expect ring_spliced(List.filled(11, Size(0)), calls).verdict is :never_comes_round(_)
  expect ring_spliced(List.filled(11, Size(0)) + [1], calls).verdict is :repeats(_)
}
