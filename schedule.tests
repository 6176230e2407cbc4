import ./change { rounds, row_text }
import ./notation

fn first_rows(schedule: Schedule, count: Size) -> Text {
  var row = rounds(schedule.bells), texts = List<Text>()
  for number in 0..count {
    row = schedule.ring(number, row)
    texts.push(row_text(row))
  }

  texts.join(" ")
}

test "the lead is rung again and again" {
  hunt = Schedule(Order.single(4, notation.parse("x14", 4)))
  expect first_rows(hunt, 8) == "2143 2413 4231 4321 3412 3142 1324 1234"
}

test "a call replaces just its own changes, even across the end of a lead" {
  var hunt = Schedule(Order.single(4, notation.parse("x14", 4)))
  hunt.add(PlacedCall { name: "bob", start: 1, changes: Frozen.of(notation.parse("12.34", 4)) })
  expect first_rows(hunt, 5) == "2143 2134 1234 1324 3142"
  expect hunt.end_of_calls() == 3
  expect hunt.calls_before(1) == 0
  expect hunt.calls_before(2) == 1
}
