import ./tests/fixtures { order_of }

test "each lead is as long as its own method's, and the order starts again" {
  order = order_of([0, 0, 1])
  expect List.filled_by(7, lead => order.start(lead)) == [0, 12, 24, 32, 44, 56, 64]
  expect List.filled_by(7, lead => order.method_of(lead)) == [0, 0, 1, 0, 0, 1, 0]
}

test "a distant lead is found at once" {
  order = order_of([0, 1])
  expect order.start(1_000_000_000_001) == 10_000_000_000_012
  expect order.find(10_000_000_000_019) == (1_000_000_000_001, 7)
  expect order.start(Int.max_value()) == 10 * i128(Int.max_value()) + 2
}

type Indexes = List<Pick> where 1 <= it.size <= 6
type Pick = Int where 0 <= it <= 2

test "every change is found in its own lead" (indexes: Indexes) {
  order = order_of(indexes.map(index => Size(index)))
  var number = 0
  for lead in 0..2 * indexes.size + 1 {
    for offset, change in order.methods[indexes[lead % indexes.size]].lead.value {
      expect order.find(number) == (lead, offset) and order.change_at(number) == change
      number += 1
    }
  }
}

test "two points go on alike just when the same changes follow them" (
  indexes: Indexes,
  a: u8,
  b: u8,
) {
  order = order_of(indexes.map(index => Size(index)))
  is_alike = List.filled_by(2 * Int(order.change_count()), later => {
    order.change_at(a + later) == order.change_at(b + later)
  })

  expect order.goes_on_alike(a, b) == not is_alike.has(false)
  expect order.goes_on_alike(a, a + Int(order.change_count()))
}
