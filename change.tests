expect row_text(rounds(12)) == "1234567890ET"
expect row_text(rounds(max_bells)) == symbols

test number_of {
  '1' => 1
  '0' => 10
  'E' => 11
  't' => 12
  'Z' => 33
  'I' => none
  'O' => none
  'X' => none
  'é' => none
  '♪' => none
}

test "each symbol stands for its own bell, in either case" {
  for index, symbol in "1234567890ETABCDFGHJKLMNPQRSUVWYZ".char_list() {
    expect number_of(symbol) == index + 1 and number_of(symbol.lower_ascii()) == index + 1
    expect row_text([u8(index + 1)]) == "{symbol}"
  }
}

test "bells that don't stay swap in pairs" {
  change = Change([true, false, false, true, false, false])
  expect row_text(change.apply(rounds(6))) == "132465"
  expect row_text(change.apply([2, 1, 4, 3, 6, 5])) == "241356"
}

test "a bell with nobody to swap with is stranded" {
  expect Change([true, false, true, true]) fails Stranded { place: 1 }
  expect Change([false, false, false]) fails Stranded { place: 2 }
}

test "a change is possible just when each run of moving bells is even" (stays: List<Bool>) {
  if stays.split_where(stay => stay).all(run => run.size % 2 == 0) {
    expect Change(stays) succeeds
  } else {
    expect Change(stays) fails Stranded { .. }
  }
}
