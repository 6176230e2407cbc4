// Shows that there are only so many rows, so that any ringing has to repeat one in the end.

import ./change { Row }

pub spec fn all_differ(rows: [Row]) -> Bool {
  every later in 0..rows.size {
    every earlier in 0..later { rows[earlier] != rows[later] }
  }
}

// How many lists of this many bytes there are. That's far more than the rows, but any limit will
// do.
pub spec fn max_rows(bells: Int) -> Int {
  claim result >= 1

  if bells <= 0 { 1 } else { 256 * max_rows(bells - 1) }
}

// Reads a row as a number in base 256.
spec fn row_number(row: [u8]) -> Int {
  claim 0 <= result < max_rows(row.size)

  last = row.last() else return 0
  256 * row_number(row[..row.size - 1]) + last
}

proof fn numbers_differ(a: [u8], b: [u8]) {
  require a.size == b.size
  claim if row_number(a) == row_number(b) { a == b }

  if a.size > 0 { numbers_differ(a[..a.size - 1], b[..b.size - 1]) }
}

pub proof fn rows_run_out(rows: [Row], bells: Int) {
  require all_differ(rows), every row in rows { row.size == bells }
  claim rows.size <= max_rows(bells)

  prove every i in 0..rows.size {
    every j in 0..i { row_number(rows[j]) != row_number(rows[i]) }
  } by {
    numbers_differ(rows[j], rows[i])
  }

  pigeonhole_in_range(rows, row => row_number(row), 0, max_rows(bells))
}
