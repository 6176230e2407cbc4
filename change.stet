// Rows of bells, and the changes that lead from one row to the next.

import ./notation_spec { place_of }

// Ringers' symbols for the bells, and for the places in a row. I, O and X are left out.
export const symbols = "1234567890ETABCDFGHJKLMNPQRSUVWYZ"

// Place notation has no way to write a place beyond its last symbol.
export const max_bells = 33

// How many bells are rung.
pub type Stage = Int where 2 <= it <= max_bells

// The bells in the order that they sound. Bell 1 is the highest.
pub type Row = List<u8>

pub spec fn is_rounds(row: [u8]) -> Bool {
  every place in 0..row.size { row[place] == place + 1 }
}

// No bell is missing, and so with that many places, none sounds twice.
pub spec fn has_every_bell(row: [u8], bells: Int) -> Bool {
  row.size == bells and (every bell in row { 1 <= bell <= bells }) and every bell in 1..=bells {
    any place in 0..bells { row[place] == bell }
  }
}

pub spec fn has_no_bell_twice(bells: [u8]) -> Bool {
  every a in 0..bells.size {
    every b in 0..a { bells[a] != bells[b] }
  }
}

// Each bell is where it was, or next to there. A swinging bell can't be moved any further.
pub spec fn has_no_jumps(before: [u8], after: [u8]) -> Bool {
  every place, bell in after {
    before.get(place - 1) == bell or before.get(place) == bell or before.get(place + 1) == bell
  }
}

pub fn rounds(bells: Stage) -> Row {
  claim is_rounds(result) and has_every_bell(result, bells)

  List.filled_by(bells, place => u8(place + 1))
}

// Returns the number, from 1, of the bell or place that a symbol stands for.
pub fn number_of(symbol: Char) -> Int? {
  claim if result is some(number) { 1 <= number <= max_bells }
  claim (result else 0) == if Int(symbol) < 128 { place_of(u8(Int(symbol))) } else { 0 }

  try symbols.bytes.find(try u8.of(Int(symbol.upper_ascii()))) + 1
}

pub fn has_symbols(row: [u8]) -> Bool { row.all(bell => 1 <= bell <= max_bells) }

// Writes a row as ringers do, such as "1357924680".
pub fn row_text(row: [u8]) -> Text {
  require has_symbols(row)
  claim result.size == row.size and every at, bell in row { place_of(result[at]) == bell }

  var text = ""
  for bell in row { text.push_char(Char(symbols[bell - 1])) }

  text
}

// One step from a row to the next, in which each bell stays put or swaps with a neighbor. The bell
// that ends up in a place comes from `sources[place]`. Places here count from 0.
pub type Change { pub readonly sources: List<Size> }
  claim every place, source in @sources {
    source < @sources.size and place - 1 <= source <= place + 1 and @sources[source] == place
  }

// The bell in this place has to move, but has no neighbor to swap with.
pub data Stranded { place: Size }

pub spec fn Change.keeps(self, stays: [Bool]) -> Bool {
  @sources.size == stays.size
    and every place, source in @sources { (source == place) == stays[place] }
}

// Makes the change in which the bells in the marked places stay put, and the rest swap in pairs.
pub fn Change.new(stays: [Bool]) -> Change fails Stranded {
  claim if succeeds { result.keeps(stays) }

  // If any change keeps just those bells in place, then it's the one that's made.
  claim every change: Change {
    if change.keeps(stays) { succeeds and result.sources == change.sources }
  }

  claim if stays.size % 2 == 0 and not stays.has(true) { succeeds }

  var sources = List<Size>()
  while sources.size < stays.size {
    invariant every change: Change {
      if change.keeps(stays) {
        every at, source in sources { change.sources[at] == source }
      }
    }

    place = sources.size
    if stays[place] {
      sources.push(place)
    } else if stays.get(place + 1) == false {
      sources.push(place + 1)
      sources.push(place)
    } else {
      fail Stranded { place }
    }
  }

  Change { sources }
}

// There's at least one change, and each is for this many bells.
pub spec fn all_fit(changes: [Change], bells: Int) -> Bool {
  changes.size > 0 and every change in changes { change.sources.size == bells }
}

pub spec fn Change.goes_between(self, before: [u8], after: [u8]) -> Bool {
  before.size == @sources.size
    and after.size == @sources.size
    and every place, source in @sources { after[place] == before[source] }
}

pub fn Change.apply(self, row: [u8]) -> Row {
  require row.size == @sources.size
  claim @goes_between(row, result) and has_no_jumps(row, result)
  claim if has_every_bell(row, row.size) { has_every_bell(result, row.size) }

  next = @sources.map(source => row[source])

  // A change is its own inverse, so `sources` also says where each bell goes.
  prove every place, source in @sources { next[source] == row[place] }
  next
}
