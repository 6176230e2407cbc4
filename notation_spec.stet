// What place notation means, as README.md gives it. Only claims use this, and it shares no code
// with the reader in notation.stet.

import ./change { Change }

// The place or bell that a symbol stands for, or 0 if it isn't one.
pub spec fn place_of(symbol: u8) -> Int {
  letter = if 'a' <= symbol <= 'z' { symbol - 32 } else { symbol }
  match letter {
    '1'..='9' => letter - '1' + 1
    '0' => 10
    'E' => 11
    'T' => 12
    'A'..='D' => letter - 'A' + 13
    'F'..='H' => letter - 'F' + 17
    'J'..='N' => letter - 'J' + 20
    'P'..='S' => letter - 'P' + 25
    'U'..='W' => letter - 'U' + 29
    'Y'..='Z' => letter - 'Y' + 32
    else => 0
  }
}

// These places all exist, and each is higher than the one before.
pub spec fn are_places(places: [Int], bells: Int) -> Bool {
  (every place in places { 1 <= place <= bells })
    and every i in 1..places.size { places[i - 1] < places[i] }
}

// The bells in these places stay, and the rest move, except perhaps the first and the last. There's
// no rule here for when those two are implied, since only one choice makes a change.
pub spec fn makes(change: Change, places: [Int]) -> Bool {
  bells = change.sources.size
  (any at, source in change.sources { source != at }) and every at, source in change.sources {
    may_be_implied = places.size > 0 and (at == 0 or at == bells - 1)
    if places.has(at + 1) { source == at } else { source != at or may_be_implied }
  }
}
