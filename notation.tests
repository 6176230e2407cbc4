import ./change { row_text }

// Writes each change with all of its places, and a dot between changes.
fn spelled_out(notation: Str, bells: Stage) -> Text {
  parse(notation, bells)
    .map(change => {
      var places = List<u8>()
      for place, source in change.sources {
        if source == place { places.push(u8(place + 1)) }
      }

      if places.is_empty() { "x" } else { row_text(places) }
    })
    .join(".")
}

test "the usual ways to write Plain Bob Minor agree" {
  notation = each(
    "x16x16x16x16x16x12",
    "x16x16x16,12",
    "-16-16-16,12",
    "&X1X1X1,+2",
    "&x.6.x.6.x.6, +2",
    " x 16 x 16 x 16 , 12\n",
  )

  expect spelled_out(notation, 6) == "x.16.x.16.x.16.x.16.x.16.x.12"
}

test spelled_out {
  "3,1.5.1.5.1", 5   => "3.1.5.1.5.1.5.1.5.1"
  "3.1.7.3.1.3,1", 7 => "3.1.7.3.1.3.1.3.7.1.3.1"
  "&x14x", 4         => "x.14.x.14.x"
  "+5.3,+1.3", 5     => "5.3.1.3"
  "2.4.34.23", 5     => "125.145.345.123"
  "x1t.90.e", 12     => "x.1T.90.ET"
  "xa.b.3", 14       => "x.AB.1B.3B"
  "Z.1", 33          => "Z.1"
  "x", 2             => "x"
}

fn refusal(notation: Str, bells: Stage) -> Text {
  _ = parse(notation, bells) catch e { return "{e.at}: {e.problem.explain(bells)}" }
  "accepted"
}

test refusal {
  "", 6           => "0: a change is needed here"
  " . ", 6        => "3: a change is needed here"
  "x16,", 6       => "4: a change is needed here"
  "&,12", 6       => "1: a change is needed here"
  "x16x18", 6     => "5: there's no place 8 on 6 bells"
  "x10", 8        => "2: there's no place 0 on 8 bells"
  "x1O", 10       => "2: 'O' isn't a place, a cross or a dot"
  "x1–1", 6       => "2: '–' isn't a place, a cross or a dot"
  "x&16", 6       => "1: '&' isn't a place, a cross or a dot"
  "x3612", 6      => "3: place 1 isn't higher than the one before it, so a dot may be missing"
  "11", 6         => "1: place 1 isn't higher than the one before it, so a dot may be missing"
  "5.1x1", 5      => "3: a cross swaps all the bells in pairs, which 5 bells can't do"
  "5.1.5.1.5x", 5 => "9: a cross swaps all the bells in pairs, which 5 bells can't do"
  "x13", 6        => "1: the bell in place 2 has to move, but has no neighbor to swap with"
  "x16,15", 6     => "4: the bell in place 4 has to move, but has no neighbor to swap with"
  "x2345", 6      => "1: all 6 bells would stay where they are"
}

test "every set of places on up to 10 bells is read as written, or can't be rung" {
  for bells in 2..=10 {
    for set in 1..(1 << bells) {
      var places = List<u8>()
      for place in 1..=bells {
        if (set >> (place - 1)) % 2 == 1 { places.push(u8(place)) }
      }

      var full = copy places
      if full[0] % 2 == 0 { full.insert(0, 1) }
      if (bells - full.size) % 2 == 1 { full.push_unique(u8(bells)) }

      var can_be_rung = full.size < bells
      for i in 1..places.size {
        if (places[i] - places[i - 1]) % 2 == 0 { can_be_rung = false }
      }

      if can_be_rung {
        expect spelled_out(row_text(places), bells) == row_text(full)
      } else {
        expect parse(row_text(places), bells) fails BadNotation { at: 0, .. }
      }
    }
  }
}

test "the first and last places are implied on any number of bells" {
  bells: Stage = each(3..=33)
  for place in 1..=bells {
    var full: List<u8> = [u8(place)]
    if place % 2 == 0 { full.insert(0, 1) }
    if (bells - place) % 2 == 1 { full.push(u8(bells)) }
    if full.size < bells {
      expect spelled_out(row_text([u8(place)]), bells) == row_text(full)
    }
  }
}

test "any text is either read or refused at a place inside it" (
  valid: Text,
  bytes: List<u8>,
  bells: Stage,
) {
  text = each(valid.bytes, bytes[..])
  _ = parse(text, bells) catch e {
    expect 0 <= e.at <= text.size
    return
  }
}
