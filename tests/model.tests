// Compares the library with the slow ringer, on small compositions.

import ../bellproof { prove_composition }
import ../calling { Position }
import ../composition { Call, Composition, Refusal }
import ./ringer { Band, Kind }

// Few bells and short leads, so that every verdict comes up often.
type Bells = Int where 3 <= it <= 6
type Picks = List<u8> where 1 <= it.size <= 5
type ShortPicks = List<u8> where 1 <= it.size <= 2
type Wait = Int where 0 <= it <= 3
type Word = after_leads(Wait) | at_place(u8)
type Words = List<Word> where it.size <= 6

// Turns each number into one of the changes on that many bells, with all of its places written.
fn changes_for(picks: [u8], bells: Bells) -> List<Text> {
  choices: List<Text> = match bells {
    3 => ["1", "3"]
    4 => ["x", "14", "12", "34"]
    5 => ["1", "3", "5", "123", "125", "145", "345"]
    else => ["x", "16", "12", "14", "36", "34", "56", "1234", "1256", "1236", "1456", "3456"]
  }

  picks.map(pick => choices[Int(pick) % choices.size])
}

test "the library agrees with a slow ringer" (
  bells: Bells,
  method_picks: Picks,
  call_picks: ShortPicks,
  offset_pick: u8,
  words: Words,
) {
  lead = changes_for(method_picks, bells)
  offset = Int(offset_pick) % lead.size
  kind = Kind { name: "c", changes: changes_for(call_picks, bells), offset }
  positions =
    List.filled_by(bells, at => Position { name: "P{at + 1}".bytes, bell: bells, place: at + 1 })

  var band = Band(bells, lead), calling = "", is_refused = false
  for word in words {
    match word {
      :after_leads(wait) => calling.add(" {band.call_after(kind, wait)}")
      :at_place(pick) => {
        position = positions[Int(pick) % bells]
        calling.add(" c@{position.name.utf8_lossy()}")
        if not band.call_at(kind, position) { is_refused = true }
      }
    }
  }

  calls: List<Call> = [
    Call { name: "c", notation: kind.changes.join(".").bytes, starts_at: offset + 1 },
  ]
  composition = Composition {
    bells,
    method: lead.join(".").bytes,
    calls,
    positions,
    calling: calling.bytes,
  }

  if is_refused {
    expect prove_composition(composition) fails Refusal { input: :calling, .. }
  } else {
    _ = band.expect_report(composition)
  }
}
