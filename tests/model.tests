// Compares the library with a slow ringer that's written from README.md, and shares no code with
// it.

import ../bellproof { prove_composition }
import ../calling { Position }
import ../composition { Call, Composition, Refusal }
import ../touch { Spot }

// Few bells and short leads, so that every verdict comes up often.
type Bells = Int where 3 <= it <= 6
type Picks = List<u8> where 1 <= it.size <= 5
type ShortPicks = List<u8> where 1 <= it.size <= 2
type Wait = Int where 0 <= it <= 3
type Word = after_leads(Wait) | at_place(u8)
type Words = List<Word> where it.size <= 6

// Turns each number into one of the changes on that many bells, with all of its places written.
fn changes_for(picks: [u8], bells: Bells) -> List<Str> {
  choices: List<Str> = match bells {
    3 => ["1", "3"]
    4 => ["x", "14", "12", "34"]
    5 => ["1", "3", "5", "123", "125", "145", "345"]
    else => ["x", "16", "12", "14", "36", "34", "56", "1234", "1256", "1236", "1456", "3456"]
  }

  picks.map(pick => choices[Int(pick) % choices.size])
}

fn next_row(row: [u8], places: Str) -> List<u8> {
  var next = copy row, at = 0
  while at < row.size {
    if places.contains("{at + 1}") {
      at += 1
    } else {
      next.swap(at, at + 1)
      at += 2
    }
  }

  next
}

// `written` has every change up to the end of the last call. The method goes on after that.
data Band { bells: Bells, lead: List<Str>, written: List<Str> = [], starts: List<Int> = [] }

fn Band.rows(self, changes: Int) -> List<List<u8>> {
  var rows: List<List<u8>> = [List.filled_by(@bells, at => u8(at + 1))]
  for number in 0..changes {
    rows.push(next_row(rows[number], @written.get(number) else @lead[number % @lead.size]))
  }

  rows
}

// Waits for the call's turn in a lead, lets that many more leads go by, and then makes it.
fn Band.with_call(self, call: [Str], offset: Int, wait: Int) -> Band {
  var band = copy self
  while band.written.size % @lead.size != offset
      or band.written.size < @written.size + wait * @lead.size {
    band.written.push(@lead[band.written.size % @lead.size])
  }

  band.starts.push(band.written.size)
  band.written.extend(call)
  band
}

fn Band.spot(self, row: Size) -> Spot {
  var lead = 1, change = row
  while change > @lead.size { (lead, change) = (lead + 1, change - @lead.size) }
  Spot { row, lead, change, calls_before: @starts.count(start => start < row) }
}

test "the library agrees with a slow ringer" (
  bells: Bells,
  method_picks: Picks,
  call_picks: ShortPicks,
  offset_pick: u8,
  words: Words,
) {
  lead = changes_for(method_picks, bells)
  call = changes_for(call_picks, bells)
  offset = Int(offset_pick) % lead.size

  var band = Band { bells, lead }, calling = "", has_number = false, is_refused = false
  for word in words {
    match word {
      :after_leads(wait) => {
        band = band.with_call(call, offset, wait)
        calling.add(" c@{(band.written.size - call.size) / lead.size + 1}")
        has_number = true
      }
      :at_place(pick) => {
        if has_number { continue }  // composition.tests has that refusal.
        place = Int(pick) % bells + 1
        calling.add(" c@P{place}")
        tries = List.filled_by(12, wait => band.with_call(call, offset, wait))
        found = tries.first_where(each => {
          each.rows(each.written.size)[each.written.size][place - 1] == bells
        })

        if found is some(chosen) { band = chosen } else { is_refused = true }
      }
    }
  }

  composition = Composition {
    bells,
    method: lead.join("."),
    calls: [Call { name: "c", notation: call.join("."), starts_at: offset + 1 }],
    positions: List.filled_by(bells, at => Position {
      name: "P{at + 1}",
      bell: bells,
      place: at + 1,
    }),
    calling,
  }

  if is_refused {
    expect prove_composition(composition) fails Refusal { input: :calling, .. }
    return
  }

  // On six bells, a plain course has at most six leads, so this goes round one at least twice.
  rows = band.rows(band.written.size + 12 * lead.size)
  var last = 1
  while not rows[..last].has(rows[last]) { last += 1 }
  first = rows.find(rows[last]) else panic("it was just found")

  report = prove_composition(composition)
  expect report.rows == rows[..last + 1]
  expect report.calls.map(each => each.spot) == band.starts.map(start => band.spot(start + 1))

  is_every_call_made = band.starts.all(start => start < last)
  match report.verdict {
    :passes => expect first == 0 and is_every_call_made
    :rounds_too_soon(spot) =>
      expect first == 0 and not is_every_call_made and spot == band.spot(last)
    :repeats(repeat) => {
      expect first > 0 and repeat.first == band.spot(first) and repeat.second == band.spot(last)
      expect first < band.written.size or (last - first) % lead.size != 0
    }
    :never_comes_round(repeat) => {
      expect first > 0 and repeat.first == band.spot(first) and repeat.second == band.spot(last)
      expect not rows[1..].has(rows[0])
    }
  }
}
