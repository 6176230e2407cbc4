// What the names in a calling stand for, once the calls and the positions have been read.

import ./change { Change, Stage, all_fit }
import ./composition { Composition, Mistake, Position, offset_of }
import ./quoting { quote }
import ./schedule { ChangeNumber, PlacedCall, Schedule }
import ./tracing { origin_of }

// A call whose notation has been read. It begins at change `starts_at` of a lead, from 1, or else
// finishes with the lead.
pub type KnownCall {
  pub readonly starts_at: Int?,
  pub readonly changes: Frozen<List<Change>>,
  // After all of its changes, the bell in a place has come from `origins[place]`.
  pub readonly origins: List<Size>,
}
  claim all_fit(@changes, @origins.size)
  claim every place, origin in @origins {
    origin < @origins.size and origin == origin_of(@changes, place)
  }

pub fn KnownCall.new(bells: Stage, starts_at: Int?, take changes: List<Change>) -> KnownCall {
  proved require all_fit(changes, bells)
  claim result.starts_at == starts_at and result.changes.value == old changes

  var origins = List.filled_by(bells, place => Size(place))
  for change in changes { origins = change.sources.map(source => origins[source]) }

  KnownCall { starts_at, changes: Frozen.of(changes), origins }
}

// Returns how many changes into a lead of this size the call begins, or none if it doesn't fit.
pub fn KnownCall.offset_in(self, lead_size: Size) -> Size? {
  spec offset = offset_of(@starts_at, @changes.size, lead_size)
  claim if result is some(found) { found == offset }
  claim (result is not none) == (0 <= offset < lead_size)

  change = @starts_at else return Size.of(lead_size - @changes.size)
  if 1 <= change <= lead_size { change - 1 } else { none }
}

pub data Vocabulary {
  calls: Map<List<u8>, KnownCall>,
  positions: Map<List<u8>, Position>,
  // The composition that defines them.
  source: ProofOnly<Composition>,
}

pub spec fn Vocabulary.fits(self, bells: Int) -> Bool {
  (every _, call in @calls { all_fit(call.changes, bells) })
    and every _, position in @positions { 1 <= position.place <= bells }
}

// It has all the composition's calls and positions, as they were written, and no others.
pub spec fn Vocabulary.is_faithful(self, schedule: Schedule) -> Bool {
  @source.bells == schedule.bells
    and @source.has_sound_calls(@source.calls.size)
    and @source.has_sound_positions(@source.positions.size)
    and @source.knows_calls(@calls, @source.calls.size)
    and @source.knows_positions(@positions, @source.positions.size)
}

// What a word such as "bob@4" or "bob@H" asks for.
pub data Request { name: [u8], call: read KnownCall, target: Target }

// The digits of a lead's number, or else a position.
pub type Target = lead([u8]) | position(read Position)

pub fn Vocabulary.look_up(self, word: [u8]) -> Request fails Mistake {
  (name, some(target)) = word.cut('@')
    else fail Mistake { reason: "write a call's name, an @, and where it falls" }

  call = @calls.get(name) else fail Mistake { reason: "there's no call named \"{quote(name)}\"" }
  if not target.is_empty() and target.all(byte => byte.is_digit()) {
    return Request { name, call, target: :lead(target) }
  }

  position = @positions.get(target)
    else fail Mistake { reason: "\"{quote(target)}\" isn't a lead's number or a position's name" }

  Request { name, call, target: :position(position) }
}

pub fn Request.placed_at(self, start: ChangeNumber) -> PlacedCall {
  // Both names were found among those that were checked, so they're UTF-8 and nothing is lost.
  position: Text? = match @target {
    :lead(_) => none
    :position(position) => position.name.utf8_lossy()
  }

  PlacedCall { name: @name.utf8_lossy(), position, start, changes: @call.changes }
}
