// Says which change is rung when: each lead's own, lead after lead, except where a call replaces
// it. Changes are numbered from 0, so change n leads from row n to row n + 1.

import ./change { Change, Stage, all_fit, has_every_bell, has_no_jumps }
import ./order { Order, plain_change }
import ./parts { PartCount, Parts }
import ./tracing { source_at }

// The row that a change leads to has the next number, so that has to be a Size too.
pub type ChangeNumber = Int where 0 <= it < 1 << 56

// A call whose changes are rung in place of the method's, from change number `start`.
pub data PlacedCall {
  name: Text,
  position: Text? = none,
  start: ChangeNumber,
  // These are shared with every other use of the same call.
  changes: Frozen<List<Change>>,
}

// The number of the first change after the call.
pub fn PlacedCall.end(self) -> Int { @start + @changes.size }

pub spec fn PlacedCall.covers(self, number: Int) -> Bool { 0 <= number - @start < @changes.size }

// A report gives the names as they are, so they have to be safe to print.
spec fn PlacedCall.is_safe_to_print(self) -> Bool {
  not @name.has_controls() and if @position is some(name) { not name.has_controls() }
}

pub type Schedule {
  pub readonly bells: Stage,
  pub readonly order: Order,
  pub readonly parts: Parts,
  pub readonly calls: List<PlacedCall> = [],
}
  claim @order.bells == @bells
  claim every call in @calls { all_fit(call.changes, @bells) and call.is_safe_to_print() }

  // The calls are in order, and none begins until the one before it is over.
  claim every i, earlier in @calls {
    every j in i + 1..@calls.size { earlier.end() <= @calls[j].start }
  }

pub fn Schedule.new(take order: Order, part_count: PartCount? = none) -> Schedule {
  Schedule { bells: order.bells, parts: Parts(part_count, order), order }
}

// How many leads have to be begun before rounds.
pub fn Schedule.leads_due(self) -> Int { @parts.leads_due(@order) }

// The number of the first change after the last call.
pub fn Schedule.end_of_calls(self) -> Int {
  claim every call in @calls { call.end() <= result }

  @calls.last()?.end() else 0
}

pub fn Schedule.add(edit self, take call: PlacedCall) {
  proved require all_fit(call.changes, @bells), call.start >= @end_of_calls()
  proved require call.is_safe_to_print()
  claim identical(self, Schedule { ..old self, calls: old @calls + [call] })

  @calls.push(call)
}

// Counts the calls that have begun to take effect by this row.
pub fn Schedule.calls_before(self, row: Int) -> Size {
  claim result <= @calls.size
  claim every i, call in @calls { (i < result) == (call.start < row) }

  @calls.partition_point(call => call.start < row)
}

// Whether a band that rings change `number` gets from one of these rows to the other.
pub spec fn Schedule.goes_between(self, number: Size, before: [u8], after: [u8]) -> Bool {
  if any call in @calls { call.covers(number) } {
    every call in @calls {
      if call.covers(number) {
        call.changes[number - call.start].goes_between(before, after)
      }
    }
  } else {
    plain_change(@order.leads, number) is some(change) and change.goes_between(before, after)
  }
}

// Returns the row that comes after `row` when change `number` is rung.
pub fn Schedule.ring(self, number: Size, row: [u8]) -> List<u8> {
  require row.size == @bells
  claim @goes_between(number, row, result) and has_no_jumps(row, result)
  claim if has_every_bell(row, @bells) { has_every_bell(result, @bells) }

  @change_at(number).apply(row)
}

pub fn Schedule.change_at(self, number: Int) -> read Change {
  require 0 <= number < Int.max_value()
  claim result.sources.size == @bells
  claim every place, source in result.sources {
    source == source_at(@order.leads, @calls, number, place)
  }

  begun = @calls_before(number + 1)
  if @calls.get(begun - 1) is some(call) and number < call.end() {
    return call.changes[number - call.start]
  }

  @order.change_at(number)
}
