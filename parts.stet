// Says what a part is: how many there are, which leads each one has, and which of those have to be
// begun before rounds. Parts and leads here count from 0.

import ./composition { Mistake }
import ./order { Order }
import ./schedule { Schedule }

pub const max_parts = 1000

pub type PartCount = Int where 1 <= it <= max_parts

// How a composition is divided.
pub type Parts =
  // The calling is called once, and may go through the order any number of times.
  | undivided
  // Each part ends with the lead in which its last call begins.
  | by_calls(PartCount)
  // Each part is once through the order.
  | by_order(PartCount)

pub fn Parts.new(given: PartCount?, order: Order) -> Parts {
  count = given else return :undivided

  // An order of one word has to ring as that method would alone, so its parts aren't one lead each.
  if order.leads.size > 1 { :by_order(count) } else { :by_calls(count) }
}

// How many times the calling is called.
pub fn Parts.count(self) -> PartCount {
  match self {
    :undivided => 1
    :by_calls(count) | :by_order(count) => count
  }
}

// How many times the band has to go through the order before it may come round.
pub fn Parts.times_through_order(self) -> PartCount {
  match self {
    :undivided | :by_calls(_) => 1
    :by_order(count) => count
  }
}

// How many leads have to be begun before rounds.
pub fn Parts.leads_due(self, order: Order) -> Int { order.leads.size * @times_through_order() }

// What still has to be begun before rounds: the rest of this time through the order, and then the
// last few parts.
pub data StillDue { leads: Size, parts: Size }

pub fn Parts.still_due(self, order: Order, leads_begun: Int) -> StillDue {
  require leads_begun >= 1

  if leads_begun >= @leads_due(order) { return StillDue { leads: 0, parts: 0 } }
  times_begun = (leads_begun - 1) / order.leads.size + 1
  StillDue {
    leads: times_begun * order.leads.size - leads_begun,
    parts: @times_through_order() - times_begun,
  }
}

// One time through the calling.
pub type Part {
  pub readonly index: Size,
  pub readonly first_lead: Int,
  // It's none if the part lasts as long as its calls need.
  pub readonly lead_count: Size?,
}
  // No order or call is long enough to put it near the end of an Int.
  claim 0 <= @first_lead <= 1 << 58

// The schedule has the calls of all the parts before this one.
pub fn Part.new(index: Size, schedule: Schedule) -> Part {
  proved require index < max_parts

  leads = schedule.order.leads.size
  match schedule.parts {
    :undivided => Part { index, first_lead: 0, lead_count: none }
    :by_calls(_) => Part { index, first_lead: lead_after_last_call(schedule), lead_count: none }
    :by_order(_) => Part { index, first_lead: index * leads, lead_count: leads }
  }
}

// A call that runs on into another lead only counts to the one in which it begins.
fn lead_after_last_call(schedule: Schedule) -> Int {
  last = schedule.calls.last() else return 0
  (lead, _) = schedule.order.find(last.start)
  lead + 1
}

// Refuses a call that would begin in this lead, if the part is over by then.
pub fn Part.check_not_over(self, lead: Int) fails Mistake {
  proved require lead >= 0

  if @lead_count is some(count) and lead - @first_lead >= count {
    fail Mistake { reason: "it wouldn't begin until the part's {count} leads are over" }
  }
}
