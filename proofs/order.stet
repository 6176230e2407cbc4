// Lemmas for the claims in order.stet, and for those that rely on where leads begin.

part of order

// Every lead has a change, so each one is over before any later one begins.
pub proof fn leads_come_in_turn(order: Order, a: Int, b: Int) {
  spec leads = order.leads

  require 0 <= a <= b

  claim b - a <= start_of(leads, b) - start_of(leads, a) <= (b - a) * (1 << 56)
  claim if a < b {
    start_of(leads, a) + changes_of(leads, a).size <= start_of(leads, b)
  }

  decreases b - a

  if a < b { leads_come_in_turn(order, a, b - 1) }
}

pub proof fn change_is_in_its_lead(order: Order, number: Int) {
  spec leads = order.leads

  require number >= 0

  claim 0 <= offset_in_lead(leads, number) < changes_of(leads, lead_of(leads, number)).size

  decreases number

  if number > 0 { change_is_in_its_lead(order, number - 1) }
}

pub proof fn lead_has_its_changes(order: Order, lead: Int, offset: Int) {
  spec leads = order.leads
  spec number = start_of(leads, lead) + offset

  require lead >= 0, 0 <= offset < changes_of(leads, lead).size

  claim lead_of(leads, number) == lead and offset_in_lead(leads, number) == offset
  claim plain_change(leads, number) == changes_of(leads, lead)[offset]

  change_is_in_its_lead(order, number)
  found = lead_of(leads, number)
  leads_come_in_turn(order, min(lead, found), max(lead, found))
}

pub proof fn lead_has_begun(order: Order, lead: Int, number: Int) {
  spec leads = order.leads

  require lead >= 0, number >= 0

  claim (lead_of(leads, number) >= lead) == (number >= start_of(leads, lead))
}

pub proof fn lead_has_its_numbers(order: Order, lead: Int) {
  spec leads = order.leads

  require lead >= 0

  claim every number in start_of(leads, lead)..start_of(leads, lead + 1) {
    lead_of(leads, number) == lead
  }
}

proof fn leads_come_again(order: Order, lead: Int) {
  spec leads = order.leads

  require lead >= 0

  claim start_of(leads, lead + leads.size) == start_of(leads, lead) + change_count_of(leads)

  decreases lead

  if lead > 0 { leads_come_again(order, lead - 1) }
}

// Each time through the order is like the first, lead for lead.
pub proof fn leads_repeat(order: Order, lead: Int, times: Int) {
  spec leads = order.leads

  require lead >= 0, times >= 0

  claim start_of(leads, lead + times * leads.size)
    == start_of(leads, lead) + times * change_count_of(leads)
  claim changes_of(leads, lead + times * leads.size) == changes_of(leads, lead)

  decreases times

  if times > 0 {
    leads_repeat(order, lead, times - 1)
    leads_come_again(order, lead + (times - 1) * leads.size)
  }
}

// And change for change.
pub proof fn changes_repeat(order: Order, number: Int, times: Int) {
  spec leads = order.leads
  spec again = number + times * change_count_of(leads)

  require number >= 0, times >= 0

  claim plain_change(leads, again) == plain_change(leads, number)
  claim offset_in_lead(leads, again) == offset_in_lead(leads, number)
  claim changes_of(leads, lead_of(leads, again)) == changes_of(leads, lead_of(leads, number))

  lead = lead_of(leads, number)
  change_is_in_its_lead(order, number)
  leads_repeat(order, lead, times)
  lead_has_its_changes(order, lead + times * leads.size, offset_in_lead(leads, number))
}

// Two methods have the same changes from these points, until one of their leads ends.
spec fn Order.stretches_match(self, a: Size, from_a: Size, b: Size, from_b: Size) -> Bool {
  if a >= @methods.size or b >= @methods.size { return false }
  count = min(@methods[a].lead.size - from_a, @methods[b].lead.size - from_b)
  count >= 0 and @methods[a].lead[from_a..][..count] == @methods[b].lead[from_b..][..count]
}

spec fn is_rung_from(leads: [Lead], number: Int, stretch: [Change]) -> Bool {
  every later, change in stretch { plain_change(leads, number + later) == change }
}

proof fn stretch_is_rung(order: Order, number: Int, stretch: [Change]) {
  spec leads = order.leads
  spec lead = lead_of(leads, number)
  spec offset = offset_in_lead(leads, number)

  require 0 <= offset <= changes_of(leads, lead).size
  require stretch.is_prefix_of(changes_of(leads, lead)[offset..])

  claim is_rung_from(leads, number, stretch)

  prove every later, change in stretch { plain_change(leads, number + later) == change } by {
    lead_has_its_changes(order, lead, offset + later)
  }
}

// One stretch that differs is enough, since each time through the order is like the first.
proof fn stretches_are_alike(
  order: Order,
  a: Int,
  b: Int,
  done: Int,
  here: [Change],
  there: [Change],
) {
  spec leads = order.leads

  require a >= 0, b >= 0, done >= 0, here.size == there.size, are_alike_for(leads, a, b, done)
  require is_rung_from(leads, a + done, here), is_rung_from(leads, b + done, there)

  claim if here == there { are_alike_for(leads, a, b, done + here.size) }
  claim if are_alike_for(leads, a, b, change_count_of(leads)) { here == there }

  if are_alike_for(leads, a, b, change_count_of(leads)) {
    prove every later, change in here { change == there[later] } by {
      changes_stay_alike(order, a, b, done + later)
    }
  }
}

pub proof fn changes_stay_alike(order: Order, a: Int, b: Int, later: Int) {
  spec leads = order.leads

  require a >= 0, b >= 0, later >= 0, are_alike_for(leads, a, b, change_count_of(leads))

  claim plain_change(leads, a + later) == plain_change(leads, b + later)

  decreases later

  if later >= change_count_of(leads) {
    changes_stay_alike(order, a, b, later - change_count_of(leads))
    changes_repeat(order, a + later - change_count_of(leads), 1)
    changes_repeat(order, b + later - change_count_of(leads), 1)
  }
}
