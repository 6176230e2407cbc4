// What it means to ring through an order, as README.md gives it. Only claims use this.

part of order

// There's at least one lead, and each has changes for this many bells.
pub spec fn all_leads_fit(leads: [Lead], bells: Int) -> Bool {
  leads.size > 0 and every lead in leads { all_fit(lead, bells) }
}

// When the order runs out, it starts again.
pub spec fn changes_of(leads: [Lead], lead: Int) -> [Change] {
  if leads.size == 0 or lead < 0 { [] } else { leads[lead % leads.size].value }
}

// Whether a lead is in the method that has this index.
pub spec fn Order.is_in(self, lead: Int, method: Int) -> Bool {
  lead >= 0 and @indexes[lead % @indexes.size] == method
}

// Each lead is as long as its own method's, and begins where the one before it ends.
pub spec fn start_of(leads: [Lead], lead: Int) -> Int {
  claim result >= 0
  decreases max(lead, 0)

  if lead <= 0 { 0 } else { start_of(leads, lead - 1) + changes_of(leads, lead - 1).size }
}

// How many changes it takes to ring once through the order.
pub spec fn change_count_of(leads: [Lead]) -> Int { start_of(leads, leads.size) }

// The lead that has change `number`.
pub spec fn lead_of(leads: [Lead], number: Int) -> Int {
  claim 0 <= result <= max(number, 0)
  decreases max(number, 0)

  if number <= 0 { return 0 }
  previous = lead_of(leads, number - 1)
  if number < start_of(leads, previous + 1) { previous } else { previous + 1 }
}

pub spec fn offset_in_lead(leads: [Lead], number: Int) -> Int {
  number - start_of(leads, lead_of(leads, number))
}

// Change `number`, if no call replaces it.
pub spec fn plain_change(leads: [Lead], number: Int) -> Change? {
  changes_of(leads, lead_of(leads, number)).get(offset_in_lead(leads, number))
}

// The same plain changes follow these two points, for `count` changes.
pub spec fn are_alike_for(leads: [Lead], a: Int, b: Int, count: Int) -> Bool {
  every later in 0..count {
    plain_change(leads, a + later) == plain_change(leads, b + later)
  }
}

// With a single method, that comes to ringing its one lead again and again.
pub proof fn one_lead_is_rung_again(order: Order, number: Int) {
  spec leads = order.leads
  spec size = leads[0].size

  require leads.size == 1, number >= 0

  claim lead_of(leads, number) == number / size and offset_in_lead(leads, number) == number % size
  claim plain_change(leads, number) == leads[0][number % size]

  leads_repeat(order, 0, number / size)
  lead_has_its_changes(order, number / size, number % size)
}
