// Sums up how a spliced touch was shared among its methods.

import ./order { Order, lead_of, start_of }

// A `method` here is an index into the composition's named methods.
pub data LeadInTouch { method: Size, first_row: Size }

pub data MethodCount { method: Size, changes: Size }

pub data Splicing {
  // Each lead whose first change was rung. A row belongs to the lead whose change made it.
  leads: List<LeadInTouch>,
  // The changes rung in each method that has any, in the sequence that the methods were defined. A
  // call's changes count to the leads that they fall in.
  counts: List<MethodCount>,
  // How many of those leads are in a different method from the lead before.
  changes_of_method: Size,
}

// How many of a touch's first changes fall in leads of this method.
pub spec fn changes_rung_in(method: Int, order: Order, changes: Int) -> Int {
  range_list(0, changes).count(number => order.is_in(lead_of(order.leads, number), method))
}

spec fn are_first_leads(leads: [LeadInTouch], order: Order) -> Bool {
  every i, lead in leads {
    order.is_in(i, lead.method) and lead.first_row == start_of(order.leads, i) + 1
  }
}

spec fn changes_of_method_in(leads: [LeadInTouch]) -> Int {
  range_list(1, leads.size).count(i => leads[i].method != leads[i - 1].method)
}

// Whether it's right for a touch that rang this many changes.
pub spec fn Splicing.sums_up(self, order: Order, changes: Int) -> Bool {
  @leads.size == lead_of(order.leads, changes - 1) + 1
    and are_first_leads(@leads, order)
    and @changes_of_method == changes_of_method_in(@leads)
    and (every i in 1..@counts.size { @counts[i - 1].method < @counts[i].method })
    and (every count in @counts {
      count.method < order.methods.size
        and count.changes > 0
        and count.changes == changes_rung_in(count.method, order, changes)
    })
    and every method in 0..order.methods.size {
      changes_rung_in(method, order, changes) == 0
        or any count in @counts { count.method == method }
    }
}

pub fn Splicing.new(order: Order, changes: Size) -> Splicing {
  require changes > 0
  claim result.sums_up(order, changes)

  // No change is left out or counted twice.
  claim result.counts.sum(count => count.changes) == changes

  var leads = List<LeadInTouch>(), totals = List.filled(order.methods.size, Size(0))
  var changes_of_method: Size = 0, done: Size = 0
  while done < changes {
    method = order.method_of(leads.size)
    rung = min(order.changes_in(leads.size).size, changes - done)
    if leads.last() is some(before) and before.method != method { changes_of_method += 1 }
    leads.push(LeadInTouch { method, first_row: done + 1 })
    totals[method] += rung
    done += rung
  }

  var counts = List<MethodCount>()
  for method, total in totals {
    if total > 0 { counts.push(MethodCount { method, changes: total }) }
  }

  Splicing { leads, counts, changes_of_method }
}
