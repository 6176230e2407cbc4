// Sums up how a spliced touch was shared among its methods.

import ./order { Order, lead_has_its_numbers, lead_of, start_of }

// A `method` here is an index into the composition's named methods.
pub data LeadInTouch { method: Size, first_row: Size }

pub data MethodCount { method: Size, changes: Size }

pub data Splicing {
  // Each lead whose first change was rung. A row belongs to the lead whose change made it.
  leads: List<LeadInTouch>,
  // The changes rung in each method that has any, in the sequence that the methods were defined. A
  // call's changes count to the leads that they fall in.
  counts: List<MethodCount>,
  // How many of those leads are in a different method from the lead before.
  changes_of_method: Size,
}

// How many of a touch's first changes fall in leads of this method.
pub spec fn changes_rung_in(method: Int, order: Order, changes: Int) -> Int {
  range_list(0, changes).count(number => order.is_in(lead_of(order.leads, number), method))
}

spec fn are_first_leads(leads: [LeadInTouch], order: Order) -> Bool {
  every i, lead in leads {
    order.is_in(i, lead.method) and lead.first_row == start_of(order.leads, i) + 1
  }
}

spec fn changes_of_method_in(leads: [LeadInTouch]) -> Int {
  range_list(1, leads.size).count(i => leads[i].method != leads[i - 1].method)
}

// Whether it's right for a touch that rang this many changes.
pub spec fn Splicing.sums_up(self, order: Order, changes: Int) -> Bool {
  @leads.size == lead_of(order.leads, changes - 1) + 1
    and are_first_leads(@leads, order)
    and @changes_of_method == changes_of_method_in(@leads)
    and (every i in 1..@counts.size { @counts[i - 1].method < @counts[i].method })
    and (every count in @counts {
      count.method < order.methods.size
        and count.changes > 0
        and count.changes == changes_rung_in(count.method, order, changes)
    })
    and every method in 0..order.methods.size {
      changes_rung_in(method, order, changes) == 0
        or any count in @counts { count.method == method }
    }
}

pub fn Splicing.new(order: Order, changes: Size) -> Splicing {
  require changes > 0
  claim result.sums_up(order, changes)

  // No change is left out or counted twice.
  claim result.counts.sum(count => count.changes) == changes

  var leads = List<LeadInTouch>(), totals = List.filled(order.methods.size, Size(0))
  var changes_of_method: Size = 0, done: Size = 0
  while done < changes {
    invariant leads.size <= done and done == min(start_of(order.leads, leads.size), changes)
    invariant done < changes or leads.size == lead_of(order.leads, changes - 1) + 1
    invariant are_first_leads(leads, order)
    invariant changes_of_method == changes_of_method_in(leads) and changes_of_method <= leads.size
    invariant totals.size == order.methods.size and totals.sum() == done
    invariant every index, total in totals {
      total == changes_rung_in(index, order, done) and total <= done
    }

    decreases changes - done

    method = order.method_of(leads.size)
    rung = min(order.changes_in(leads.size).size, changes - done)
    proof lead_has_its_numbers(order, leads.size)
    proof lead_is_counted(order, leads.size, done, rung)
    if leads.last() is some(before) and before.method != method { changes_of_method += 1 }
    leads.push(LeadInTouch { method, first_row: done + 1 })
    totals[method] += rung
    done += rung
  }

  var counts = List<MethodCount>()
  for method, total in totals {
    invariant counts.sum(count => count.changes) == totals[..method].sum()
    invariant every i in 1..counts.size { counts[i - 1].method < counts[i].method }
    invariant every count in counts {
      count.method < method and count.changes > 0 and count.changes == totals[count.method]
    }

    invariant every index in 0..method {
      totals[index] == 0 or any count in counts { count.method == index }
    }

    if total > 0 { counts.push(MethodCount { method, changes: total }) }
  }

  Splicing { leads, counts, changes_of_method }
}

// The next changes are all in one lead, so they count to its method and no other.
proof fn lead_is_counted(order: Order, lead: Int, done: Int, rung: Int) {
  require done >= 0,
    rung >= 0,
    every number in done..done + rung { lead_of(order.leads, number) == lead }
  claim every method in 0..order.methods.size {
    changes_rung_in(method, order, done + rung)
      == changes_rung_in(method, order, done) + if order.is_in(lead, method) { rung } else { 0 }
  }

  decreases rung

  if rung > 0 { lead_is_counted(order, lead, done, rung - 1) }
}
