// Says which method each lead is in, and where it begins. Leads and changes here count from 0, at
// the start of the touch, and go on as the order is rung again and again.

part order_spec, proofs/order

import ./change { Change, Stage, all_fit }

// The changes of one lead. They're shared with every other lead of the same method.
pub type Lead = Frozen<List<Change>>

pub data KnownMethod { name: Text, lead: Lead }

// A composition that isn't spliced has an order of one lead, in a method with no name.
pub type Order {
  pub readonly bells: Stage,
  pub readonly is_spliced: Bool,
  pub readonly methods: List<KnownMethod>,
  // For each lead of the order, the index of its method, and its changes.
  pub readonly indexes: List<Size>,
  pub readonly leads: List<Lead>,
  // How many changes come before each lead, and then how many there are in all. A long order of
  // long leads could have more than an Int holds.
  starts: List<i128>,
}
  claim every method in @methods { all_fit(method.lead, @bells) }
  claim all_leads_fit(@leads, @bells) and @indexes.size == @leads.size
  claim every i, index in @indexes { index < @methods.size and @leads[i] == @methods[index].lead }
  claim @starts.size == @leads.size + 1
  claim every i, start in @starts { start == start_of(@leads, i) }

  // A report gives the names as they are, so they have to be safe to print.
  claim every method in @methods { not method.name.has_controls() }

pub fn Order.single(bells: Stage, take lead: List<Change>) -> Order {
  proved require all_fit(lead, bells)

  Order(bells, false, [KnownMethod { name: "", lead: Frozen.of(lead) }], [0])
}

pub fn Order.new(
  bells: Stage,
  is_spliced: Bool,
  take methods: List<KnownMethod>,
  take indexes: List<Size>,
) -> Order {
  proved require every method in methods { all_fit(method.lead, bells) }
  proved require every method in methods { not method.name.has_controls() }
  proved require indexes.size > 0, every index in indexes { index < methods.size }

  leads = indexes.map(index => methods[index].lead)
  var starts: List<i128> = [0]
  for i, lead in leads {
    invariant starts.size == i + 1 and 0 <= starts[i] <= i * (1 << 56)
    invariant every at, start in starts { start == start_of(leads, at) }

    starts.push(starts[i] + lead.size)
  }

  Order { bells, is_spliced, methods, indexes, leads, starts }
}

// The index of the method that a lead is in.
pub fn Order.method_of(self, lead: Int) -> Size {
  proved require lead >= 0
  claim @is_in(lead, result)

  @indexes[lead % @indexes.size]
}

pub fn Order.name_of(self, lead: Int) -> Str {
  proved require lead >= 0

  @methods[@method_of(lead)].name
}

pub fn Order.changes_in(self, lead: Int) -> [Change] {
  proved require lead >= 0
  claim result == changes_of(@leads, lead)

  @leads[lead % @leads.size].value
}

// How many changes it takes to ring once through the order.
pub fn Order.change_count(self) -> i128 {
  claim result == change_count_of(@leads) and @leads.size <= result <= @leads.size * (1 << 56)

  proof leads_come_in_turn(self, 0, @leads.size)
  @starts[@leads.size]
}

// The number of a lead's first change.
pub fn Order.start(self, lead: Int) -> i128 {
  proved require lead >= 0
  claim result == start_of(@leads, lead) and result <= lead * (1 << 56)

  count = @leads.size
  proof leads_repeat(self, lead % count, lead / count)
  proof leads_come_in_turn(self, 0, lead)
  i128(lead / count) * @change_count() + @starts[lead % count]
}

// Returns how many times the whole order comes before change `number`, which lead of the order has
// that change, and how far into the lead it is.
fn Order.split(self, number: i128) -> (i128, Size, Size) {
  proved require number >= 0
  claim result.1 < @leads.size and result.2 < @leads[result.1].size
  claim result.0 * @leads.size + result.1 == lead_of(@leads, number)
  claim result.2 == offset_in_lead(@leads, number)
  claim plain_change(@leads, number) == @leads[result.1][result.2]

  (times, rest) = (number / @change_count(), number % @change_count())
  index = @starts.partition_point(start => start <= rest) - 1
  prove 0 <= index < @leads.size and @starts[index] <= rest < @starts[index + 1]
  proof leads_repeat(self, index, times)
  proof lead_has_its_changes(self, index + times * @leads.size, rest - @starts[index])
  (times, index, Size(rest - @starts[index]))
}

// Returns the lead that has change `number`, and how far into that lead it is.
pub fn Order.find(self, number: Int) -> (Int, Size) {
  proved require number >= 0
  claim result.0 == lead_of(@leads, number) and result.1 == offset_in_lead(@leads, number)
  claim result.1 < changes_of(@leads, result.0).size

  (times, index, offset) = @split(number)
  (Int(times * @leads.size + index), offset)
}

pub fn Order.change_at(self, number: Int) -> read Change {
  proved require number >= 0
  claim result == plain_change(@leads, number)

  (_, index, offset) = @split(number)
  @leads[index][offset]
}

// Whether the same plain changes follow these two points, all the way through the order.
pub fn Order.goes_on_alike(self, a: Int, b: Int) -> Bool {
  proved require a >= 0, b >= 0
  claim result == are_alike_for(@leads, a, b, change_count_of(@leads))

  // It goes up to the end of a lead at a time. A long order meets the same two stretches of its
  // methods again and again, so each pair is only compared once.
  var compared = Set<(Size, Size, Size, Size)>(), done: i128 = 0
  while done < @change_count() {
    invariant done >= 0 and are_alike_for(@leads, a, b, done)
    invariant every pair in compared { @stretches_match(pair.0, pair.1, pair.2, pair.3) }
    decreases max(change_count_of(@leads) - done, 0)

    (_, i, from_a) = @split(a + done)
    (_, j, from_b) = @split(b + done)
    count = min(@leads[i].size - from_a, @leads[j].size - from_b)
    spec here = @leads[i][from_a..][..count]
    spec there = @leads[j][from_b..][..count]
    proof stretch_is_rung(self, a + done, here)
    proof stretch_is_rung(self, b + done, there)
    proof stretches_are_alike(self, a, b, done, here, there)
    is_new = compared.add((@indexes[i], from_a, @indexes[j], from_b))
    if is_new and @leads[i][from_a..][..count] != @leads[j][from_b..][..count] { return false }
    prove here == there
    done += count
  }

  true
}
