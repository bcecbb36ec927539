// The shipment that a return counts as, for each lot and customer.
import ./restriction { Restriction, at_least, strictest }

// A shipment is known everywhere by its line in the records.
pub data Returnable { line: Size, time: Moment, restriction: Restriction }

// Records happen in order of time, and then of their lines.
fn Returnable.left_after(self, other: Returnable) -> Bool {
  @time > other.time or (@time == other.time and @line > other.line)
}

// Only a customer's strictest shipment is kept, or the latest of those that are as strict.
type ByCustomer = Map<Text, Returnable>

pub type Returnables { by_lot: Map<Text, ByCustomer> = Map() }

pub fn Returnables.new() -> Returnables { Returnables {} }

// Returns the strictest that the customer has had from the lot, or from any merged into it.
pub fn Returnables.get(self, lot: Str, customer: Str) -> Returnable? {
  (try @by_lot.get(lot)).get(customer)
}

pub fn Returnables.add(edit self, lot: Str, customer: Str, shipment: Returnable) {
  claim every name: Text, buyer: Text {
    if name == lot and buyer == customer {
      is_stricter_of(@get(name, buyer), (old self).get(name, buyer), shipment)
    } else {
      @get(name, buyer) == (old self).get(name, buyer)
    }
  }

  keep(edit @by_lot.get_or_insert(lot, Map()), customer, shipment)
}

// Hands the sources' shipments on to the lot that they're merged into.
pub fn Returnables.merge(edit self, lot: Str, sources: [Text]) {
  claim every name: Text, customer: Text { is_pooled(old self, self, lot, sources, name, customer) }

  for at, source in sources {
    invariant every name: Text, customer: Text {
      is_pooled(old self, self, lot, sources[..at], name, customer)
    }

    if source != lot { @absorb(lot, source) }
  }
}

fn Returnables.absorb(edit self, lot: Str, source: Str) {
  require lot != source
  claim every name: Text, customer: Text {
    (before, after) = ((old self).get(name, customer), @get(name, customer))
    if name == lot {
      is_stricter_of(after, before, (old self).get(source, customer))
    } else {
      after == if name == source { none } else { before }
    }
  }

  var moved = @by_lot.swap_remove(source) else return
  edit kept = @by_lot.get_or_insert(lot, Map())

  // Otherwise a lot that's renamed by each merge would copy all of its customers each time.
  if moved.size > kept.size { swap(edit moved, edit kept) }
  keep_all(edit kept, moved)
}

fn keep_all(edit kept: ByCustomer, more: ByCustomer) {
  claim every customer: Text {
    is_stricter_of(kept.get(customer), (old kept).get(customer), more.get(customer))
  }

  for customer, shipment in more { keep(edit kept, customer, shipment) }
}

fn keep(edit kept: ByCustomer, customer: Str, shipment: Returnable) {
  edit known = kept.get_or_insert(customer, shipment)
  if shipment.restriction == known.restriction {
    if shipment.left_after(known) { known = shipment }
  } else if shipment.restriction == strictest(known.restriction, shipment.restriction) {
    known = shipment
  }
}

// These are the terms that the claims use.

spec fn covers(kept: Returnable?, other: Returnable?) -> Bool {
  if other is some(lax) {
    kept is some(strict) and at_least(strict.restriction, lax.restriction)
  }
}

spec fn is_stricter_of(kept: Returnable?, a: Returnable?, b: Returnable?) -> Bool {
  covers(kept, a) and covers(kept, b) and (kept == a or kept == b)
}

// The merged lot has the strictest of its own shipments and its sources', and no other lot gains
// any.
pub spec fn is_pooled(
  was: Returnables,
  now: Returnables,
  into: Str,
  sources: [Text],
  lot: Str,
  customer: Str,
) -> Bool {
  (before, after) = (was.get(lot, customer), now.get(lot, customer))
  if lot != into {
    return after == if sources.has(lot) { none } else { before }
  }

  covers(after, before)
    and (every source in sources { covers(after, was.get(source, customer)) })
    and (after == before or any source in sources { after == was.get(source, customer) })
}
