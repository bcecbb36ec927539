// Shows that a stock which agrees with some records still does once it has applied the next. In
// each lemma, `was` is the stock before the last of `records`, and `now` is the stock after it.
part of replay

spec fn ends_with(records: [Record], earlier: [Record], last: Record) -> Bool {
  records.size > 0
    and identical(earlier, records[..records.size - 1])
    and identical(last, records[records.size - 1])
}

// The stock and the records agree on whether a newcomer restarts the clock.
proof fn restricted_agrees(stock: Stock, records: [Record], closures: ByBed, lot: Text) {
  require has_every_restriction(stock, records, closures)
  require has_no_other_restriction(stock, records, closures)
  require stock.has(lot)
  claim is_restricted(records, closures, lot) == (stock.restriction_of(lot) != :cleared)

  never_carries_cleared(records, closures)
}

// They agree on whether a return does.
proof fn returned_agrees(
  stock: Stock,
  records: [Record],
  closures: ByBed,
  lot: Text,
  customer: Text,
) {
  require knows_returnable(stock, records, closures, lot, customer)
  claim was_sent_restricted(records, closures, lot, customer)
    == ((stock.returning_restriction(lot, customer) else :cleared) != :cleared)

  never_carries_cleared(records, closures)
}

// They agree on whether an event could come next.
proof fn possible_agrees(stock: Stock, records: [Record], closures: ByBed, event: Event) {
  require has_places(stock, records), has_returnables(stock, records, closures)
  claim is_possible(stock, event) == can_follow(records, event)
}

proof fn never_carries_cleared(records: [Record], closures: ByBed) {
  claim every lot: Text { not carries(records, closures, lot, :cleared) }
  claim every lot: Text, customer: Text { not was_sent(records, closures, lot, customer, :cleared) }

  if records.size > 0 { never_carries_cleared(records[..records.size - 1], closures) }
}

proof fn clock_follows(
  was: Stock,
  now: Stock,
  records: [Record],
  earlier: [Record],
  last: Record,
  closures: ByBed,
  lot: Text,
  hours: Hours,
  until: Moment,
) {
  require ends_with(records, earlier, last)
  require has_places(was, earlier), has_places(now, records), has_clocks(was, earlier, closures)
  require if last.event is :enter(newcomer, _) {
    is_restricted(earlier, closures, newcomer) == (was.restriction_of(newcomer) != :cleared)
  }

  require if last.event is :return(into, _, customer, _) {
    was_sent_restricted(earlier, closures, into, customer)
      == (brought_back(was, last.event) != :cleared)
  }

  require has_honest_clock(was, now, lot, last.event, last.time)
  require has_running_clock(was, now, lot, last.event, last.time)
  claim has_had(records, closures, lot, hours, until) == clock_shows(now, lot, hours, until)
}

// They agree on whether the next record lifts a lot's own restriction.
proof fn purified_agrees(
  was: Stock,
  earlier: [Record],
  closures: ByBed,
  lot: Text,
  hours: Hours,
  next: Record,
) {
  require has_places(was, earlier), has_clocks(was, earlier, closures)
  require was.restriction_of(lot) == :held(hours)
  claim is_released(was, lot, next.event, next.time)
    == is_rid_of(earlier, closures, lot, :held(hours), next)
}

// A purification that lifts one restriction lifts the milder ones too.
proof fn fewer_hours_are_had(
  was: Stock,
  earlier: [Record],
  closures: ByBed,
  lot: Text,
  hours: Hours,
  fewer: Hours,
  next: Record,
) {
  require has_clocks(was, earlier, closures), fewer <= hours
  require is_rid_of(earlier, closures, lot, :held(hours), next)
  claim is_rid_of(earlier, closures, lot, :held(fewer), next)
}

// So what remains of a restriction is the strictest of those that the lot goes on carrying.
proof fn remaining_agrees(
  was: Stock,
  earlier: [Record],
  closures: ByBed,
  lot: Text,
  restriction: Restriction,
  next: Record,
) {
  require has_places(was, earlier), has_clocks(was, earlier, closures)
  require has_every_restriction(was, earlier, closures)
  require has_no_other_restriction(was, earlier, closures)
  require was.has(lot)

  spec left = remaining(was, lot, next.event, next.time)
  spec is_kept = carries(earlier, closures, lot, restriction)
    and not is_rid_of(earlier, closures, lot, restriction, next)
  claim if is_kept { at_least(left, restriction) }
  claim if left == restriction and left is not :cleared { is_kept }

  if was.restriction_of(lot) is some(:held(hours)) {
    purified_agrees(was, earlier, closures, lot, hours, next)
    if restriction is :held(fewer)
        and fewer <= hours
        and is_rid_of(earlier, closures, lot, :held(hours), next) {
      fewer_hours_are_had(was, earlier, closures, lot, hours, fewer, next)
    }
  }
}

// What a return brings is the strictest of the restrictions that come back.
proof fn brought_back_agrees(
  was: Stock,
  now: Stock,
  earlier: [Record],
  closures: ByBed,
  lot: Text,
  restriction: Restriction,
  next: Record,
) {
  require has_places(was, earlier), has_returnables(was, earlier, closures)
  require is_where_it_was_put(was, now, lot, next.event)

  spec brought = brought_back(was, next.event)
  spec is_joined = is_joined_by_return(now, lot, next.event)
  claim if comes_back(earlier, closures, lot, restriction, next) {
    is_joined and at_least(brought, restriction)
  }

  claim if is_joined and brought == restriction and brought is not :cleared {
    comes_back(earlier, closures, lot, restriction, next)
  }
}

spec fn agrees_on(
  stock: Stock,
  records: [Record],
  closures: ByBed,
  lot: Text,
  restriction: Restriction,
) -> Bool {
  opaque

  verdict = stock.restriction_of(lot) else return true
  if carries(records, closures, lot, restriction) {
    at_least(verdict, restriction)
  } else {
    verdict != restriction or verdict is :cleared
  }
}

proof fn verdict_follows(
  was: Stock,
  now: Stock,
  records: [Record],
  earlier: [Record],
  last: Record,
  closures: ByBed,
  lot: Text,
  restriction: Restriction,
) {
  require ends_with(records, earlier, last)
  require has_places(was, earlier), has_places(now, records), has_clocks(was, earlier, closures)
  require has_every_restriction(was, earlier, closures)
  require has_no_other_restriction(was, earlier, closures)
  require has_returnables(was, earlier, closures), is_possible(was, last.event)
  require every other: Text { is_where_it_was_put(was, now, other, last.event) }
  require obeys_closures(now, last.event, last.time, closures)
  require is_as_strict_as_its_sources(was, now, lot, last.event, last.time)
  require is_no_stricter_than_its_sources(was, now, lot, last.event, last.time)
  claim agrees_on(now, records, closures, lot, restriction)

  brought_back_agrees(was, now, earlier, closures, lot, restriction, last)
  prove every source: Text {
    flows_into(records, source, lot) == mixes_into(now, source, lot, last.event)
  }

  prove every source: Text {
    if now.has(lot) and flows_into(records, source, lot) {
      left = remaining(was, source, last.event, last.time)
      is_kept = carries(earlier, closures, source, restriction)
        and not is_rid_of(earlier, closures, source, restriction, last)
      (if is_kept { at_least(left, restriction) })
        and if left == restriction and left is not :cleared { is_kept }
    }
  } by {
    remaining_agrees(was, earlier, closures, source, restriction, last)
  }
}

proof fn agreement_follows(
  was: Stock,
  now: Stock,
  records: [Record],
  earlier: [Record],
  last: Record,
  closures: ByBed,
) {
  require ends_with(records, earlier, last)
  require has_places(was, earlier), has_clocks(was, earlier, closures)
  require has_every_restriction(was, earlier, closures)
  require has_no_other_restriction(was, earlier, closures), has_returnables(was, earlier, closures)

  // These are the claims of Stock.apply.
  require was.has_nothing_after(last.time), obeys_rules(was, now, last.event, last.time)
  require obeys_closures(now, last.event, last.time, closures)

  claim has_places(now, records), has_clocks(now, records, closures)
  claim has_every_restriction(now, records, closures)
  claim has_no_other_restriction(now, records, closures)

  // The places come first, then the clocks, and then the verdicts.
  prove has_places(now, records)

  if last.event is :enter(newcomer, _) { restricted_agrees(was, earlier, closures, newcomer) }
  if last.event is :return(into, _, customer, _) {
    returned_agrees(was, earlier, closures, into, customer)
  }

  prove every lot: Text {
    every hours: Hours {
      every until: Moment {
        has_had(records, closures, lot, hours, until) == clock_shows(now, lot, hours, until)
      }
    }
  } by {
    clock_follows(was, now, records, earlier, last, closures, lot, hours, until)
  }

  prove every lot: Text {
    every restriction: Restriction { agrees_on(now, records, closures, lot, restriction) }
  } by {
    verdict_follows(was, now, records, earlier, last, closures, lot, restriction)
  }

  verdicts_agree(now, records, closures)
}

proof fn verdicts_agree(stock: Stock, records: [Record], closures: ByBed) {
  require every lot: Text {
    every restriction: Restriction { agrees_on(stock, records, closures, lot, restriction) }
  }

  claim has_every_restriction(stock, records, closures)
  claim has_no_other_restriction(stock, records, closures)
}

// A shipment that's judged by the stock gets the verdict that the records give it.
proof fn shipment_agrees(
  was: Stock,
  earlier: [Record],
  next: Record,
  closures: ByBed,
  shipment: Shipment,
) {
  require has_clocks(was, earlier, closures)
  require has_every_restriction(was, earlier, closures)
  require has_no_other_restriction(was, earlier, closures)
  require next.event is :ship(lot, _, customer, amount)
    and (shipment.lot, shipment.customer, shipment.amount) == (lot, customer, amount)
  require shipment.line == next.line, shipment.time == next.time
  require was.shipping_restriction(shipment.lot, next.time) == shipment.restriction
  claim is_shipment_of(shipment, earlier, next, closures)
}

proof fn returnable_follows(
  was: Stock,
  now: Stock,
  records: [Record],
  earlier: [Record],
  last: Record,
  closures: ByBed,
  lot: Text,
  customer: Text,
) {
  require ends_with(records, earlier, last), has_clocks(was, earlier, closures)
  require has_every_restriction(was, earlier, closures)
  require has_no_other_restriction(was, earlier, closures)
  require has_returnables(was, earlier, closures)
  require remembers(was, now, lot, customer, last.event, last.time)
  claim knows_returnable(now, records, closures, lot, customer)

  if was.shipping_restriction(lot, last.time) is some(verdict) {
    prove verdict is :cleared or goes_with(earlier, closures, lot, verdict, last.time)
    prove every restriction: Restriction {
      if goes_with(earlier, closures, lot, restriction, last.time) {
        at_least(verdict, restriction)
      }
    }
  }
}

// The stock goes on knowing what each customer may send back.
proof fn returnables_follow(
  was: Stock,
  now: Stock,
  records: [Record],
  earlier: [Record],
  last: Record,
  closures: ByBed,
) {
  require ends_with(records, earlier, last), has_clocks(was, earlier, closures)
  require has_every_restriction(was, earlier, closures)
  require has_no_other_restriction(was, earlier, closures), has_returnables(was, earlier, closures)
  require was.has_nothing_after(last.time), obeys_rules(was, now, last.event, last.time)
  claim has_returnables(now, records, closures)

  prove every lot: Text, customer: Text {
    knows_returnable(now, records, closures, lot, customer)
  } by {
    returnable_follows(was, now, records, earlier, last, closures, lot, customer)
  }
}
