// The terms that the replay's claims use. They say what a list of records means, and none but the
// last few looks at a Stock. Each describes how things stand after the last of its records.
part of replay

pub spec fn is_recorded(records: [Record], lot: Str) -> Bool {
  last = records.last() else return false
  last.event.makes(lot) or is_recorded(records[..records.size - 1], lot)
}

// The lot has been recorded, and hasn't been merged into another or ended.
pub spec fn is_present(records: [Record], lot: Str) -> Bool {
  last = records.last() else return false
  last.event.makes(lot)
    or (is_present(records[..records.size - 1], lot) and not is_used_up(lot, last.event))
}

pub spec fn tank_of(records: [Record], lot: Str) -> Text? {
  last = records.last() else return none
  earlier = records[..records.size - 1]
  match last.event {
    :harvest(made, _) if lot == made => none
    :split(part, parent) if lot == part => tank_of(earlier, parent)
    :merge(into, sources) if lot == into => tank_of(earlier, sources[0])
    :merge(_, sources) if sources.has(lot) => none
    :enter(newcomer, tank) if lot == newcomer => tank
    :leave(leaver, _) | :end(leaver, _) if lot == leaver => none
    else => tank_of(earlier, lot)
  }
}

spec fn is_running(records: [Record], tank: Str) -> Bool {
  last = records.last() else return false
  last.event.leaves_running(tank, is_running(records[..records.size - 1], tank))
}

// After the event, `lot` has the shipments that `source` had before it.
spec fn takes_over(event: Event, source: Str, lot: Str) -> Bool {
  if event is :merge(into, sources) and sources.has(source) { lot == into } else { lot == source }
}

// The customer has had some of the lot, or of one that has been merged into it.
spec fn was_shipped(records: [Record], lot: Str, customer: Str) -> Bool {
  last = records.last() else return false
  last.event.ships(lot, customer) or any source: Text {
    takes_over(last.event, source, lot)
      and was_shipped(records[..records.size - 1], source, customer)
  }
}

spec fn can_follow(records: [Record], event: Event) -> Bool {
  match event {
    :harvest(lot, _) => not is_recorded(records, lot)
    :split(lot, parent) => is_present(records, parent) and not is_recorded(records, lot)
    :merge(lot, sources) => (sources.has(lot) or not is_recorded(records, lot))
      and has_no_repeats(sources, lot)
      and every source in sources {
        is_present(records, source) and tank_of(records, source) == tank_of(records, sources[0])
      }
    :enter(lot, _) => is_present(records, lot) and tank_of(records, lot) is none
    :leave(lot, tank) => tank_of(records, lot) == tank
    :start(tank) => not is_running(records, tank)
    :stop(tank) | :check(tank) => is_running(records, tank)
    :ship(lot, tank, _, _) | :end(lot, tank) =>
      is_present(records, lot) and tank_of(records, lot) == tank
    :return(lot, tank, customer, _) => is_present(records, lot)
      and tank_of(records, lot) == tank
      and was_shipped(records, lot, customer)
  }
}

pub spec fn is_consistent(records: [Record]) -> Bool {
  every at, record in records { can_follow(records[..at], record.event) }
}

pub spec fn is_first_contradiction(records: [Record], line: Size) -> Bool {
  any at, record in records {
    record.line == line
      and is_consistent(records[..at])
      and not can_follow(records[..at], record.event)
  }
}

// A closure of the bed that's in force at this time has this restriction.
pub spec fn imposes(closures: ByBed, bed: Str, time: Moment, restriction: Restriction) -> Bool {
  closures.get(bed) is some(of_bed) and any closure in of_bed {
    closure.covers(time) and closure.restriction() == restriction
  }
}

// After the last record, `lot` has oysters or water that `source` had before it.
spec fn flows_into(records: [Record], source: Str, lot: Str) -> Bool {
  last = records.last() else return false
  match last.event {
    :harvest(made, _) if lot == made => false
    :split(part, parent) if lot == part => source == parent
    :merge(into, sources) if lot == into => sources.has(source)
    :enter(_, tank) if tank_of(records, lot) == tank => tank_of(records, source) == tank
    else => source == lot
  }
}

// Follows one restriction from a harvest in a closed bed, wherever the oysters and their water go,
// until it's purified away.
pub spec fn carries(
  records: [Record],
  closures: ByBed,
  lot: Str,
  restriction: Restriction,
) -> Bool {
  decreases (records.size, 0)

  last = records.last() else return false
  earlier = records[..records.size - 1]
  if last.event is :harvest(made, bed) and lot == made {
    return imposes(closures, bed, last.time, restriction)
  }

  if comes_back(earlier, closures, lot, restriction, last) { return true }

  any source: Text {
    flows_into(records, source, lot)
      and carries(earlier, closures, source, restriction)
      and not is_rid_of(earlier, closures, source, restriction, last)
  }
}

// The next record returns oysters that may have this restriction, to the lot or to a tank mate.
spec fn comes_back(
  records: [Record],
  closures: ByBed,
  lot: Str,
  restriction: Restriction,
  next: Record,
) -> Bool {
  decreases (records.size, 1)

  next.event is :return(into, tank, customer, _)
    and (lot == into or (tank is not none and tank_of(records, lot) == tank))
    and was_sent(records, closures, into, customer, restriction)
}

// Some shipment to the customer went with this restriction, from the lot or one merged into it.
spec fn was_sent(
  records: [Record],
  closures: ByBed,
  lot: Str,
  customer: Str,
  restriction: Restriction,
) -> Bool {
  decreases (records.size, 0)

  last = records.last() else return false
  earlier = records[..records.size - 1]
  (last.event.ships(lot, customer) and goes_with(earlier, closures, lot, restriction, last.time))
    or any source: Text {
      takes_over(last.event, source, lot)
        and was_sent(earlier, closures, source, customer, restriction)
    }
}

spec fn was_sent_restricted(records: [Record], closures: ByBed, lot: Str, customer: Str) -> Bool {
  decreases (records.size, 1)

  any restriction: Restriction { was_sent(records, closures, lot, customer, restriction) }
}

// The next record names the lot's tank, and shows that the lot has had these hours. Either it's
// leaving, or every lot that stays there has had them too.
spec fn is_rid_of(
  records: [Record],
  closures: ByBed,
  lot: Str,
  restriction: Restriction,
  next: Record,
) -> Bool {
  decreases (records.size, 1)

  restriction is :held(hours)
    and tank_of(records, lot) == next.event.tank()
    and has_had(records, closures, lot, hours, next.time)
    and (next.event.takes_out(lot) or every mate: Text {
      if tank_of(records, mate) == tank_of(records, lot) and not next.event.takes_out(mate) {
        has_had(records, closures, mate, hours, next.time)
      }
    })
}

spec fn is_restricted(records: [Record], closures: ByBed, lot: Str) -> Bool {
  decreases (records.size, 1)

  any restriction: Restriction { carries(records, closures, lot, restriction) }
}

pub spec fn is_hours_before(time: Moment, hours: Hours, until: Moment) -> Bool {
  until.micros() - time.micros() >= hours * 3_600_000_000
}

// By `until`, all of the lot's oysters have spent these hours in a tank that's running on clean
// water, with no break, and with no restricted oysters joining them.
spec fn has_had(records: [Record], closures: ByBed, lot: Str, hours: Hours, until: Moment) -> Bool {
  decreases (records.size, 0)

  last = records.last() else return false
  tank = tank_of(records, lot) else return false
  earlier = records[..records.size - 1]
  is_running(records, tank) and match last.event {
    :start(name) if name == tank => is_hours_before(last.time, hours, until)
    :enter(newcomer, name)
      if name == tank and (lot == newcomer or is_restricted(earlier, closures, newcomer)) =>
        is_hours_before(last.time, hours, until)
    :return(into, name, customer, _)
      if lot == into or (name == tank and was_sent_restricted(earlier, closures, into, customer)) =>
        is_hours_before(last.time, hours, until)
    :split(part, parent) if lot == part => has_had(earlier, closures, parent, hours, until)
    :merge(into, sources) if lot == into => every source in sources {
      has_had(earlier, closures, source, hours, until)
    }
    else => has_had(earlier, closures, lot, hours, until)
  }
}

pub spec fn is_shipment(record: Record) -> Bool { record.event is :ship(_, _, _, _) }

pub spec fn shipment_count(records: [Record]) -> Int {
  records.count(record => is_shipment(record))
}

// Oysters that are taken from the lot at this time go with this restriction. They leave any tank,
// so they needn't wait for their tank mates' hours.
spec fn goes_with(
  records: [Record],
  closures: ByBed,
  lot: Str,
  restriction: Restriction,
  time: Moment,
) -> Bool {
  decreases (records.size, 1)

  carries(records, closures, lot, restriction)
    and not (restriction is :held(hours) and has_had(records, closures, lot, hours, time))
}

// It's the shipment that `next` records, with the strictest restriction that its oysters went with.
// No later record comes into it.
pub spec fn is_shipment_of(
  shipment: Shipment,
  earlier: [Record],
  next: Record,
  closures: ByBed,
) -> Bool {
  opaque

  :ship(lot, _, customer, amount) = next.event else return false
  verdict = shipment.restriction
  shipment.line == next.line
    and shipment.time == next.time
    and shipment.lot == lot
    and shipment.customer == customer
    and shipment.amount == amount
    and (verdict is :cleared or goes_with(earlier, closures, lot, verdict, next.time))
    and every restriction: Restriction {
      if goes_with(earlier, closures, lot, restriction, next.time) {
        at_least(verdict, restriction)
      }
    }
}

// There's one shipment for each record of one, in the same order.
pub spec fn has_shipments(shipments: [Shipment], records: [Record], closures: ByBed) -> Bool {
  shipments.size == shipment_count(records) and every at, record in records {
    if is_shipment(record) {
      shipments.get(shipment_count(records[..at])) is some(shipment)
        and is_shipment_of(shipment, records[..at], record, closures)
    }
  }
}

// These say that a stock agrees with the records.

pub spec fn has_places(stock: Stock, records: [Record]) -> Bool {
  (every lot: Text { stock.lots.has(lot) == is_recorded(records, lot) })
    and (every lot: Text { stock.has(lot) == is_present(records, lot) })
    and (every lot: Text { stock.tank_of(lot) == tank_of(records, lot) })
    and every tank: Text { stock.is_running(tank) == is_running(records, tank) }
}

// The stock has the strictest restriction that the lot was sent to the customer with, if it was.
spec fn knows_returnable(
  stock: Stock,
  records: [Record],
  closures: ByBed,
  lot: Text,
  customer: Text,
) -> Bool {
  opaque

  known = stock.returning_restriction(lot, customer)
  strictest = known else :cleared
  (known is not none) == was_shipped(records, lot, customer)
    and (strictest is :cleared or was_sent(records, closures, lot, customer, strictest))
    and every restriction: Restriction {
      if was_sent(records, closures, lot, customer, restriction) {
        at_least(strictest, restriction)
      }
    }
}

spec fn has_returnables(stock: Stock, records: [Record], closures: ByBed) -> Bool {
  every lot: Text, customer: Text { knows_returnable(stock, records, closures, lot, customer) }
}

spec fn clock_shows(stock: Stock, lot: Str, hours: Hours, until: Moment) -> Bool {
  stock.purifying_since(lot) is some(since) and is_hours_before(since, hours, until)
}

spec fn has_clocks(stock: Stock, records: [Record], closures: ByBed) -> Bool {
  every lot: Text {
    every hours: Hours {
      every until: Moment {
        has_had(records, closures, lot, hours, until) == clock_shows(stock, lot, hours, until)
      }
    }
  }
}

pub spec fn has_every_restriction(stock: Stock, records: [Record], closures: ByBed) -> Bool {
  every lot: Text {
    every restriction: Restriction {
      if stock.restriction_of(lot) is some(verdict)
          and carries(records, closures, lot, restriction) {
        at_least(verdict, restriction)
      }
    }
  }
}

pub spec fn has_no_other_restriction(stock: Stock, records: [Record], closures: ByBed) -> Bool {
  every lot: Text {
    if stock.restriction_of(lot) is some(verdict) {
      verdict is :cleared or carries(records, closures, lot, verdict)
    }
  }
}
