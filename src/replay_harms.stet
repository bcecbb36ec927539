// What must never happen to a dealer, worded without the rules for tanks and their clocks. Each
// public lemma is about any stock, or any shipments, that meet the claims of `run`.
part of replay

// Some of the lot's oysters were harvested or returned by the record at this position.
pub spec fn descends_from(records: [Record], arrival: Int, lot: Str) -> Bool {
  last = records.last() else return false
  earlier = records[..records.size - 1]
  match last.event {
    :harvest(made, _) if lot == made => arrival == earlier.size
    :split(part, parent) if lot == part => descends_from(earlier, arrival, parent)
    :merge(into, sources) if lot == into => any source in sources {
      descends_from(earlier, arrival, source)
    }
    :return(into, _, _, _) if lot == into =>
      arrival == earlier.size or descends_from(earlier, arrival, lot)
    else => descends_from(earlier, arrival, lot)
  }
}

// Some tank was running on clean water that long after `time`.
pub spec fn has_run_since(records: [Record], time: Moment, hours: Hours) -> Bool {
  any at, record in records {
    record.event.tank() is some(tank)
      and is_running(records[..at], tank)
      and is_hours_before(time, hours, record.time)
  }
}

// A closure reaches every lot that's descended from a harvest during it. If it has no remedy the
// lot is barred, and otherwise it isn't eased sooner than the closure's hours after the harvest.
pub proof fn a_closure_reaches_every_descendant(
  stock: Stock,
  records: [Record],
  closures: ByBed,
  harvest: Int,
  lot: Text,
  restriction: Restriction,
) {
  require is_in_order(records), has_every_restriction(stock, records, closures)
  require descends_from(records, harvest, lot), 0 <= harvest < records.size
  require records[harvest].event is :harvest(_, bed)
    and imposes(closures, bed, records[harvest].time, restriction)
  claim if stock.restriction_of(lot) is some(verdict) {
    at_least(verdict, restriction)
      or (restriction is :held(hours) and has_run_since(records, records[harvest].time, hours))
  }

  descendants_carry(records, closures, harvest, records[harvest].time, restriction)
}

// A lot is only restricted if something was harvested during a closure that has that restriction.
pub proof fn nothing_is_withheld_without_a_closure(
  stock: Stock,
  records: [Record],
  closures: ByBed,
  lot: Text,
  verdict: Restriction,
) {
  require has_no_other_restriction(stock, records, closures)
  require stock.restriction_of(lot) == verdict, verdict is not :cleared
  claim was_imposed(records, closures, verdict)

  carried_was_imposed(records, closures, verdict)
}

pub spec fn was_imposed(records: [Record], closures: ByBed, restriction: Restriction) -> Bool {
  any record in records {
    record.event is :harvest(_, bed) and imposes(closures, bed, record.time, restriction)
  }
}

// Entering more closures, or longer ones, never eases a lot.
pub proof fn a_late_closure_eases_nothing(
  before: Stock,
  after: Stock,
  records: [Record],
  known: ByBed,
  more: ByBed,
  lot: Text,
) {
  require is_in_order(records), is_consistent(records), has_all_of(more, known)
  require has_no_other_restriction(before, records, known)
  require has_every_restriction(after, records, more)
  claim if before.restriction_of(lot) is some(was) and after.restriction_of(lot) is some(now) {
    at_least(now, was)
  }

  more_is_carried(records, known, more)
}

pub spec fn has_all_of(more: ByBed, known: ByBed) -> Bool {
  every bed: Text {
    every time: Moment {
      every restriction: Restriction {
        if imposes(known, bed, time, restriction) { imposes(more, bed, time, restriction) }
      }
    }
  }
}

// The verdict on the shipment that's recorded at this position.
pub spec fn verdict_at(shipments: [Shipment], records: [Record], at: Int) -> Restriction? {
  if records.get(at) is some(record) and is_shipment(record) {
    shipments.get(shipment_count(records[..at]))?.restriction
  } else {
    none
  }
}

// Whatever is recorded after a shipment, it keeps the verdict that it had.
pub proof fn nothing_later_changes_a_shipment(
  before: [Shipment],
  after: [Shipment],
  records: [Record],
  known_count: Int,
  closures: ByBed,
  at: Int,
) {
  require 0 <= at < known_count <= records.size, is_shipment(records[at])
  require has_shipments(before, records[..known_count], closures)
  require has_shipments(after, records, closures)
  claim verdict_at(before, records[..known_count], at) is some(verdict)
    and verdict_at(after, records, at) == verdict
}

// Oysters from a closed bed are recalled, unless the closure has a remedy and they left at least
// its hours after their harvest.
pub proof fn a_closure_reaches_every_shipment(
  shipments: [Shipment],
  records: [Record],
  closures: ByBed,
  harvest: Int,
  at: Int,
  restriction: Restriction,
) {
  require is_in_order(records), has_shipments(shipments, records, closures)
  require 0 <= harvest < at < records.size
  require records[at].event is :ship(lot, _, _, _) and descends_from(records[..at], harvest, lot)
  require records[harvest].event is :harvest(_, bed)
    and imposes(closures, bed, records[harvest].time, restriction)
  claim verdict_at(shipments, records, at) is some(verdict)
    and (at_least(verdict, restriction)
      or (restriction is :held(hours)
        and is_hours_before(records[harvest].time, hours, records[at].time)))

  spec time = records[harvest].time
  descendants_carry(records[..at], closures, harvest, time, restriction)
  if restriction is :held(hours) {
    hours_follow_arrival(records[..at], closures, harvest, time, hours, records[at].time)
  }
}

// A shipment is only recalled if something had been harvested during a closure with its
// restriction.
pub proof fn nothing_is_recalled_without_a_closure(
  shipments: [Shipment],
  records: [Record],
  closures: ByBed,
  at: Int,
  verdict: Restriction,
) {
  require has_shipments(shipments, records, closures), 0 <= at < records.size
  require verdict_at(shipments, records, at) == verdict, verdict is not :cleared
  claim was_imposed(records[..at], closures, verdict)

  carried_was_imposed(records[..at], closures, verdict)
}

// A return is accepted only from a customer who had an earlier shipment from that lot, or from one
// that has been merged into it.
pub proof fn nothing_is_returned_without_a_shipment(records: [Record], returned: Int) {
  require is_consistent(records), 0 <= returned < records.size
  require records[returned].event is :return(_, _, _, _)
  claim any shipped in 0..returned { may_come_back(records, shipped, returned) }

  if records[returned].event is :return(_, _, customer, _) {
    shipment_is_on_record(records[..returned], customer)
  }
}

// The name that the lot goes by once it has been through any merges after this position.
pub spec fn later_name(records: [Record], since: Int, lot: Text) -> Text {
  last = records.last() else return lot
  if records.size - 1 <= since { return lot }

  name = later_name(records[..records.size - 1], since, lot)
  if last.event is :merge(into, sources) and sources.has(name) { into } else { name }
}

// The records at these positions are a shipment, and a return from its customer to whichever lot
// has the rest of those oysters by then.
pub spec fn may_come_back(records: [Record], shipped: Int, returned: Int) -> Bool {
  0 <= shipped < returned < records.size
    and records[shipped].event is :ship(from, _, buyer, _)
    and records[returned].event is :return(into, _, sender, _)
    and later_name(records[..returned], shipped, from) == into
    and buyer == sender
}

// A shipment that may have come back restricts every lot that it would then be in, however the lot
// was purified meanwhile. None is eased sooner than the shipment's hours after the return.
pub proof fn a_return_reaches_every_descendant(
  stock: Stock,
  shipments: [Shipment],
  records: [Record],
  closures: ByBed,
  shipped: Int,
  returned: Int,
  lot: Text,
  restriction: Restriction,
) {
  require is_in_order(records), has_every_restriction(stock, records, closures)
  require has_shipments(shipments, records, closures), 0 <= shipped < returned < records.size
  require may_come_back(records, shipped, returned)
  require verdict_at(shipments, records, shipped) == restriction, restriction is not :cleared
  require descends_from(records, returned, lot)
  claim if stock.restriction_of(lot) is some(verdict) {
    at_least(verdict, restriction)
      or (restriction is :held(hours) and has_run_since(records, records[returned].time, hours))
  }

  verdict_comes_back(shipments, records, closures, shipped, returned, restriction)
  descendants_carry(records, closures, returned, records[returned].time, restriction)
}

// If those oysters are shipped again, they're recalled again, unless they leave at least their
// hours after the return.
pub proof fn a_return_reaches_every_shipment(
  shipments: [Shipment],
  records: [Record],
  closures: ByBed,
  shipped: Int,
  returned: Int,
  at: Int,
  restriction: Restriction,
) {
  require is_in_order(records), has_shipments(shipments, records, closures)
  require 0 <= shipped < returned < at < records.size
  require may_come_back(records, shipped, returned)
  require verdict_at(shipments, records, shipped) == restriction, restriction is not :cleared
  require records[at].event is :ship(lot, _, _, _) and descends_from(records[..at], returned, lot)
  claim verdict_at(shipments, records, at) is some(verdict)
    and (at_least(verdict, restriction)
      or (restriction is :held(hours)
        and is_hours_before(records[returned].time, hours, records[at].time)))

  spec time = records[returned].time
  verdict_comes_back(shipments, records, closures, shipped, returned, restriction)
  descendants_carry(records[..at], closures, returned, time, restriction)
  if restriction is :held(hours) {
    hours_follow_arrival(records[..at], closures, returned, time, hours, records[at].time)
  }
}

// The rest are steps on the way to those.

// The next record is a harvest or a return, of oysters that may have this restriction.
spec fn arrives_with(
  records: [Record],
  closures: ByBed,
  next: Record,
  restriction: Restriction,
) -> Bool {
  match next.event {
    :harvest(_, bed) => imposes(closures, bed, next.time, restriction)
    :return(lot, _, customer, _) => was_sent(records, closures, lot, customer, restriction)
    else => false
  }
}

proof fn shipment_is_on_record(records: [Record], customer: Text) {
  claim every lot: Text {
    if was_shipped(records, lot, customer) {
      any at, record in records {
        record.event is :ship(from, _, buyer, _)
          and buyer == customer
          and later_name(records, at, from) == lot
      }
    }
  }

  if records.size > 0 { shipment_is_on_record(records[..records.size - 1], customer) }
}

proof fn stays_sent(
  records: [Record],
  closures: ByBed,
  shipped: Int,
  lot: Text,
  customer: Text,
  restriction: Restriction,
) {
  require 0 <= shipped < records.size, records[shipped].event.ships(lot, customer)
  require goes_with(records[..shipped], closures, lot, restriction, records[shipped].time)
  claim was_sent(records, closures, later_name(records, shipped, lot), customer, restriction)

  if shipped < records.size - 1 {
    stays_sent(records[..records.size - 1], closures, shipped, lot, customer, restriction)
  }
}

proof fn verdict_comes_back(
  shipments: [Shipment],
  records: [Record],
  closures: ByBed,
  shipped: Int,
  returned: Int,
  restriction: Restriction,
) {
  require has_shipments(shipments, records, closures), 0 <= shipped < returned < records.size
  require may_come_back(records, shipped, returned)
  require verdict_at(shipments, records, shipped) == restriction, restriction is not :cleared
  claim arrives_with(records[..returned], closures, records[returned], restriction)

  if records[shipped].event is :ship(lot, _, customer, _) {
    stays_sent(records[..returned], closures, shipped, lot, customer, restriction)
  }
}

proof fn carried_was_imposed(records: [Record], closures: ByBed, restriction: Restriction) {
  claim every lot: Text {
    if carries(records, closures, lot, restriction) { was_imposed(records, closures, restriction) }
  }

  claim every lot: Text, customer: Text {
    if was_sent(records, closures, lot, customer, restriction) {
      was_imposed(records, closures, restriction)
    }
  }

  if records.size > 0 {
    carried_was_imposed(records[..records.size - 1], closures, restriction)
  }
}

proof fn hours_follow_arrival(
  records: [Record],
  closures: ByBed,
  arrival: Int,
  time: Moment,
  hours: Hours,
  until: Moment,
) {
  require every at, record in records {
    if at >= arrival { time <= record.time }
  }

  claim every lot: Text {
    if descends_from(records, arrival, lot) { arrival < records.size }
  }

  claim every lot: Text {
    if descends_from(records, arrival, lot) and has_had(records, closures, lot, hours, until) {
      is_hours_before(time, hours, until)
    }
  }

  if records.size > 0 {
    hours_follow_arrival(records[..records.size - 1], closures, arrival, time, hours, until)
  }
}

proof fn descendants_carry(
  records: [Record],
  closures: ByBed,
  arrival: Int,
  time: Moment,
  restriction: Restriction,
) {
  require every at, record in records {
    if at >= arrival { time <= record.time }
  }

  require if 0 <= arrival < records.size {
    arrives_with(records[..arrival], closures, records[arrival], restriction)
  }

  claim every lot: Text {
    if descends_from(records, arrival, lot) {
      carries(records, closures, lot, restriction)
        or (restriction is :held(hours) and has_run_since(records, time, hours))
    }
  }

  if records.last() is some(last) {
    spec earlier = records[..records.size - 1]
    descendants_carry(earlier, closures, arrival, time, restriction)
    if restriction is :held(hours) {
      hours_follow_arrival(earlier, closures, arrival, time, hours, last.time)
    }
  }
}

proof fn running_tanks_count(records: [Record], closures: ByBed, hours: Hours, until: Moment) {
  require is_consistent(records)
  require every record in records { is_hours_before(record.time, hours, until) }
  claim every lot: Text {
    if tank_of(records, lot) is some(tank) and is_running(records, tank) {
      has_had(records, closures, lot, hours, until)
    }
  }

  if records.size > 0 {
    running_tanks_count(records[..records.size - 1], closures, hours, until)
  }
}

proof fn more_is_carried(records: [Record], known: ByBed, more: ByBed) {
  require is_in_order(records), is_consistent(records), has_all_of(more, known)
  claim every lot: Text {
    every hours: Hours {
      every until: Moment {
        if has_had(records, more, lot, hours, until) { has_had(records, known, lot, hours, until) }
      }
    }
  }

  claim every lot: Text {
    every restriction: Restriction {
      if carries(records, known, lot, restriction) { carries(records, more, lot, restriction) }
    }
  }

  claim every lot: Text, customer: Text, restriction: Restriction {
    if was_sent(records, known, lot, customer, restriction) {
      was_sent(records, more, lot, customer, restriction)
    }
  }

  if records.last() is some(last) {
    spec earlier = records[..records.size - 1]
    more_is_carried(earlier, known, more)
    prove every hours: Hours {
      every until: Moment {
        if is_hours_before(last.time, hours, until) {
          every lot: Text {
            if tank_of(earlier, lot) is some(tank) and is_running(earlier, tank) {
              has_had(earlier, known, lot, hours, until)
            }
          }
        }
      }
    } by {
      running_tanks_count(earlier, known, hours, until)
    }
  }
}
