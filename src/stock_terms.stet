// The rules that Stock.apply obeys, and their terms. `was` is the stock before an event, and `now`
// is the stock after it.
part of stock

// These are all of the rules but `obeys_closures`. Their terms follow in the same order.
pub spec fn obeys_rules(was: Stock, now: Stock, event: Event, time: Moment) -> Bool {
  opaque

  // They say nothing of an event that's out of order, which `apply` is never given.
  if not was.has_nothing_after(time) { return true }

  // Order: the event could have come next, and no clock is set later than it.
  is_possible(was, event)
    and now.has_nothing_after(time)
    // Places: it moves the lots that it names, and starts or stops its tank, and no others.
    and (every lot: Text { is_where_it_was_put(was, now, lot, event) })
    and (every tank: Text {
      now.is_running(tank) == event.leaves_running(tank, was.is_running(tank))
    })
    // Restrictions: a lot ends up with exactly the strictest among the oysters that mix into it or
    // are returned to it, apart from those that this record shows to be purified.
    and (every lot: Text { is_as_strict_as_its_sources(was, now, lot, event, time) })
    and (every lot: Text { is_no_stricter_than_its_sources(was, now, lot, event, time) })
    // Clocks: no lot is credited with hours that it hasn't had, or loses those that it has.
    and (every lot: Text { has_honest_clock(was, now, lot, event, time) })
    and (every lot: Text { has_running_clock(was, now, lot, event, time) })
    // Shipments: a shipment's own record doesn't change what it leaves with. Each customer's
    // strictest from each lot is remembered, and a merge hands it on to the merged lot.
    and ships_as_it_was(was, now, event, time)
    and every lot: Text, customer: Text { remembers(was, now, lot, customer, event, time) }
}

// A harvest has exactly the strictest restriction of its bed's closures that are in force.
pub spec fn obeys_closures(now: Stock, event: Event, time: Moment, closures: ByBed) -> Bool {
  :harvest(lot, bed) = event else return true
  after = now.restriction_of(lot) else return false
  of_bed = closures.get(bed) else return after is :cleared
  (every closure in of_bed {
    if closure.covers(time) { at_least(after, closure.restriction()) }
  })
    and (after is :cleared
      or any closure in of_bed { closure.covers(time) and closure.restriction() == after })
}

// Order

// The lot has been recorded, and hasn't been merged into another or ended.
pub spec fn Stock.has(self, lot: Str) -> Bool { @restriction_of(lot) is not none }

pub spec fn Stock.has_nothing_after(self, time: Moment) -> Bool {
  every _, tank in @tanks { tank.has_nothing_after(time) }
}

// No lot is poured into `lot` twice.
pub spec fn has_no_repeats(sources: [Text], lot: Str) -> Bool {
  every at, source in sources { source == lot or not sources[..at].has(source) }
}

spec fn can_merge(was: Stock, lot: Str, sources: Sources) -> Bool {
  (sources.has(lot) or not was.lots.has(lot))
    and has_no_repeats(sources, lot)
    and every source in sources {
      was.has(source) and was.tank_of(source) == was.tank_of(sources[0])
    }
}

pub spec fn is_possible(was: Stock, event: Event) -> Bool {
  match event {
    :harvest(lot, _) => not was.lots.has(lot)
    :split(lot, parent) => was.has(parent) and not was.lots.has(lot)
    :merge(lot, sources) => can_merge(was, lot, sources)
    :enter(lot, _) => was.has(lot) and was.tank_of(lot) is none
    :leave(lot, tank) => was.tank_of(lot) == tank
    :start(tank) => not was.is_running(tank)
    :stop(tank) | :check(tank) => was.is_running(tank)
    :ship(lot, tank, _, _) | :end(lot, tank) => was.has(lot) and was.tank_of(lot) == tank
    :return(lot, tank, customer, _) => was.has(lot)
      and was.tank_of(lot) == tank
      and was.returning_restriction(lot, customer) is not none
  }
}

// Places

pub spec fn Event.makes(self, lot: Str) -> Bool {
  match self {
    :harvest(made, _) | :split(made, _) | :merge(made, _) => made == lot
    :enter(_, _) | :leave(_, _) | :start(_) | :stop(_) | :check(_) => false
    :ship(_, _, _, _) | :end(_, _) | :return(_, _, _, _) => false
  }
}

// The event merges the lot into another, or ends it.
pub spec fn is_used_up(lot: Str, event: Event) -> Bool {
  (event is :merge(into, sources) and lot != into and sources.has(lot))
    or (event is :end(ended, _) and lot == ended)
}

pub spec fn is_where_it_was_put(was: Stock, now: Stock, lot: Str, event: Event) -> Bool {
  now.lots.has(lot) == (was.lots.has(lot) or event.makes(lot))
    and now.has(lot) == (event.makes(lot) or (was.has(lot) and not is_used_up(lot, event)))
    and match event {
      :split(part, parent) if lot == part => now.tank_of(lot) == was.tank_of(parent)
      :merge(into, sources) if lot == into => now.tank_of(lot) == was.tank_of(sources[0])
      :merge(_, sources) if sources.has(lot) => now.tank_of(lot) is none
      :enter(newcomer, tank) if lot == newcomer => now.tank_of(lot) == tank
      :leave(leaver, _) | :end(leaver, _) if lot == leaver => now.tank_of(lot) is none
      else => now.tank_of(lot) == was.tank_of(lot)
    }
}

pub spec fn Event.leaves_running(self, tank: Str, was_running: Bool) -> Bool {
  match self {
    :start(name) if name == tank => true
    :stop(name) if name == tank => false
    else => was_running
  }
}

// Restrictions

pub spec fn is_purified(was: Stock, lot: Str, event: Event, time: Moment) -> Bool {
  was.tank_of(lot) is some(name)
    and event.tank() == name
    and was.tanks.get(name) is some(tank)
    and tank.has_purified(lot, time)
}

pub spec fn Event.takes_out(self, lot: Str) -> Bool {
  self is :leave(leaver, _) | :end(leaver, _) and leaver == lot
}

// The lot has had its hours, and isn't left in the water with one that hasn't.
pub spec fn is_released(was: Stock, lot: Str, event: Event, time: Moment) -> Bool {
  is_purified(was, lot, event, time)
    and (event.takes_out(lot) or every mate: Text {
      if was.tank_of(mate) == was.tank_of(lot) and not event.takes_out(mate) {
        is_purified(was, mate, event, time)
      }
    })
}

// The restriction that the lot still has when this event comes.
pub spec fn remaining(was: Stock, lot: Str, event: Event, time: Moment) -> Restriction {
  if is_released(was, lot, event, time) { :cleared } else { was.restriction_of(lot) else :cleared }
}

// After the event, `lot` has oysters or water that `source` had before it.
pub spec fn mixes_into(now: Stock, source: Str, lot: Str, event: Event) -> Bool {
  match event {
    :harvest(made, _) if lot == made => false
    :split(part, parent) if lot == part => source == parent
    :merge(into, sources) if lot == into => sources.has(source)
    :enter(_, tank) if now.tank_of(lot) == tank => now.tank_of(source) == tank
    else => source == lot
  }
}

// The event returns oysters to the lot, or to another in its tank.
pub spec fn is_joined_by_return(now: Stock, lot: Str, event: Event) -> Bool {
  event is :return(into, tank, _, _)
    and (lot == into or (tank is not none and now.tank_of(lot) == tank))
}

// The restriction that comes with the event, if it's a return.
pub spec fn brought_back(was: Stock, event: Event) -> Restriction {
  :return(lot, _, customer, _) = event else return :cleared
  was.returning_restriction(lot, customer) else :cleared
}

pub spec fn is_as_strict_as_its_sources(
  was: Stock,
  now: Stock,
  lot: Str,
  event: Event,
  time: Moment,
) -> Bool {
  after = now.restriction_of(lot) else return true
  if is_joined_by_return(now, lot, event) and not at_least(after, brought_back(was, event)) {
    return false
  }

  every source: Text {
    if mixes_into(now, source, lot, event) { at_least(after, remaining(was, source, event, time)) }
  }
}

pub spec fn is_no_stricter_than_its_sources(
  was: Stock,
  now: Stock,
  lot: Str,
  event: Event,
  time: Moment,
) -> Bool {
  after = now.restriction_of(lot) else return true
  if is_joined_by_return(now, lot, event) and after == brought_back(was, event) { return true }

  (event is :harvest(made, _) and lot == made) or any source: Text {
    mixes_into(now, source, lot, event) and after == remaining(was, source, event, time)
  }
}

// Clocks

spec fn counts_from_no_earlier(was: Stock, source: Str, since: Moment) -> Bool {
  was.purifying_since(source) is some(before) and before <= since
}

pub spec fn has_honest_clock(was: Stock, now: Stock, lot: Str, event: Event, time: Moment) -> Bool {
  since = now.purifying_since(lot) else return true
  is_here = now.tank_of(lot) == event.tank()
  match event {
    :stop(_) if is_here => false
    :start(_) if is_here => since >= time
    :enter(newcomer, _)
      if is_here and (lot == newcomer or was.restriction_of(newcomer) != :cleared) => since >= time
    :return(into, _, _, _) if lot == into or (is_here and brought_back(was, event) != :cleared) =>
      since >= time
    :split(part, parent) if lot == part => counts_from_no_earlier(was, parent, since)
    :merge(into, sources) if lot == into => every source in sources {
      counts_from_no_earlier(was, source, since)
    }
    else => was.purifying_since(lot) == since
  }
}

// A lot's clock runs whenever its tank does. Where `has_honest_clock` says how early it may count
// from, this says how late.
pub spec fn has_running_clock(
  was: Stock,
  now: Stock,
  lot: Str,
  event: Event,
  time: Moment,
) -> Bool {
  name = now.tank_of(lot) else return true
  since = now.purifying_since(lot) else return not now.is_running(name)
  since <= time and match event {
    :split(part, parent) if lot == part => was.purifying_since(parent) == since
    :merge(into, sources) if lot == into => any source in sources {
      was.purifying_since(source) == since
    }
    else => true
  }
}

// Shipments

spec fn ships_as_it_was(was: Stock, now: Stock, event: Event, time: Moment) -> Bool {
  :ship(lot, _, _, _) = event else return true
  now.shipping_restriction(lot, time) == was.shipping_restriction(lot, time)
}

pub spec fn Event.ships(self, lot: Str, customer: Str) -> Bool {
  self is :ship(shipped, _, buyer, _) and shipped == lot and buyer == customer
}

pub spec fn remembers(
  was: Stock,
  now: Stock,
  lot: Text,
  customer: Text,
  event: Event,
  time: Moment,
) -> Bool {
  if event is :merge(into, sources) {
    return is_pooled(was.returnables, now.returnables, into, sources, lot, customer)
  }

  before = was.returning_restriction(lot, customer)
  after = now.returning_restriction(lot, customer)
  if not event.ships(lot, customer) { return after == before }

  was.shipping_restriction(lot, time) is some(latest)
    and after is some(kept)
    and at_least(kept, latest)
    and at_least(kept, before else :cleared)
    and (kept == latest or after == before)
}

// These describe a merge that's partway through its sources.

spec fn is_unchanged(was: Stock, now: Stock, lot: Str) -> Bool {
  now.restriction_of(lot) == was.restriction_of(lot)
    and now.purifying_since(lot) == was.purifying_since(lot)
    and now.tank_of(lot) == was.tank_of(lot)
}

spec fn inherits(was: Stock, now: Stock, heir: Str, source: Str) -> Bool {
  was.restriction_of(source) is some(before)
    and now.restriction_of(heir) is some(after)
    and at_least(after, before)
}

spec fn is_part_of(was: Stock, now: Stock, lot: Str, source: Str) -> Bool {
  inherits(was, now, lot, source)
    and if now.purifying_since(lot) is some(since) { counts_from_no_earlier(was, source, since) }
}

spec fn has_merged(was: Stock, now: Stock, lot: Str, sources: [Text], done: [Text]) -> Bool {
  (every source in done { is_part_of(was, now, lot, source) })
    and (was.restriction_of(lot) is none or (sources.has(lot) and is_part_of(was, now, lot, lot)))
    and (any source in sources { now.restriction_of(lot) == was.restriction_of(source) })
    and every other: Text {
      other == lot
        or if done.has(other) {
          now.restriction_of(other) is none and now.purifying_since(other) is none
        } else {
          is_unchanged(was, now, other)
        }
    }
}

spec fn has_gathered(was: Stock, now: Stock, lot: Str, sources: Sources, done: [Text]) -> Bool {
  has_no_repeats(done, lot)
    and (every source in done { was.tank_of(source) == now.tank_of(lot) })
    and now.tank_of(lot) == was.tank_of(if sources.has(lot) { lot } else { sources[0] })
    and (every name: Text { now.lots.has(name) == (was.lots.has(name) or name == lot) })
    and every tank: Text { now.is_running(tank) == was.is_running(tank) }
}

spec fn has_a_sources_clock(was: Stock, now: Stock, lot: Str, sources: [Text]) -> Bool {
  any source in sources { now.purifying_since(lot) == was.purifying_since(source) }
}

spec fn has_no_later_times(was: Stock, now: Stock) -> Bool {
  opaque
  every time: Moment {
    if was.has_nothing_after(time) { now.has_nothing_after(time) }
  }
}
