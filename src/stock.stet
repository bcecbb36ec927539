// The dealer's lots and tanks, and what each kind of record does to them.
part stock_terms, stock_harms

import ./closures { ByBed, harvest_restriction }
import ./conflict { Conflict }
import ./restriction { Restriction, at_least, strictest }
import ./returnables { Returnable, Returnables, is_pooled }
import ./tank { Tank }

pub type Sources = List<Text> where it.size >= 2

// A merge's lot is either new or one of its sources. The other sources cease to exist. A shipment,
// an end or a return names the tank that its lot is in, if any.
pub type Event =
  | harvest(lot: Text, bed: Text)
  | split(lot: Text, parent: Text)
  | merge(lot: Text, sources: Sources)
  | enter(lot: Text, tank: Text)
  | leave(lot: Text, tank: Text)
  | start(tank: Text)
  | stop(tank: Text)
  | check(tank: Text)
  | ship(lot: Text, tank: Text?, customer: Text, amount: Text?)
  | end(lot: Text, tank: Text?)
  | return(lot: Text, tank: Text?, customer: Text, amount: Text?)

pub fn Event.tank(self) -> Text? {
  match self {
    :harvest(_, _) | :split(_, _) | :merge(_, _) => none
    :enter(_, tank) | :leave(_, tank) | :start(tank) | :stop(tank) | :check(tank) => tank
    :ship(_, tank, _, _) | :end(_, tank) | :return(_, tank, _, _) => tank
  }
}

// A lot in a tank has no restriction of its own, so it can't differ from the tank's.
pub type Place = dry(Restriction) | in_tank(Text) | merged(into: Text) | ended

pub type Stock {
  pub readonly lots: Map<Text, Place> = Map(),
  pub readonly tanks: Map<Text, Tank> = Map(),
  pub readonly returnables: Returnables = Returnables(),
}
  claim every lot, place in @lots {
    if place is :in_tank(name) { @tanks.has(name) and @tanks[name].entered.has(lot) }
  }
  claim every name, tank in @tanks {
    every lot, _ in tank.entered { @lots.get(lot) == :in_tank(name) }
  }

pub fn Stock.new() -> Stock { Stock {} }

// Returns none for a lot that was never recorded, has been merged into another, or has ended.
pub fn Stock.restriction_of(self, lot: Str) -> Restriction? {
  match try @lots.get(lot) {
    :dry(restriction) => restriction
    :in_tank(name) => @tanks[name].restriction
    :merged(_) | :ended => none
  }
}

pub fn Stock.tank_of(self, lot: Str) -> Text? {
  :in_tank(name) = try @lots.get(lot) else return none
  name
}

pub fn Stock.is_running(self, tank: Str) -> Bool { @tanks.get(tank)?.clock is not none }

pub fn Stock.purifying_since(self, lot: Str) -> Moment? {
  @tanks[try @tank_of(lot)].purifying_since(lot)
}

// Returns the restriction on a part of the lot that's split off now, and at once leaves any tank.
pub fn Stock.shipping_restriction(self, lot: Str, now: Moment) -> Restriction? {
  name = @tank_of(lot) else return @restriction_of(lot)
  @tanks[name].leaving_restriction(lot, now)
}

// Returns the strictest restriction that the customer's oysters from this lot may have, or none if
// the customer has had none. Those from the lots that were merged into it count too.
pub fn Stock.returning_restriction(self, lot: Text, customer: Text) -> Restriction? {
  @returnables.get(lot, customer)?.restriction
}

// `line` is that of the event's record, which a shipment is known by.
pub fn Stock.apply(edit self, event: Event, line: Size, now: Moment, closures: ByBed) {
  // Events have to come in order of time.
  proved require @has_nothing_after(now)
  claim if succeeds { @has_nothing_after(now) }

  // An event is accepted if it could have happened, and refused if it couldn't.
  claim succeeds == is_possible(old self, event)

  // It obeys the rules for places, restrictions, clocks and shipments in stock_terms.stet. That's
  // too much to prove of all events at once, so each event's method proves it of that one.
  claim if succeeds { obeys_rules(old self, self, event, now) }

  // Those rules leave a harvest's restriction open, since it comes from the closures, which no
  // other event looks at. stock_harms.stet draws simpler conclusions from these two claims.
  claim if succeeds { obeys_closures(self, event, now, closures) }

  match event {
    :harvest(lot, bed) => @harvest(lot, harvest_restriction(closures.get(bed) else [], now))
    :split(lot, parent) => @split(lot, parent)
    :merge(lot, sources) => @merge(lot, sources)
    :enter(lot, tank) => @enter(lot, tank, now)
    :leave(lot, tank) => @leave(lot, tank, now)
    :start(tank) => @start(tank, now)
    :stop(tank) => @stop(tank, now)
    :check(tank) => @check(tank, now)
    :ship(lot, tank, customer, _) => @ship(lot, tank, customer, line, now)
    :end(lot, tank) => @end(lot, tank, now)
    :return(lot, tank, customer, _) => @take_back(lot, tank, customer, now)
  }
}

fn Stock.expect_lot(self, lot: Str) {
  place = @lots.get(lot) else fail Conflict.unknown_lot(lot)
  if place is :merged(into) { fail Conflict.merged_away(lot, into) }
  if place is :ended { fail Conflict.already_ended(lot) }
}

fn Stock.expect_lot_in(self, lot: Str, tank: Str?) {
  @expect_lot(lot)
  if tank is some(name) {
    if @lots[lot] != :in_tank(name) { fail Conflict.not_in_tank(lot, name) }
  } else if @lots[lot] is :in_tank(name) {
    fail Conflict.tank_left_out(lot, name)
  }
}

fn Stock.harvest(edit self, lot: Str, restriction: Restriction) {
  claim if succeeds {
    every bed: Text, now: Moment { obeys_rules(old self, self, :harvest(lot, bed), now) }
  }

  if @lots.has(lot) { fail Conflict.name_taken(lot) }
  @lots[lot] = :dry(restriction)
}

fn Stock.split(edit self, lot: Str, parent: Str) {
  claim if succeeds {
    every now: Moment { obeys_rules(old self, self, :split(lot, parent), now) }
  }

  claim if succeeds { has_no_later_times(old self, self) }

  @expect_lot(parent)
  if @lots.has(lot) { fail Conflict.name_taken(lot) }

  place = @lots[parent]
  if place is :in_tank(name) { @tanks[name].split(lot, parent) }
  @lots[lot] = place
}

fn Stock.merge(edit self, lot: Str, sources: Sources) {
  claim succeeds == can_merge(old self, lot, sources)
  claim if succeeds { has_merged(old self, self, lot, sources, sources) }
  claim if succeeds { has_gathered(old self, self, lot, sources, sources) }
  claim if succeeds { has_a_sources_clock(old self, self, lot, sources) }
  claim if succeeds { has_no_later_times(old self, self) }
  claim if succeeds {
    every now: Moment { obeys_rules(old self, self, :merge(lot, sources), now) }
  }

  for source in sources { @expect_lot(source) }
  if not sources.has(lot) { @split(lot, sources[0]) }

  // The source whose clock the lot has so far.
  spec var latest: Text = if sources.has(lot) { lot } else { sources[0] }
  for at, source in sources {
    invariant sources.has(latest)
    invariant @purifying_since(lot) == (old self).purifying_since(latest)
    invariant has_no_later_times(old self, self)
    invariant has_merged(old self, self, lot, sources, sources[..at])
    invariant has_gathered(old self, self, lot, sources, sources[..at])

    spec before = self
    if source != lot { @absorb(lot, source) }
    spec latest = if @purifying_since(lot) == before.purifying_since(lot) { latest } else { source }
    prove is_part_of(before, self, lot, lot)
    prove is_part_of(old self, self, lot, source)
    prove every done in sources[..at] { is_part_of(old self, self, lot, done) }
  }

  @returnables.merge(lot, sources)
}

fn Stock.absorb(edit self, lot: Str, source: Str) {
  require lot != source
  claim succeeds
    == ((old self).has(lot)
      and (old self).has(source)
      and (old self).tank_of(lot) == (old self).tank_of(source))
  claim if succeeds {
    @tank_of(source) is none and @tank_of(lot) == (old self).tank_of(lot)
  }

  claim if succeeds {
    every name: Text { @lots.has(name) == (old @lots).has(name) }
  }

  claim if succeeds {
    every tank: Text { @is_running(tank) == (old self).is_running(tank) }
  }

  claim if succeeds {
    is_part_of(old self, self, lot, lot)
      and is_part_of(old self, self, lot, source)
      and @restriction_of(source) is none
      and @purifying_since(source) is none
      and (@restriction_of(lot) == (old self).restriction_of(lot)
        or @restriction_of(lot) == (old self).restriction_of(source))
  }

  claim if succeeds {
    every other: Text {
      other == lot or other == source or is_unchanged(old self, self, other)
    }
  }

  claim if succeeds { has_no_later_times(old self, self) }

  match (@lots[lot], @lots[source]) {
    (:dry(own), :dry(other)) => @lots[lot] = :dry(strictest(own, other))
    (:in_tank(own), :in_tank(other)) if own == other => @tanks[own].merge(lot, source)
    else => fail Conflict.apart(lot, source)
  }

  @lots[source] = :merged(lot)
}

fn Stock.enter(edit self, lot: Str, tank: Str, now: Moment) {
  claim if succeeds { obeys_rules(old self, self, :enter(lot, tank), now) }

  @expect_lot(lot)
  if @lots[lot] is :in_tank(name) { fail Conflict.still_in_tank(lot, name) }

  :dry(brings) = @lots[lot] else panic("a lot that's in stock and in no tank is dry")
  @tanks.get_or_insert(tank, Tank()).admit(lot, brings, now)
  @lots[lot] = :in_tank(tank)
}

fn Stock.leave(edit self, lot: Str, tank: Str, now: Moment) {
  claim if succeeds { obeys_rules(old self, self, :leave(lot, tank), now) }

  @expect_lot_in(lot, tank)
  leaves_with = @tanks[tank].release(lot, now)
  @lots[lot] = :dry(leaves_with)
}

// A second start means that a stop went unrecorded, so nobody knows how long the first run lasted.
fn Stock.start(edit self, tank: Str, now: Moment) {
  claim if succeeds { obeys_rules(old self, self, :start(tank), now) }

  if @is_running(tank) { fail Conflict.already_running(tank) }
  @tanks.get_or_insert(tank, Tank()).start(now)
}

fn Stock.stop(edit self, tank: Str, now: Moment) {
  claim if succeeds { obeys_rules(old self, self, :stop(tank), now) }

  if not @is_running(tank) { fail Conflict.not_running(tank) }
  @tanks[tank].stop(now)
}

fn Stock.check(edit self, tank: Str, now: Moment) {
  claim if succeeds { obeys_rules(old self, self, :check(tank), now) }

  if not @is_running(tank) { fail Conflict.not_running(tank) }
  @tanks[tank].check(now)
}

// The rest of the lot stays, so to its tank this is only a record that it has run until now.
fn Stock.ship(edit self, lot: Text, tank: Text?, customer: Text, line: Size, now: Moment) {
  claim if succeeds {
    every amount: Text? {
      obeys_rules(old self, self, :ship(lot, tank, customer, amount), now)
    }
  }

  @expect_lot_in(lot, tank)

  leaves_with = @shipping_restriction(lot, now) else panic("a lot that's in stock has a verdict")
  @returnables.add(lot, customer, Returnable { line, time: now, restriction: leaves_with })
  if tank is some(name) { @tanks[name].check(now) }
}

fn Stock.end(edit self, lot: Str, tank: Text?, now: Moment) {
  claim if succeeds { obeys_rules(old self, self, :end(lot, tank), now) }

  @expect_lot_in(lot, tank)
  if tank is some(name) { _ = @tanks[name].release(lot, now) }
  @lots[lot] = :ended
}

// The oysters have missed any purification since they left. So they come back like another lot
// that enters the tank, if any, and is then merged into this one.
fn Stock.take_back(edit self, lot: Text, tank: Text?, customer: Text, now: Moment) {
  claim if succeeds {
    every amount: Text? {
      obeys_rules(old self, self, :return(lot, tank, customer, amount), now)
    }
  }

  @expect_lot_in(lot, tank)
  brings = @returning_restriction(lot, customer) else fail Conflict.never_shipped(lot, customer)

  if tank is some(name) {
    @tanks[name].admit(lot, brings, now)
  } else if @lots[lot] is :dry(own) {
    @lots[lot] = :dry(strictest(own, brings))
  }
}
