// What must never happen to a lot at one event, in simpler terms than the rules, in case those are
// themselves wrong. Each lemma is about any two stocks that meet the claims of `Stock.apply`.
part of stock

// Whatever the event, a barred lot stays barred for as long as it exists.
pub proof fn a_bar_is_never_lifted(was: Stock, now: Stock, lot: Text, event: Event, time: Moment) {
  require was.has_nothing_after(time), obeys_rules(was, now, event, time)
  require was.restriction_of(lot) is some(:barred)
  claim now.restriction_of(lot) is some(:barred) or is_used_up(lot, event)
}

// Only a purification that this record shows to be complete eases a restriction.
pub proof fn only_purifying_eases(was: Stock, now: Stock, lot: Text, event: Event, time: Moment) {
  require was.has_nothing_after(time), obeys_rules(was, now, event, time)
  claim was.restriction_of(lot) is none
    or inherits(was, now, lot, lot)
    or is_used_up(lot, event)
    or is_purified(was, lot, event, time)
}

// A lot that leaves after a complete purification is cleared. So is one that stays, once its tank
// mates have had their hours too, unless an entry or a return may bring a new restriction.
pub proof fn purifying_clears(was: Stock, now: Stock, lot: Text, event: Event, time: Moment) {
  require was.has_nothing_after(time), obeys_rules(was, now, event, time)
  claim if event is :leave(leaver, _) and leaver == lot and is_purified(was, lot, event, time) {
    now.restriction_of(lot) is some(:cleared)
  }

  claim if is_released(was, lot, event, time) and not is_used_up(lot, event) {
    now.restriction_of(lot) is some(:cleared)
      or event is :enter(_, _)
      or brought_back(was, event) is not :cleared
  }
}

// Mixing hands on the strictest restriction, and a part has its parent's.
pub proof fn no_restriction_is_lost(
  was: Stock,
  now: Stock,
  event: Event,
  time: Moment,
  closures: ByBed,
) {
  require was.has_nothing_after(time), obeys_rules(was, now, event, time)
  require obeys_closures(now, event, time, closures)
  claim hands_on(was, now, event, time, closures)
}

spec fn hands_on(was: Stock, now: Stock, event: Event, time: Moment, closures: ByBed) -> Bool {
  match event {
    :harvest(lot, bed) => now.restriction_of(lot) is some(after)
      and (if closures.get(bed) is some(of_bed) {
        every closure in of_bed {
          if closure.covers(time) { at_least(after, closure.restriction()) }
        }
      } else {
        true
      })
    :split(lot, parent) => inherits(was, now, lot, parent)
    :merge(lot, sources) => every source in sources { inherits(was, now, lot, source) }
    :enter(lot, tank) => now.tank_of(lot) == tank and every other: Text {
      if now.tank_of(other) == tank {
        inherits(was, now, other, lot) and now.restriction_of(other) == now.restriction_of(lot)
      }
    }
    :leave(_, _) | :start(_) | :stop(_) | :check(_) | :ship(_, _, _, _) | :end(_, _) => true
    :return(_, _, _, _) => every lot: Text {
      if is_joined_by_return(now, lot, event) {
        now.restriction_of(lot) is some(after) and at_least(after, brought_back(was, event))
      }
    }
  }
}

// Every restriction comes from a closure, from a lot that this one was part of or mixed with, or
// from a return.
pub proof fn no_restriction_is_made_up(
  was: Stock,
  now: Stock,
  lot: Text,
  event: Event,
  time: Moment,
  closures: ByBed,
) {
  require was.has_nothing_after(time), obeys_rules(was, now, event, time)
  require obeys_closures(now, event, time, closures)
  claim has_cause(was, now, lot, event, time, closures)
}

spec fn has_cause(
  was: Stock,
  now: Stock,
  lot: Str,
  event: Event,
  time: Moment,
  closures: ByBed,
) -> Bool {
  after = now.restriction_of(lot) else return true
  after is :cleared or was.restriction_of(lot) == after or match event {
    :harvest(harvested, bed) => lot == harvested
      and closures.get(bed) is some(of_bed)
      and any closure in of_bed { closure.covers(time) and closure.restriction() == after }
    :split(part, parent) => lot == part and was.restriction_of(parent) == after
    :merge(into, sources) => lot == into
      and any source in sources { was.restriction_of(source) == after }
    :enter(newcomer, tank) => now.tank_of(lot) == tank
      and (was.restriction_of(newcomer) == after or was.tanks.get(tank)?.restriction == after)
    :leave(_, _) | :start(_) | :stop(_) | :check(_) | :ship(_, _, _, _) | :end(_, _) => false
    :return(_, _, _, _) =>
      is_joined_by_return(now, lot, event) and after == brought_back(was, event)
  }
}
