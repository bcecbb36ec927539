// The terms that the replay's claims use. They say what a list of records means, and none but the
// last few looks at a Stock. Each describes how things stand after the last of its records.
part of replay

pub spec fn is_recorded(records: [Record], lot: Str) -> Bool {
  last = records.last() else return false
  last.event.makes(lot) or is_recorded(records[..records.size - 1], lot)
}

// The lot has been recorded, and hasn't been merged into another.
pub spec fn is_present(records: [Record], lot: Str) -> Bool {
  last = records.last() else return false
  last.event.makes(lot)
    or (is_present(records[..records.size - 1], lot) and not is_absorbed(lot, last.event))
}

pub spec fn tank_of(records: [Record], lot: Str) -> Text? {
  last = records.last() else return none
  earlier = records[..records.size - 1]
  match last.event {
    :split(part, parent) if lot == part => tank_of(earlier, parent)
    :merge(into, sources) if lot == into => tank_of(earlier, sources[0])
    :merge(_, sources) if sources.has(lot) => none
    :enter(newcomer, tank) if lot == newcomer => tank
    :leave(leaver, _) if lot == leaver => none
    else => tank_of(earlier, lot)
  }
}

spec fn is_running(records: [Record], tank: Str) -> Bool {
  last = records.last() else return false
  last.event.leaves_running(tank, is_running(records[..records.size - 1], tank))
}

spec fn can_follow(records: [Record], event: Event) -> Bool {
  match event {
    :harvest(lot, _) => not is_recorded(records, lot)
    :split(lot, parent) => is_present(records, parent) and not is_recorded(records, lot)
    :merge(lot, sources) => (sources.has(lot) or not is_recorded(records, lot))
      and has_no_repeats(sources, lot)
      and every source in sources {
        is_present(records, source) and tank_of(records, source) == tank_of(records, sources[0])
      }
    :enter(lot, _) => is_present(records, lot) and tank_of(records, lot) is none
    :leave(lot, tank) => tank_of(records, lot) == tank
    :start(tank) => not is_running(records, tank)
    :stop(tank) | :check(tank) => is_running(records, tank)
  }
}

pub spec fn is_consistent(records: [Record]) -> Bool {
  every at, record in records { can_follow(records[..at], record.event) }
}

pub spec fn is_first_contradiction(records: [Record], line: Size) -> Bool {
  any at, record in records {
    record.line == line
      and is_consistent(records[..at])
      and not can_follow(records[..at], record.event)
  }
}

// These say that a stock agrees with the records.

pub spec fn has_places(stock: Stock, records: [Record]) -> Bool {
  (every lot: Text { stock.lots.has(lot) == is_recorded(records, lot) })
    and (every lot: Text { stock.has(lot) == is_present(records, lot) })
    and (every lot: Text { stock.tank_of(lot) == tank_of(records, lot) })
    and every tank: Text { stock.is_running(tank) == is_running(records, tank) }
}
