// Reads the text of the records and the closures, and finds all that the report has to say.
import zone { Zone }
import ./closures { ByBed }
import ./closures_file
import ./history { History }
import ./misspellings { Lookalike }
import ./names { Names }
import ./places_file { Places }
import ./records_file { Record, Spellings }
import ./replay { Outcome }
import ./sheet { Problem }
import ./shipments { Shipment }
import ./stock { Conflict, Stock }

pub type Invalid = records(Problem) | closures(Problem)

// `unharvested_beds` have a closure and no harvest, which may mean that a name is misspelled. So
// may the `bed_lookalikes` of the other closed beds, and the `tank_lookalikes`.
pub data SpellingDoubts {
  unharvested_beds: List<Text> = [],
  bed_lookalikes: List<Lookalike> = [],
  tank_lookalikes: List<Lookalike> = [],
}

pub data Findings {
  stock: Stock,
  shipments: List<Shipment>,
  history: History,
  lot_names: Names,
  doubts: SpellingDoubts,
}

pub fn trace(
  records_text: Str,
  closures_text: Str,
  places: Places?,
  local: Zone,
  now: Moment,
) -> Findings {
  // The verdicts are those of all the records and closures that were read.
  claim if succeeds {
    last records_file.read(text: records_text) returned read
      and last closures_file.read(text: closures_text) returned listed
      and replay.is_consistent(read)
      and replay.has_places(result.stock, read)
      and replay.has_every_restriction(result.stock, read, listed)
      and replay.has_no_other_restriction(result.stock, read, listed)
      and replay.has_shipments(result.shipments, read, listed)
  }

  // With a list of places, they name no other bed or tank.
  claim if succeeds and places is some(known) {
    last records_file.read returned read
      and last closures_file.read returned listed
      and (every record in read { known.has_all_in(record.event) })
      and (every bed, _ in listed { known.has(:bed, bed) })
  }

  // No harvest gets a verdict if it would escape a closure by this computer's time zone.
  claim if succeeds {
    last records_file.read returned read
      and last closures_file.read returned listed
      and every record in read { not escapes_by_zone(record, listed) }
  }

  // Files that can be read are only refused for that, or if the records contradict each other.
  claim if fails {
    records_file.read failed _
      or closures_file.read failed _
      or (last records_file.read returned read and not replay.is_consistent(read))
      or (last records_file.read returned read
        and last closures_file.read returned listed
        and any record in read { escapes_by_zone(record, listed) })
  }

  var names = Spellings {}
  records = records_file.read(records_text, places, local, now, edit names) catch e {
    fail Invalid.records(e)
  }

  closures = closures_file.read(closures_text, places, local, edit names.beds) catch e {
    fail Invalid.closures(e)
  }

  expect_none_escapes(records, closures) catch e { fail Invalid.records(e) }

  var history = History()
  Outcome { stock, shipments } = replay.run(records, closures, edit history) catch e {
    fail Invalid.records(Problem { line: e.line, message: describe(e.conflict) })
  }

  // A list of places has already settled which names are real.
  doubts = if places is none {
    spelling_doubts(records, closures, stock)
  } else {
    SpellingDoubts {}
  }

  Findings { stock, shipments, history, lot_names: names.lots, doubts }
}

// It's a harvest that a closure of its bed misses, but would cover at the harvest's own offset.
spec fn escapes_by_zone(record: Record, closures: ByBed) -> Bool {
  record.event is :harvest(_, bed)
    and record.offset is some(offset)
    and closures.get(bed) is some(listed)
    and any closure in listed {
      closure.covers_at_offset(record.time, offset) and not closure.covers(record.time)
    }
}

// The files don't say whose day a closure's date is, so a harvest that turns on that is refused.
// Another closure that covers it is no excuse, since that one may be less strict.
fn expect_none_escapes(records: [Record], closures: ByBed) {
  claim fails == any record in records { escapes_by_zone(record, closures) }

  for record in records {
    :harvest(_, bed) = record.event else continue
    offset = record.offset else continue
    for closure in closures.get(bed) else [] {
      if closure.covers_at_offset(record.time, offset) and not closure.covers(record.time) {
        fail Problem {
          line: record.line,
          message: "closures line {closure.line} covers this harvest at the harvest's own offset, "
            + "but not in this computer's time zone, so set TZ to the beds' time zone, "
            + "or write the closure with times and offsets",
        }
      }
    }
  }
}

fn spelling_doubts(records: [Record], closures: ByBed, stock: Stock) -> SpellingDoubts {
  var harvested_beds = Set<Text>()
  for record in records {
    if record.event is :harvest(_, bed) { harvested_beds.add(bed) }
  }

  tanks = stock.tanks.keys()
  SpellingDoubts {
    unharvested_beds: closures.keys().filter(bed => not harvested_beds.has(bed)),
    bed_lookalikes: misspellings.lookalikes(
      closures.keys().filter(bed => harvested_beds.has(bed)),
      harvested_beds.keys(),
    ),
    tank_lookalikes: misspellings.lookalikes(tanks, tanks),
  }
}

// Returns the lot that was asked for, and then each lot that it went on to be merged into.
pub fn Findings.follow(self, asked: Str) -> List<Text>? {
  var lot: Text = try @lot_names.find(sheet.tidy(asked))
  var chain: List<Text> = [lot]
  while @stock.lots[lot] is :merged(into) {
    lot = into
    chain.push(lot)
  }

  chain
}

// Returns every lot but those that have ended, and those that were merged into them.
pub fn Findings.current_lots(self) -> List<Text> {
  var gone = Set<Text>()
  for lot, place in @stock.lots {
    if place is :ended { gone.extend(@history.with_absorbed(lot)) }
  }

  var lots = @stock.lots.keys()
  lots.retain(lot => not gone.has(lot))
  lots
}

fn describe(conflict: Conflict) -> Text {
  match conflict {
    :name_taken(lot) => "there's already a lot named {lot}"
    :unknown_lot(lot) => "there's no lot named {lot} at that time"
    :merged_away(lot, into) => "lot {lot} has already been merged into {into}"
    :already_ended(lot) => "lot {lot} has already ended"
    :still_in_tank(lot, tank) => "lot {lot} is still in tank {tank}"
    :tank_left_out(lot, tank) => "lot {lot} is in tank {tank}, but the tank column is blank"
    :not_in_tank(lot, tank) => "lot {lot} isn't in tank {tank}"
    :apart(_, other) => "lot {other} isn't in the same place as the lots that it's merged with"
    :already_running(tank) => "tank {tank} is already running, so a stop is missing"
    :not_running(tank) => "tank {tank} isn't running, so a start is missing"
    :never_shipped(lot, customer) => "{customer} had no earlier shipment from lot {lot}"
  }
}
