// Reads the text of the records and the closures, and finds all that the report has to say.
import zone { Zone }
import ./closures { ByBed }
import ./closures_file
import ./harvest_offsets { escapes_by_zone }
import ./history { History }
import ./misspellings { SpellingDoubts }
import ./names { Names }
import ./places_file { Places }
import ./records_file { Record, Spellings }
import ./replay { Outcome }
import ./sheet { Problem }
import ./shipments { Shipment }
import ./stock { Stock }

pub type Invalid = records(Problem) | closures(Problem)

pub data Findings {
  stock: Stock,
  shipments: List<Shipment>,
  history: History,
  lot_names: Names,
  doubts: SpellingDoubts,
}

pub fn trace(
  records_text: Str,
  closures_text: Str,
  places: Places?,
  local: Zone,
  now: Moment,
) -> Findings {
  // The verdicts are those of all the records and closures that were read.
  claim if succeeds {
    last records_file.read(text: records_text) returned read
      and last closures_file.read(text: closures_text) returned by_bed
      and replay.is_consistent(read)
      and replay.has_places(result.stock, read)
      and replay.has_every_restriction(result.stock, read, by_bed)
      and replay.has_no_other_restriction(result.stock, read, by_bed)
      and replay.has_shipments(result.shipments, read, by_bed)
  }

  // With a list of places, they name no other bed or tank.
  claim if succeeds and places is some(listed) {
    last records_file.read returned read
      and last closures_file.read returned by_bed
      and names_only_listed(read, by_bed, listed)
  }

  // No harvest gets a verdict if it would escape a closure by this computer's time zone.
  claim if succeeds {
    last records_file.read returned read
      and last closures_file.read returned by_bed
      and every record in read { not escapes_by_zone(record, by_bed) }
  }

  // Files that can be read are only refused for that, or if the records contradict each other.
  claim if fails {
    records_file.read failed _
      or closures_file.read failed _
      or (last records_file.read returned read and not replay.is_consistent(read))
      or (last records_file.read returned read
        and last closures_file.read returned by_bed
        and any record in read { escapes_by_zone(record, by_bed) })
  }

  var names = Spellings {}
  records = records_file.read(records_text, places, local, now, edit names) catch e {
    fail Invalid.records(e)
  }

  closures = closures_file.read(closures_text, places, local, edit names.beds) catch e {
    fail Invalid.closures(e)
  }

  harvest_offsets.expect_none_escapes(records, closures) catch e { fail Invalid.records(e) }

  Outcome { stock, shipments, history } = replay.run(records, closures) catch e {
    fail Invalid.records(Problem { line: e.line, message: e.conflict.message() })
  }

  // A list of places has already settled which names are real.
  doubts = if places is none {
    misspellings.doubts(records, closures, stock.tanks.keys())
  } else {
    SpellingDoubts {}
  }

  Findings { stock, shipments, history, lot_names: names.lots, doubts }
}

// The list has every bed and tank that the records or the closures name.
pub spec fn names_only_listed(records: [Record], closures: ByBed, listed: Places) -> Bool {
  (every record in records { listed.has_all_in(record.event) })
    and every bed, _ in closures { listed.has(:bed, bed) }
}
