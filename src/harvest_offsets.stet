// Refuses a harvest that would escape a closure only because of this computer's time zone.
import ./closures { ByBed }
import ./records_file { Record }
import ./sheet { Problem }

// It's a harvest that a closure of its bed misses, but would cover at the harvest's own offset.
pub spec fn escapes_by_zone(record: Record, closures: ByBed) -> Bool {
  record.event is :harvest(_, bed)
    and record.offset is some(offset)
    and closures.get(bed) is some(of_bed)
    and any closure in of_bed {
      closure.covers_at_offset(record.time, offset) and not closure.covers(record.time)
    }
}

// The files don't say whose day a closure's date is, so a harvest that turns on that is refused.
// Another closure that covers it is no excuse, since that one may be less strict.
pub fn expect_none_escapes(records: [Record], closures: ByBed) {
  claim fails == any record in records { escapes_by_zone(record, closures) }

  for record in records {
    :harvest(_, bed) = record.event else continue
    offset = record.offset else continue
    for closure in closures.get(bed) else [] {
      if closure.covers_at_offset(record.time, offset) and not closure.covers(record.time) {
        fail Problem {
          line: record.line,
          message: "closures line {closure.line} covers this harvest at the harvest's own offset, "
            + "but not in this computer's time zone, so set TZ to the beds' time zone, "
            + "or write the closure with times and offsets",
        }
      }
    }
  }
}
