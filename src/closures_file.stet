// Reads the file of closures.
import zone { Zone }
import ./closures { ByBed, Closure }
import ./names { Names }
import ./places_file { Places }
import ./restriction { Hours }
import ./sheet { Row }
import ./times

pub fn read(text: Str, places: Places?, local: Zone, edit beds: Names) -> ByBed {
  // No closure is dropped, even if its bed has others.
  claim if succeeds {
    last sheet.rows returned rows and result.values().sum(of_bed => of_bed.size) == rows.size
  }

  claim if succeeds and places is some(listed) {
    every bed, _ in result { listed.has(:bed, bed) }
  }

  var by_bed: ByBed = Map()
  for row in sheet.rows(text, ["bed", "from", "through", "purify_hours"]) {
    bed = beds.add(row.name("bed"))
    places_file.expect_listed(places, :bed, bed, row)
    by_bed.get_or_insert(bed, []).push(read_closure(row, local))
  }

  by_bed
}

fn read_closure(row: Row, local: Zone) -> Closure {
  from = times.start(row, "from", local)
  reopens = times.end(row, "through", local)
  if reopens is some(end) and end.moment <= from.moment {
    fail row.problem("the closure ends before it starts")
  }

  Closure {
    line: row.line,
    from,
    reopens,
    purify_hours: read_hours(row),
    description: describe(row),
  }
}

fn read_hours(row: Row) -> Hours? {
  text = try row.optional("purify_hours")
  if text.to_int() is some(number) and Hours.of(number) is some(hours) { return hours }
  fail row.problem("purify_hours has to be a whole number above 0, or blank if there's no remedy")
}

fn describe(row: Row) -> Text {
  from = row.required("from")
  period = if row.optional("through") is some(last) {
    "{from} through {last}"
  } else {
    "since {from}"
  }

  reason = if row.optional("reason") is some(given) { " for {given}" } else { "" }
  "closed {period}{reason} (closures line {row.line})"
}
