// Reads the file of what happened to the lots and tanks.
import zone { Zone }
import ./names { Names }
import ./places_file { Places }
import ./sheet { Row }
import ./stock { Event, Sources }
import ./times

// `offset` is the one that the time was written with, if any.
pub data Record { line: Size, time: Moment, offset: times.Offset?, event: Event }

pub spec fn is_in_order(records: [Record]) -> Bool {
  every at in 1..records.size { records[at - 1].time <= records[at].time }
}

// Each kind of row, and the columns that it may fill in.
table Kind | has_lot: Bool | has_from: Bool | has_tank: Bool {
  harvest  | true          | true           | false
  split    | true          | true           | false
  merge    | true          | true           | false
  enter    | true          | false          | true
  leave    | true          | false          | true
  start    | false         | false          | true
  stop     | false         | false          | true
  check    | false         | false          | true
  ship     | true          | false          | true
  end      | true          | false          | true
  return   | true          | false          | true
}

pub data Spellings {
  beds: Names = Names(),
  lots: Names = Names(),
  tanks: Names = Names(),
  customers: Names = Names(),
}

// Returns the records in order of time. Those with the same time stay in the file's order.
pub fn read(
  text: Str,
  places: Places?,
  local: Zone,
  now: Moment,
  edit names: Spellings,
) -> List<Record> {
  claim if succeeds { last sheet.rows returned rows and result.size == rows.size }
  claim if succeeds { is_in_order(result) }
  claim if succeeds {
    every record in result { record.time <= now }
  }

  claim if succeeds and places is some(listed) {
    every record in result { listed.has_all_in(record.event) }
  }

  var records = List<Record>()
  for row in sheet.rows(text, ["time", "event", "lot", "from", "tank"]) {
    (time, offset) = times.read(row, "time", local)

    // Using such a row could clear a lot early, and skipping it could hide a mistyped merge.
    if time > now { fail row.problem("{row.required("time")} is in the future") }

    event = read_event(row, edit names)
    if event is :harvest(_, bed) { places_file.expect_listed(places, :bed, bed, row) }
    if event.tank() is some(tank) { places_file.expect_listed(places, :tank, tank, row) }
    records.push(Record { line: row.line, time, offset, event })
  }

  records.sort_by(record => record.time)
  records
}

fn read_event(row: Row, edit names: Spellings) -> Event {
  kind = read_kind(row)
  lot = if kind.has_lot { names.lots.add(row.name("lot")) } else { "" }
  match kind {
    :harvest => :harvest(lot, names.beds.add(row.name("from")))
    :split => :split(lot, names.lots.add(row.name("from")))
    :merge => :merge(lot, read_sources(row, edit names.lots))
    :enter => :enter(lot, read_tank(row, edit names))
    :leave => :leave(lot, read_tank(row, edit names))
    :start => :start(read_tank(row, edit names))
    :stop => :stop(read_tank(row, edit names))
    :check => :check(read_tank(row, edit names))
    :ship | :return => {
      tank = read_optional_tank(row, edit names)
      (customer, amount) = (names.customers.add(row.name("customer")), row.optional("amount"))
      if kind is :ship {
        :ship(lot, tank, customer, amount)
      } else {
        :return(lot, tank, customer, amount)
      }
    }
    :end => :end(lot, read_optional_tank(row, edit names))
  }
}

fn read_tank(row: Row, edit names: Spellings) -> Text { names.tanks.add(row.name("tank")) }

fn read_optional_tank(row: Row, edit names: Spellings) -> Text? {
  if row.optional("tank") is none { none } else { read_tank(row, edit names) }
}

fn read_kind(row: Row) -> Kind {
  word = row.required("event")
  kind = Kind.from_name(word.lower_ascii()) else {
    known = Kind.all.map(listed => listed.name).join(", ")
    fail row.problem("\"{word}\" isn't an event, which is one of {known}")
  }

  // A harvest that names a tank may mean that the lot went into it, so that can't be ignored.
  for (column, is_used) in [
    ("lot", kind.has_lot),
    ("from", kind.has_from),
    ("tank", kind.has_tank),
    ("customer", kind is :ship | :return),
  ] {
    if not is_used and row.optional(column) is not none {
      fail row.problem("the {column} column has to be blank for {kind.name}")
    }
  }

  kind
}

fn read_sources(row: Row, edit lots: Names) -> Sources {
  advice = "a merge is from two or more different lots, such as A;B"
  listed = row.required("from").split(';').map(part => {
    name = part.trim()
    if name == "" { fail row.problem(advice) }
    row.expect_name("from", name)
    lots.add(name)
  })

  if Set.of(listed).size < listed.size { fail row.problem(advice) }
  Sources.of(listed) else fail row.problem(advice)
}
