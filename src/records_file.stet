// Reads the file of what happened to the lots and tanks.
import zone { Zone }
import ./names { Names }
import ./places_file { Places }
import ./sheet { Row }
import ./stock { Event, Sources }
import ./times

// `offset` is the one that the time was written with, if any.
pub data Record { line: Size, time: Moment, offset: times.Offset?, event: Event }

pub spec fn is_in_order(records: [Record]) -> Bool {
  every at in 1..records.size { records[at - 1].time <= records[at].time }
}

// How an event uses a column.
type Use = blank | optional | required

// Each kind of row, and its columns. Any row may have an amount, but only a ship's or a return's is
// read.
table Kind | lot: Use  | from: Use | tank: Use | customer: Use {
  harvest  | :required | :required | :blank    | :blank
  split    | :required | :required | :blank    | :blank
  merge    | :required | :required | :blank    | :blank
  enter    | :required | :blank    | :required | :blank
  leave    | :required | :blank    | :required | :blank
  start    | :blank    | :blank    | :required | :blank
  stop     | :blank    | :blank    | :required | :blank
  check    | :blank    | :blank    | :required | :blank
  ship     | :required | :blank    | :optional | :required
  end      | :required | :blank    | :optional | :blank
  return   | :required | :blank    | :optional | :required
}

pub data Spellings {
  beds: Names = Names(),
  lots: Names = Names(),
  tanks: Names = Names(),
  customers: Names = Names(),
}

// Returns the records in order of time. Those with the same time stay in the file's order.
pub fn read(
  text: Str,
  places: Places?,
  local: Zone,
  now: Moment,
  edit names: Spellings,
) -> List<Record> {
  claim if succeeds { last sheet.rows returned rows and result.size == rows.size }
  claim if succeeds { is_in_order(result) }
  claim if succeeds {
    every record in result { record.time <= now }
  }

  claim if succeeds and places is some(listed) {
    every record in result { listed.has_all_in(record.event) }
  }

  var records = List<Record>()
  for row in sheet.rows(text, ["time", "event", "lot", "from", "tank"]) {
    (time, offset) = times.read(row, "time", local)

    // Using such a row could clear a lot early, and skipping it could hide a mistyped merge.
    if time > now { fail row.problem("{row.required("time")} is in the future") }

    event = read_event(row, edit names)
    if event is :harvest(_, bed) { places_file.expect_listed(places, :bed, bed, row) }
    if event.tank() is some(tank) { places_file.expect_listed(places, :tank, tank, row) }
    records.push(Record { line: row.line, time, offset, event })
  }

  records.sort_by(record => record.time)
  records
}

fn read_event(row: Row, edit names: Spellings) -> Event {
  kind = read_kind(row)
  expect_unused_blank(row, kind)

  lot = read_name(row, "lot", kind.lot, edit names.lots)
  tank = read_name(row, "tank", kind.tank, edit names.tanks)
  customer = read_name(row, "customer", kind.customer, edit names.customers)
  match kind {
    :harvest => :harvest(given(lot), names.beds.add(row.name("from")))
    :split => :split(given(lot), names.lots.add(row.name("from")))
    :merge => :merge(given(lot), read_sources(row, edit names.lots))
    :enter => :enter(given(lot), given(tank))
    :leave => :leave(given(lot), given(tank))
    :start => :start(given(tank))
    :stop => :stop(given(tank))
    :check => :check(given(tank))
    :ship => :ship(given(lot), tank, given(customer), row.optional("amount"))
    :end => :end(given(lot), tank)
    :return => :return(given(lot), tank, given(customer), row.optional("amount"))
  }
}

fn read_kind(row: Row) -> Kind {
  word = row.required("event")
  Kind.from_name(word.lower_ascii()) else {
    known = Kind.all.map(listed => listed.name).join(", ")
    fail row.problem("\"{word}\" isn't an event, which is one of {known}")
  }
}

// A harvest that names a tank may mean that the lot went into it, so that can't be ignored.
fn expect_unused_blank(row: Row, kind: Kind) {
  for (column, use) in [
    ("lot", kind.lot),
    ("from", kind.from),
    ("tank", kind.tank),
    ("customer", kind.customer),
  ] {
    if use is :blank and row.optional(column) is not none {
      fail row.problem("the {column} column has to be blank for {kind.name}")
    }
  }
}

fn read_name(row: Row, column: Str, use: Use, edit names: Names) -> Text? {
  claim if succeeds and use is :required { result is not none }

  if use is :blank or (use is :optional and row.optional(column) is none) { return none }
  names.add(row.name(column))
}

// The proof of each call shows that the table requires all that its event can't do without.
fn given(take name: Text?) -> Text {
  proved require name is not none

  name else panic("the table requires this column")
}

fn read_sources(row: Row, edit lots: Names) -> Sources {
  advice = "a merge is from two or more different lots, such as A;B"
  listed = row.required("from").split(';').map(part => {
    name = part.trim()
    if name == "" { fail row.problem(advice) }
    row.expect_name("from", name)
    lots.add(name)
  })

  if Set.of(listed).size < listed.size { fail row.problem(advice) }
  Sources.of(listed) else fail row.problem(advice)
}
