import ./fixtures { hour, records_text }

// Reads the rows at noon on the first day of 1970.
fn read_rows(rows: Str) -> List<Record> {
  var names = Spellings {}
  read(records_text(rows), none, Zone.new_utc(), hour(12), edit names)
}

test "each kind of event is read, with one spelling for each name" {
  records = read_rows("""
    1970-01-01 01:00,Harvest,A,Cove,
    1970-01-01 02:00,split,B,a,
    1970-01-01 03:00,merge,C,a; b,
    1970-01-01 04:00,start,,,T1
    1970-01-01 05:00,enter,c,,t1
    1970-01-01 06:00,check,,,t1
    1970-01-01 07:00,leave,c,,t1
    1970-01-01 12:00,stop,,,t1
    """)

  expect records[0]
    == Record { line: 2, time: Moment.epoch() + 1h, offset: none, event: :harvest("A", "Cove") }
  expect records[1..].map(record => record.event) == [
    :split("B", "A"),
    :merge("C", ["A", "B"]),
    :start("T1"),
    :enter("C", "T1"),
    :check("T1"),
    :leave("C", "T1"),
    :stop("T1"),
  ]
}

test "records are put in order of time, and ties keep the file's order" {
  records = read_rows("""
    1970-01-01 02:00,leave,A,,T1
    1970-01-01 02:00,enter,A,,T2
    1970-01-01 01:00,enter,A,,T1
    """)

  expect records.map(record => record.line) == [4, 2, 3]
}

test "a record that can't be understood is refused" {
  cells = each(
    "sell,A,,",
    "ship,A,,",
    "harvest,,Cove,",
    "harvest,A,,",
    "harvest,A,Cove,T1",
    "harvest,A,Cove;Flats,",
    "split,B;C,A,",
    "merge,C,A,",
    "merge,C,A;a,",
    "merge,C,A;,",
    "enter,A,,",
    "enter,A,T1,T2",
    "stop,A,,T1",
    "end,,,",
    "end,A,B,",
    "end,A,,T1;T2",
  )

  expect read_rows("1970-01-01 01:00,{cells}") fails sheet.Problem { line: 2, .. }
}

expect read_rows("1970-01-01 12:01,check,,,T1") fails sheet.Problem {
  line: 2,
  message: "1970-01-01 12:01 is in the future",
}

test "a customer is spelled as on its first row, and an amount matters only to a shipment" {
  rows = """
    1970-01-01 02:00,ship,A,,T1,Tom's Bar,3 bags; iced
    1970-01-01 01:00,Ship,a,,,tom’s  BAR,
    1970-01-01 03:00,end,a,,t1,,2 bags
    1970-01-01 03:00,end,B,,,,
    """

  expect read_rows(rows).map(record => record.event) == [
    :ship("A", none, "Tom's Bar", none),
    :ship("A", "T1", "Tom's Bar", "3 bags; iced"),
    :end("A", "T1"),
    :end("B", none),
  ]
  expect read_rows("1970-01-01 01:00,ship,A,,,Inn")[0].event == :ship("A", none, "Inn", none)
}

test "a return has the cells of a shipment" {
  rows = """
    1970-01-01 01:00,Return,A,,T1,Tom's Bar,3 bags; iced
    1970-01-01 02:00,return,a,,,tom’s  BAR,
    """

  expect read_rows(rows).map(record => record.event)
    == [:return("A", "T1", "Tom's Bar", "3 bags; iced"), :return("A", none, "Tom's Bar", none)]
}

expect read_rows("1970-01-01 01:00,sell,A,,") fails sheet.Problem {
  line: 2,
  message: "\"sell\" isn't an event, which is one of harvest, split, merge, enter, leave, start, stop, check, ship, end, return",
}

test "a shipment or a return has one customer, and no other row has any" {
  cells = each(
    "ship,A,,,",
    "ship,A,,,Inn;Pier",
    "ship,A,B,,Inn",
    "ship,,,,Inn",
    "return,A,,,",
    "return,A,,,Inn;Pier",
    "return,A,B,,Inn",
    "return,,,,Inn",
    "end,A,,,Inn",
    "harvest,A,Cove,,Inn",
    "leave,A,,T1,Inn",
  )

  expect read_rows("1970-01-01 01:00,{cells}") fails sheet.Problem { line: 2, .. }
}

test "each column is required, optional or blank, just as the table says" {
  kind = each(Kind.all)
  uses = [kind.lot, kind.from, kind.tank, kind.customer]
  names = ["C", if kind is :merge { "A;B" } else { "A" }, "T1", "Inn"]
  for changed, use in uses {
    for is_filled in [true, false] {
      cells = List.filled_by(4, at => {
        has_name = if at == changed { is_filled } else { uses[at] is :required }
        if has_name { names[at] } else { "" }
      })

      row = "1970-01-01 01:00,{kind.name},{cells.join(",")}"
      if use is :optional or is_filled == (use is :required) {
        expect read_rows(row) succeeds
      } else {
        expect read_rows(row) fails sheet.Problem { line: 2, .. }
      }
    }
  }
}

test "of a row's mistakes, a cell that has to be blank comes first, and then the leftmost" {
  (cells, expected) = each(
    ("ship,?,A,,", "the from column has to be blank for ship"),
    ("enter,?,,,", "the name ? in the lot column has no letter or digit, so write it out"),
    ("return,A,,T1;T2,", "the tank column takes one name, with no semicolon"),
  )

  expect read_rows("1970-01-01 01:00,{cells}") fails sheet.Problem { line: 2, message }
    and message == expected
}
