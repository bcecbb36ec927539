import server/scenarios { CommandResult, run_command }
import ./commands { rain_closure, refusal, with_example, write_closures, write_records }

fn eastern() -> Zone {
  zone.parse_posix("EST5EDT,M3.2.0,M11.1.0") else panic("that's a zone")
}

fn row(cell: Str) -> Row { Row { line: 2, cells: Map.of_pairs([("at", "{cell}")]) } }
fn utc(text: Str) -> Moment { time.parse("{text}:00Z") else panic("that's a time") }
fn local(text: Str) -> Moment { read(row(text), "at", eastern()).0 }
fn offset_of(text: Str) -> Duration? { read(row(text), "at", eastern()).1 }

test "a time is local unless it has an offset" {
  text =
    each("2027-01-04 06:30", "2027-01-04T06:30:00", "2027-01-04 11:30Z", "2027-01-04 12:30 +01:00")
  expect local(text) == utc("2027-01-04T11:30")
}

test "the hour that the clocks skip isn't counted" {
  expect local("2026-03-08 12:00") - local("2026-03-07 12:00") == 23h
}

test "a time that's missing, impossible or ambiguous is refused" {
  expect local(
    each(
      "2027-01-04",
      "2027-01-04 06",
      "2027-02-30 06:00",
      "1/4/27 06:00",
      "2026-03-08 02:30",
      "2026-11-01 01:30",
    )
  ) fails sheet.Problem { line: 2, .. }
  expect local("2026-11-01 01:30-05:00") == utc("2026-11-01T06:30")
}

test "a period includes the whole of its last date or minute" {
  expect start(row("2027-01-04"), "at", eastern()).moment == utc("2027-01-04T05:00")
  expect end(row("2027-01-04"), "at", eastern())?.moment == utc("2027-01-05T05:00")
  expect end(row("2027-01-04 06:30"), "at", eastern())?.moment == utc("2027-01-04T11:31")
  expect end(row("9999-12-31"), "at", eastern()) is none
}

test "a period may start at 00:00 or end at 24:00, but not end at 00:00" {
  midnight = utc("2027-01-04T05:00")
  expect start(row("2027-01-04 00:00:00"), "at", eastern()).moment == midnight
  expect end(row("2027-01-03 24:00"), "at", eastern())?.moment == midnight + 1m

  cell = each("2027-01-04 00:00", "2027-01-04 00:00:60", "2027004T00-05:00")
  expect end(row(cell), "at", eastern()) fails sheet.Problem { line: 2, message }
    and message.ends_with("or with 23:59")
}

test "a time has an offset only if one is written" {
  expect offset_of("2027-01-04 06:30{each("Z", "z", "+00:00", "-00:00")}") == 0h
  expect offset_of("2027-01-04 06:30{each("-08:00", " -08:00", "-0800", "-08")}") == -8h
  expect offset_of("2027-01-04 06:30") is none
}

test "an offset in any form is read if some clock could have it, and otherwise refused" {
  (sign, gap, colon) = (each("+", "-"), each("", " "), each(":", ""))
  for minutes in 0..24 * 60 {
    hours = "2027-01-04 12:00{gap}{sign}{(minutes / 60).zero_pad(2)}"
    var cells: List<Text> = ["{hours}{colon}{(minutes % 60).zero_pad(2)}"]
    if minutes % 60 == 0 { cells.push(hours) }

    ahead = if sign == "+" { minutes } else { -minutes }
    meant = utc("2027-01-04T12:00") - 1m * ahead
    for cell in cells {
      if -720 <= ahead <= 840 {
        expect local(cell) == meant and start(row(cell), "at", eastern()).moment == meant
        expect end(row(cell), "at", eastern())?.moment == meant + 1m
      } else {
        expect local(cell) fails sheet.Problem { line: 2, message } and message.contains("one time")
        expect start(row(cell), "at", eastern()) fails sheet.Problem { line: 2, .. }
        expect end(row(cell), "at", eastern()) fails sheet.Problem { line: 2, .. }
      }
    }
  }
}

test "a period's end can be read at another offset, unless it has its own" {
  (cell, expected) = each(
    ("2026-03-08", "2026-03-09T08:00"),
    ("2026-03-08 01:59", "2026-03-08T10:00"),  // the last minute before the clocks change
    ("2026-03-08 06:30:45", "2026-03-08T14:31"),
    ("2026-03-08 06:30+01:00", "2026-03-08T05:31"),
  )

  expect end(row(cell), "at", eastern())?.at_offset(-8h) == utc(expected)
}

test "a closure through 00:00 gives no verdicts" with scenarios {
  with_example(() => {
    write_records("2026-11-06 06:00,harvest,A,North Cove,")
    write_closures("""
      East Bar,2026-11-02 00:00:00,2026-11-06,44
      North Cove,2026-11-02 00:00:00,2026-11-06 00:00:00,
      """)

    expect run_command("records closures --brief") == refusal(
      1,
      "closures:3: through 2026-11-06 00:00:00 could mean that day or that minute, "
        + "so write the last closed day alone, or with 23:59",
    )
  })
}

test "a span of time in a record or a closure gives no verdicts" with scenarios {
  advice = "has a UTC offset that no clock has, so write one time, not a span"
  with_example(() => {
    write_closures(rain_closure)
    write_records("""
      2026-11-03 06:00,harvest,A,North Cove,,,
      2026-11-03 08:00,start,,,T1,,
      2026-11-03 08:00,enter,A,,T1,,
      2026-11-04 18:00-18:30,stop,,,T1,,
      2026-11-05 10:00,ship,A,,T1,Pier 9,
      """)
    expect run_command("records closures --recall --brief")
      == refusal(1, "records:5: 2026-11-04 18:00-18:30 {advice}")

    write_closures("North Cove,2026-11-02 11:30-12:01,,")
    write_records("2026-11-02 14:00,harvest,A,North Cove,")
    expect run_command("records closures --brief")
      == refusal(1, "closures:2: 2026-11-02 11:30-12:01 {advice}")
  })
}

test "times and names that are only just allowed get their verdicts" with scenarios {
  summary = """
    LOT  VERDICT  TANK  NOTE
    A    barred   -
    Б    barred   -
    E    barred   -
    7    barred   -
    #8   cleared  -

    1 cleared, 0 held, 4 barred

    """

  with_example(() => {
    write_closures("North Cove,2026-11-02 00:00:00,2026-11-06 00:01,")
    write_records("""
      2026-11-02 00:00,harvest,A,North Cove,
      2026-11-03 06:00-12:00,harvest,Б,North Cove,
      2026-11-05 06:00+14:00,harvest,E,North Cove,
      2026-11-06 00:01,harvest,7,North Cove,
      2026-11-06 00:02,harvest,#8,North Cove,
      """)

    expect run_command("records closures --brief") == CommandResult { stdout: summary }
  })
}
