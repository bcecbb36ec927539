// Reads the dates and times in a row. One with no UTC offset is on the dealer's own clocks.
import time
import zone { Zone }
import ./sheet { Row }

// Reads a date with a time of day, such as 2027-01-04 06:30.
pub fn moment(row: Row, column: Str, local: Zone) -> Moment {
  text = row.required(column)
  parsed =
    parse(text) else fail row.problem("\"{text}\" isn't a date and time such as 2027-01-04 06:30")

  // Guessing wrong by an hour could clear a lot early.
  :unique(found) = parsed.moment_in(local)
    else fail row.problem("the clocks changed at {text}, so add its UTC offset, such as -05:00")
  found
}

// The library's parser would take a missing time of day for midnight.
fn parse(text: Str) -> zone.ParsedTime? {
  if text.get(13) == ':' { zone.parse_iso8601(text) } else { none }
}

// Reads the start of a period, which is a time or a whole date.
pub fn start(row: Row, column: Str, local: Zone) -> Moment {
  date = time.Date.parse(row.required(column)) else return moment(row, column, local)
  local.start_of_day(date)
}

// Reads the last date or minute of a period, and returns the moment that follows it. Returns none
// if the period doesn't end.
pub fn end(row: Row, column: Str, local: Zone) -> Moment? {
  date = time.Date.parse(try row.optional(column))
    else return moment(row, column, local).round_down(1m) + 1m
  local.start_of_day(try date.plus_days(1))
}
