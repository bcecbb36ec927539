// Reads the dates and times in a row. One with no UTC offset is on the dealer's own clocks.
import time
import zone { Zone }
import ./sheet { Row }

// How far a clock is ahead of UTC. No clock in the world is outside this range.
pub type Offset = Duration where -12h <= it <= 14h

// Reads a date with a time of day, such as 2027-01-04 06:30, and any UTC offset that it has.
pub fn read(row: Row, column: Str, local: Zone) -> (Moment, Offset?) {
  text = row.required(column)
  parsed =
    parse(text) else fail row.problem("\"{text}\" isn't a date and time such as 2027-01-04 06:30")

  // Guessing wrong by an hour could clear a lot early.
  :unique(found) = parsed.moment_in(local)
    else fail row.problem("the clocks changed at {text}, so add its UTC offset, such as -05:00")
  seconds = parsed.offset else return (found, none)

  // The parser takes the end of a span, as in 18:00-18:30, for an offset.
  offset = Offset.of(Duration.from_seconds(seconds)) else fail row.problem(
    "{text} has a UTC offset that no clock has, so write one time, not a span"
  )
  (found, offset)
}

// The library's parser would take a missing time of day for midnight.
fn parse(text: Str) -> zone.ParsedTime? {
  if text.get(13) == ':' { zone.parse_iso8601(text) } else { none }
}

// The start or the end of a period. Unless it was written with an offset, its `moment` depends on
// this computer's time zone, and `as_utc` is what that would have been in UTC.
pub data Boundary { moment: Moment, as_utc: Moment? = none }

// Returns the moment that it means to someone whose clocks are this far ahead of UTC.
pub fn Boundary.at_offset(self, ahead: Duration) -> Moment {
  if @as_utc is some(written) { written - ahead } else { @moment }
}

// Reads the start of a period, which is a time or a whole date.
pub fn start(row: Row, column: Str, local: Zone) -> Boundary {
  date = time.Date.parse(row.required(column)) else return time_boundary(row, column, local)
  day_boundary(date, local)
}

// Reads the last date or minute of a period, and returns the moment that follows it. Returns none
// if the period doesn't end.
pub fn end(row: Row, column: Str, local: Zone) -> Boundary? {
  text = try row.optional(column)
  if time.Date.parse(text) is some(date) { return day_boundary(try date.plus_days(1), local) }

  // A spreadsheet may save a date that way, and the rest of that day would then be lost.
  if is_written_at_0000(text) {
    fail row.problem(
      "{column} {text} could mean that day or that minute, "
        + "so write the last closed day alone, or with 23:59"
    )
  }

  last = time_boundary(row, column, local)
  Boundary { moment: next_minute(last.moment), as_utc: last.as_utc.map(next_minute) }
}

const after_date = ascii_set(" Tt")

// This goes by the text, since 24:00 is parsed as 00:00 too, and that leaves no doubt.
fn is_written_at_0000(text: Str) -> Bool {
  if parse(text) is none { return false }

  clock = text.split_in(after_date)[1]
  clock.starts_with(if clock.get(2) == ':' { "00:00" } else { "00" })
}

fn day_boundary(date: time.Date, local: Zone) -> Boundary {
  Boundary { moment: local.start_of_day(date), as_utc: date.start_of_day() }
}

fn time_boundary(row: Row, column: Str, local: Zone) -> Boundary {
  (moment, offset) = read(row, column, local)
  if offset is not none { return Boundary { moment } }

  (as_utc, _) = read(row, column, Zone.new_utc())
  Boundary { moment, as_utc }
}

fn next_minute(after: Moment) -> Moment { after.round_down(1m) + 1m }
