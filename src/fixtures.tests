// The times, files and findings that tests on any subject start from.
import zone { Zone }
import ./tracing { Findings }

pub fn hour(n: Int) -> Moment { Moment.epoch() + 1h * n }

const record_columns: List<Str> = ["time", "event", "lot", "from", "tank", "customer", "amount"]

// The header has `customer` and `amount` only if the first row has cells for them.
pub fn records_text(rows: Str) -> Text {
  (first_row, _) = rows.cut('\n')
  width = max(first_row.count(",") + 1, 5)
  "{record_columns.first_items(width).join(",")}\n{rows}"
}

// Gives a record all seven columns, by leaving blank any that are missing at the end.
pub fn padded_row(cells: Str) -> Text { "{cells}{",".repeat(6 - cells.count(","))}\n" }

// The header has `reason` only if the first row has a cell for it.
pub fn closures_text(rows: Str) -> Text {
  (first_row, _) = rows.cut('\n')
  "bed,from,through,purify_hours{if first_row.count(",") > 3 { ",reason" } else { "" }}\n{rows}"
}

// Traces rows whose times are in January 1970, and begin with the day. Lots a and b need 44 hours,
// lot good needs none, and lot bad is barred.
pub fn findings_of(rows: [Str]) -> Findings {
  harvests = [
    "01 00:00,harvest,a,Cove,",
    "01 00:00,harvest,b,Cove,",
    "01 00:00,harvest,good,Bar,",
    "01 00:00,harvest,bad,Flats,",
  ]

  records = records_text((harvests + rows).map(row => padded_row("1970-01-{row}")).join(""))
  closures = closures_text("Cove,1970-01-01,,44\nFlats,1970-01-01,,\n")
  tracing.trace(records, closures, none, Zone.new_utc(), hour(1000))
}

pub fn notes_after_harvest(findings: Findings, lot: Str) -> List<Text> {
  findings.history.lots[lot].notes[1..].map(note => note.text)
}
