// The times and the text of files that tests on any subject start from.

pub fn hour(n: Int) -> Moment { Moment.epoch() + 1h * n }

const record_columns: List<Str> = ["time", "event", "lot", "from", "tank", "customer", "amount"]

// The header has `customer` and `amount` only if the first row has cells for them.
pub fn records_text(rows: Str) -> Text {
  (first_row, _) = rows.cut('\n')
  width = max(first_row.count(",") + 1, 5)
  "{record_columns.first_items(width).join(",")}\n{rows}"
}

// Gives a record all seven columns, by leaving blank any that are missing at the end.
pub fn padded_row(cells: Str) -> Text { "{cells}{",".repeat(6 - cells.count(","))}\n" }

// The header has `reason` only if the first row has a cell for it.
pub fn closures_text(rows: Str) -> Text {
  (first_row, _) = rows.cut('\n')
  "bed,from,through,purify_hours{if first_row.count(",") > 3 { ",reason" } else { "" }}\n{rows}"
}
