// Words the findings for the dealer.
import unicode
import ./restriction { Restriction }
import ./stock { Stock }
import ./tracing { Findings }

// Returns one line for each lot that still exists, and then the totals.
pub fn summary(findings: Findings) -> Text {
  var rows: List<List<Text>> = [["LOT", "VERDICT", "TANK", "NEEDS"]]
  var cleared = 0, held = 0, barred = 0
  for lot, _ in findings.stock.lots {
    restriction = findings.stock.restriction_of(lot) else continue
    rows.push(summary_row(findings.stock, lot, restriction))
    match restriction {
      :cleared => cleared += 1
      :held(_) => held += 1
      :barred => barred += 1
    }
  }

  totals = "{cleared} cleared, {held} held, {barred} barred"
  "{unicode.format_table(rows, [])}\n{totals}\n{spelling_warning(findings)}"
}

fn summary_row(stock: Stock, lot: Str, restriction: Restriction) -> List<Text> {
  needs = if restriction is :held(hours) { "{hours} h of purification" } else { "" }
  [lot, restriction.verdict(), stock.tank_of(lot) else "-", needs]
}

fn spelling_warning(findings: Findings) -> Text {
  if findings.unharvested_beds.is_empty() { return "" }
  beds = findings.unharvested_beds.join("; ")
  "No harvest is from these closed beds, so check how they're spelled: {beds}\n"
}
