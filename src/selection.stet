// Chooses the lots that a report is about.
import ./lineage
import ./sheet
import ./tracing { Findings }

// The name is as it was asked for.
pub data UnknownLot { name: Text }

// Returns the lots that were asked for, each followed by those that it went on to be merged into.
// If none was asked for, returns the current ones.
pub fn chosen_lots(findings: Findings, asked: [Text]) -> List<Text> {
  if asked.is_empty() { return current_lots(findings) }

  var lots = Set<Text>()
  for name in asked {
    var lot: Text = findings.lot_names.find(sheet.tidy(name)) else fail UnknownLot { name }
    lots.add(lot)
    while findings.stock.lots[lot] is :merged(into) {
      lot = into
      lots.add(lot)
    }
  }

  lots.keys()
}

// Returns every lot but those that have ended, and those that were merged into them.
pub fn current_lots(findings: Findings) -> List<Text> {
  var gone = Set<Text>()
  for lot, place in findings.stock.lots {
    if place is :ended { gone.extend(lineage.with_absorbed(findings.history, lot)) }
  }

  var lots = findings.stock.lots.keys()
  lots.retain(lot => not gone.has(lot))
  lots
}
