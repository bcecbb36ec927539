// Words the findings for the dealer.
import unicode
import zone { Zone }
import ./history { Note }
import ./lineage
import ./misspellings { SpellingDoubts }
import ./note_words
import ./restriction { Hours, Restriction }
import ./shipments { Shipment }
import ./stock { Stock }
import ./tracing { Findings }

// Returns one line for each of these lots, and then the totals.
pub fn summary(findings: Findings, lots: [Text]) -> Text {
  // Each lot gets a row, with its own verdict.
  claim before unicode.format_table(rows, _) {
    rows.size == lots.size + 1 and every at, lot in lots {
      rows[at + 1].get(0) == lot and rows[at + 1].get(1) == word_for(findings.stock, lot)
    }
  }

  var rows: List<List<Text>> = [["LOT", "VERDICT", "TANK", "NOTE"]]
  for lot in lots { rows.push(summary_row(findings, lot)) }

  warnings = recall_warning(findings.shipments) + spelling_warnings(findings.doubts)
  "{unicode.format_table(rows, [])}\n{totals(findings.stock, lots)}\n{warnings}"
}

fn recall_warning(shipped: [Shipment]) -> Text {
  count = shipped.count(shipment => shipment.is_to_recall())
  if count == 0 { "" } else { "Shipments to recall: {count}. List them with --recall.\n" }
}

// Returns one line for each of these shipments, and then their count.
pub fn recall_list(findings: Findings, recalled: [Shipment], local: Zone) -> Text {
  // Each shipment gets a row, with its own customer, lot and verdict.
  claim before unicode.format_table(rows, _) {
    rows.size == recalled.size + 1
      and every at, shipment in recalled { is_row_for(rows[at + 1], shipment) }
  }

  var rows: List<List<Text>> = [["CUSTOMER", "SHIPPED", "LOT", "VERDICT", "AMOUNT"]]
  for shipment in recalled { rows.push(recall_row(shipment, local)) }

  count = "{recalled.size} of {findings.shipments.size} shipments to recall"
  "{unicode.format_table(rows, [])}\n{count}\n{spelling_warnings(findings.doubts)}"
}

spec fn is_row_for(row: [Text], shipment: Shipment) -> Bool {
  row.get(0) == shipment.customer
    and row.get(2) == shipment.lot
    and row.get(3) == word_for_verdict(shipment.restriction)
}

fn recall_row(shipment: Shipment, local: Zone) -> List<Text> {
  claim is_row_for(result, shipment)

  (time, verdict) = (time_text(shipment.time, local), shipment.restriction.verdict())
  [shipment.customer, time, shipment.lot, verdict, shipment.amount else "-"]
}

// The word that a dealer has to see for a lot. One that's merged away or ended has no verdict.
spec fn word_for(stock: Stock, lot: Str) -> Str {
  if stock.restriction_of(lot) is some(verdict) { word_for_verdict(verdict) } else { "-" }
}

spec fn word_for_verdict(verdict: Restriction) -> Str {
  match verdict {
    :cleared => "cleared"
    :held(_) => "held"
    :barred => "barred"
  }
}

spec fn count_with(stock: Stock, lots: [Text], word: Str) -> Int {
  lots.count(lot => word_for(stock, lot) == word)
}

fn totals(stock: Stock, lots: [Text]) -> Text {
  spec cleared_count = count_with(stock, lots, "cleared")
  spec held_count = count_with(stock, lots, "held")
  spec barred_count = count_with(stock, lots, "barred")
  claim result == "{cleared_count} cleared, {held_count} held, {barred_count} barred"

  cleared = lots.count(lot => stock.restriction_of(lot) is some(:cleared))
  held = lots.count(lot => stock.restriction_of(lot) is some(:held(_)))
  barred = lots.count(lot => stock.restriction_of(lot) is some(:barred))
  "{cleared} cleared, {held} held, {barred} barred"
}

internal fn summary_row(findings: Findings, lot: Str) -> List<Text> {
  claim result.size == 4 and result[0] == lot and result[1] == word_for(findings.stock, lot)

  if findings.stock.lots[lot] is :merged(into) { return [lot, "-", "-", "merged into {into}"] }
  if findings.stock.lots[lot] is :ended { return [lot, "-", "-", "ended"] }

  restriction = findings.stock.restriction_of(lot) else panic("a lot that's in stock has a verdict")
  note = if restriction is :held(hours) { "needs {needs(findings, lot, hours)}" } else { "" }
  [lot, restriction.verdict(), findings.stock.tank_of(lot) else "-", note]
}

// Says what would clear a held lot.
internal fn needs(findings: Findings, lot: Str, hours: Hours) -> Text {
  (some(tank), some(since)) = (findings.stock.tank_of(lot), findings.stock.purifying_since(lot))
    else return "{hours} h of purification"

  until = findings.history.shown_until[tank]
  if findings.stock.tanks[tank].is_finished_with(lot, until) {
    "to leave the lots that haven't had their {hours} h"
  } else {
    "{hours} h of purification, with {note_words.elapsed(until - since)} on record so far"
  }
}

fn spelling_warnings(doubts: SpellingDoubts) -> Text {
  var warnings = ""
  if not doubts.unharvested_beds.is_empty() {
    beds = doubts.unharvested_beds.join("; ")
    warnings.add("No harvest is from these closed beds, so check how they're spelled: {beds}\n")
  }

  for pair in doubts.bed_lookalikes {
    warnings.add("Closures of {pair.name} don't reach harvests from {pair.other}, ")
    warnings.add("so check that these are two beds.\n")
  }

  for pair in doubts.tank_lookalikes {
    warnings.add("Lots in {pair.name} don't share water with lots in {pair.other}, ")
    warnings.add("so check that these are two tanks.\n")
  }

  warnings
}

// Returns the lot's verdict, and what happened to it under its own name.
pub fn lot_history(findings: Findings, lot: Str, local: Zone) -> Text {
  rows = lineage.own_notes(findings.history, lot).map(note => note_row(note, local))
  "{heading(findings, lot)}{indented_table(rows)}"
}

// Returns the lot's verdict, and the notes of its ancestors and of the lots that made it stricter.
pub fn lot_lineage(findings: Findings, lot: Str, local: Zone) -> Text {
  // The lot that this one went into has these notes in its own lineage.
  if findings.stock.lots[lot] is :merged(_) { return heading(findings, lot) }

  "{heading(findings, lot)}{lineage_table(lineage.of_lot(findings.history, lot), local)}"
}

// Returns why a shipment is to be recalled, and all that led up to it.
pub fn explanation(findings: Findings, shipment: Shipment, local: Zone) -> Text {
  (lot, customer, verdict) = (shipment.lot, shipment.customer, shipment.restriction.verdict())
  cause = cause_in(findings.history.departures[shipment.line].note)
  "The shipment from {lot} to {customer} at {time_text(shipment.time, local)} was {verdict}, "
    + "because {cause}.\n{lineage_table(lineage.of_shipment(findings.history, shipment), local)}"
}

fn lineage_table(notes: [(Text, Note)], local: Zone) -> Text {
  rows = notes.map(((about, note)) => {
    var row = note_row(note, local)
    row.insert(2, about)
    row
  })

  indented_table(rows)
}

internal fn heading(findings: Findings, lot: Str) -> Text {
  claim if findings.stock.has(lot) {
    result.starts_with("{lot} is {word_for(findings.stock, lot)}")
  }

  if findings.stock.lots[lot] is :merged(into) { return "{lot} was merged into {into}.\n" }
  if findings.stock.lots[lot] is :ended { return "{lot} has ended.\n" }

  latest = findings.history.latest(lot)
  match findings.stock.restriction_of(lot) else panic("a lot that's in stock has a verdict") {
    :cleared => "{lot} is cleared.\n"
    :held(hours) =>
      "{lot} is held, because {cause_in(latest)}.\nIt needs {needs(findings, lot, hours)}.\n"
    :barred => "{lot} is barred, because {cause_in(latest)}.\n"
  }
}

fn cause_in(note: Note) -> Str {
  cause = note.cause else panic("every restriction has a cause")
  cause.value
}

fn note_row(note: Note, local: Zone) -> List<Text> {
  state: Text = if note.restriction is :held(hours) {
    "held {hours} h"
  } else {
    note.restriction.verdict()
  }

  [time_text(note.time, local), "line {note.line}", state, note.text]
}

fn time_text(time: Moment, local: Zone) -> Text { local.format("%F %H:%M %Z", time) }

fn indented_table(rows: [List<Text>]) -> Text {
  unicode.format_table(rows, []).lines().map(line => "  {line}\n").join("")
}
