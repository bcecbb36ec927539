// Picks out the notes that a report shows for a lot or a shipment.
import ./history { History, Note, Past }
import ./shipments { Shipment }

// Returns the lot's own notes and side notes, in order.
pub fn own_notes(history: History, lot: Str) -> List<read Note> {
  own = history.lots[lot]
  var found = List<read Note>()
  for note in own.notes { found.push(note) }
  for note in own.side_notes { found.push(note) }
  found.sort_by(note => note.order)
  found
}

// Returns the lot, and all that were merged into it, directly or not.
pub fn with_absorbed(history: History, lot: Str) -> List<Text> {
  var found: List<Text> = [lot], done = 0
  while done < found.size {
    found.extend(history.lots[found[done]].absorbed)
    done += 1
  }

  found
}

// Returns the lot's notes and all that led up to them, in order, each with the lot that it's about.
// The side notes among them are its own, and those of the lots that were merged into it.
pub fn of_lot(history: History, lot: Str) -> List<(Text, Note)> {
  var found = notes_behind(history, Past { lot, note_count: history.lots[lot].notes.size })
  for shipper in with_absorbed(history, lot) {
    for note in history.lots[shipper].side_notes { found.push((shipper, note)) }
  }

  found.sort_by(((_, note)) => note.order)
  found
}

// Returns the same for a shipment to recall, as far as the moment that it left.
pub fn of_shipment(history: History, shipment: Shipment) -> List<(Text, Note)> {
  departure = history.departures[shipment.line]
  var found = notes_behind(history, departure.past)
  found.sort_by(((_, note)) => note.order)
  found.push((shipment.lot, departure.note))
  found
}

fn notes_behind(history: History, start: Past) -> List<(Text, Note)> {
  var found = List<(Text, Note)>(), taken = Map<Text, Size>()
  var pending: List<Past> = [start]
  while pending.pop() is some(past) {
    edit count = taken.get_or_insert(past.lot, 0)
    while count < past.note_count {
      note = history.lots[past.lot].notes[count]
      found.push((past.lot, note))
      pending.extend(note.sources)
      count += 1
    }
  }

  found
}
