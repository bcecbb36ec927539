// Keeps each lot's notes, and carries the cause of a restriction along with them. The narrator adds
// the notes, and lineage.stet reads them back.
import ./records_file { Record }
import ./restriction { Restriction }

// A lot's history as far as one point, which is its first `note_count` notes.
pub data Past { lot: Text, note_count: Size }

// Names the harvest and the closure behind a restriction. All the notes that it reaches share it.
pub type Cause = Frozen<Text>

// `restriction` is the lot's own, once this has happened, and it has a `cause` unless it's cleared.
// `sources` are where it took oysters or a restriction from, and `order` is the note's place among
// those of all lots.
pub data Note {
  order: Int,
  line: Size,
  time: Moment,
  restriction: Restriction,
  cause: Cause?,
  text: Text,
  sources: List<Past>,
}

// `side_notes` are the lot's shipments, and the returns that changed nothing. They're kept apart
// from its `notes`, so that they aren't repeated in the trace of all that comes from it later.
// `absorbed` are the lots that were merged straight into it.
pub data LotHistory {
  notes: List<Note> = [],
  side_notes: List<Note> = [],
  ends_with_restart: Bool = false,
  absorbed: List<Text> = [],
}

// A shipment's note, and its lot's past as it was when it left.
pub data Departure { note: Note, past: Past }

// `shown_until` has the time of each tank's latest record. `departures` are those of the shipments
// to recall, by their lines.
pub type History {
  pub readonly lots: Map<Text, LotHistory> = Map(),
  pub readonly shown_until: Map<Text, Moment> = Map(),
  pub readonly departures: Map<Size, Departure> = Map(),
  next_order: Int = 0,
}

pub fn History.new() -> History { History {} }

pub fn History.latest(self, lot: Str) -> read Note {
  @lots[lot].notes.last() else panic("a lot's history begins with a note")
}

pub fn History.restriction(self, lot: Str) -> Restriction { @latest(lot).restriction }

pub fn History.last_of(self, past: Past) -> read Note { @lots[past.lot].notes[past.note_count - 1] }

// Returns the lot's notes so far, for something else to refer to, and keeps a later restart from
// replacing the last of them.
pub fn History.pin_past(edit self, lot: Str) -> Past {
  edit own = @lots[lot]
  own.ends_with_restart = false
  Past { lot, note_count: own.notes.size }
}

// Begins a lot's history. This is the only note that's given its cause.
pub fn History.add_harvest(
  edit self,
  lot: Str,
  record: Record,
  restriction: Restriction,
  take cause: Cause?,
  take text: Text,
) {
  note = @new_note(record, restriction, cause, text, [])
  @lots[lot] = LotHistory { notes: [note] }
}

pub fn History.add_note(
  edit self,
  lot: Str,
  record: Record,
  restriction: Restriction,
  take text: Text,
  take sources: List<Past> = [],
) {
  cause = @cause_for(lot, restriction, sources)
  note = @new_note(record, restriction, cause, text, sources)
  edit own = @lots.get_or_insert(lot, LotHistory {})
  own.notes.push(note)
  own.ends_with_restart = false
}

// Ends the history of a lot that has just been merged into another.
pub fn History.add_absorbed(edit self, into: Str, absorbed: Str, record: Record, take text: Text) {
  merged = @pin_past(into)
  @add_note(absorbed, record, @restriction(into), text, [merged])
  @lots[into].absorbed.push(absorbed)
}

// Loading a tank restarts the clock once for each lot, and only the last time matters.
pub fn History.add_restart(edit self, lot: Str, record: Record, text: Str) {
  note = @unchanged_note(lot, record, text)
  edit own = @lots[lot]
  if own.ends_with_restart { _ = own.notes.pop() }
  own.notes.push(note)
  own.ends_with_restart = true
}

pub fn History.add_side_note(edit self, lot: Str, record: Record, take text: Text) {
  note = @unchanged_note(lot, record, text)
  @lots[lot].side_notes.push(note)
}

// Adds the side note of a shipment to recall, and keeps what's needed to trace it.
pub fn History.add_departure(edit self, lot: Str, record: Record, take text: Text) {
  note = @unchanged_note(lot, record, text)
  past = @pin_past(lot)
  @departures[record.line] = Departure { note, past }
  @lots[lot].side_notes.push(note)
}

pub fn History.add_tank_record(edit self, tank: Str, record: Record) {
  @shown_until[tank] = record.time
}

// A restriction keeps the cause that it had in the first source that has it, or else in the lot.
fn History.cause_for(self, lot: Str, restriction: Restriction, sources: [Past]) -> Cause? {
  if restriction is :cleared { return none }

  for source in sources {
    note = @last_of(source)
    if note.restriction == restriction { return note.cause }
  }

  @latest(lot).cause
}

// Returns a note that leaves the lot's restriction and its cause as they are.
fn History.unchanged_note(edit self, lot: Str, record: Record, take text: Text) -> Note {
  latest = @latest(lot)
  (restriction, cause) = (latest.restriction, latest.cause)
  @new_note(record, restriction, cause, text, [])
}

fn History.new_note(
  edit self,
  record: Record,
  restriction: Restriction,
  take cause: Cause?,
  take text: Text,
  take sources: List<Past>,
) -> Note {
  order = @next_order
  @next_order += 1
  Note { order, line: record.line, time: record.time, restriction, cause, text, sources }
}
