// Notes what each record meant for each lot. It only watches the stock, so it can't affect a
// verdict.
import ./closures { ByBed }
import ./note_words as words { Progress }
import ./records_file { Record }
import ./restriction { Restriction }
import ./shipments { Shipment }
import ./stock { Stock }
import ./tank { Tank }

// A lot's history as far as one point, which is its first `note_count` notes.
pub data Past { lot: Text, note_count: Size }

// Names the harvest and the closure behind a restriction. All the notes that it reaches share it.
pub type Cause = Frozen<Text>

// `restriction` is the lot's own, once this has happened, and it has a `cause` unless it's cleared.
// `sources` are where it took oysters or a restriction from, and `order` is the note's place among
// those of all lots.
pub data Note {
  order: Int,
  line: Size,
  time: Moment,
  restriction: Restriction,
  cause: Cause?,
  text: Text,
  sources: List<Past>,
}

// `side_notes` are the lot's shipments, and the returns that changed nothing. They're kept apart
// from its `notes`, so that they aren't repeated in the trace of all that comes from it later.
// `absorbed` are the lots that were merged straight into it.
pub data LotHistory {
  notes: List<Note> = [],
  side_notes: List<Note> = [],
  ends_with_restart: Bool = false,
  absorbed: List<Text> = [],
}

// A shipment's note, and its lot's past as it was when it left.
pub data Departure { note: Note, past: Past }

// `shown_until` has the time of each tank's latest record. `departures` are those of the shipments
// to recall, by their lines. `carriers` has the lot that brought each tank its restriction.
pub type History {
  pub readonly lots: Map<Text, LotHistory> = Map(),
  pub readonly shown_until: Map<Text, Moment> = Map(),
  pub readonly departures: Map<Size, Departure> = Map(),
  carriers: Map<Text, Past> = Map(),
  next_order: Int = 0,
}

pub fn History.new() -> History { History {} }

// Call this just before the stock applies the record, while its clocks show how long they ran.
pub fn History.before(edit self, stock: Stock, record: Record) {
  name = record.event.tank() else return
  @shown_until[name] = record.time
  tank = stock.tanks.get(name) else return
  if tank.is_finished(record.time) { @note_all_purified(name, tank, record) }

  match record.event {
    :leave(lot, _) | :end(lot, _) if tank.entered.has(lot) => {
      if tank.is_finished_with(lot, record.time) { @note_purified(lot, name, tank, record) }
      @note(lot, record, @restriction(lot), words.left(name, @progress(lot, tank, record)))
    }
    :stop(_) => @note_stop(name, tank, record)
    else => {}
  }
}

// Call this once the stock has applied the record.
pub fn History.after(edit self, stock: Stock, record: Record, closures: ByBed) {
  match record.event {
    :harvest(lot, bed) => @note_harvest(lot, bed, restriction_in(stock, lot), record, closures)
    :split(lot, parent) => {
      past = @pin_past(parent)
      @note(lot, record, restriction_in(stock, lot), words.split_off(parent), [past])
    }
    :merge(lot, sources) => @note_merge(lot, sources, restriction_in(stock, lot), record)
    :enter(lot, name) => @note_entry(lot, name, stock.tanks[name], record)
    :leave(_, name) => @note_left_behind(name, stock.tanks[name], record)
    :start(name) => if stock.tanks[name].restriction is :held(hours) {
      for lot, _ in stock.tanks[name].entered {
        @note(lot, record, :held(hours), words.started(name))
      }
    }
    :stop(_) | :check(_) | :ship(_, _, _, _) => {}
    :end(lot, tank) => {
      @note(lot, record, @restriction(lot), words.ended())
      if tank is some(name) { @note_left_behind(name, stock.tanks[name], record) }
    }
    :return(lot, tank, customer, amount) => @note_return(stock, lot, tank, customer, amount, record)
  }
}

fn restriction_in(stock: Stock, lot: Str) -> Restriction {
  stock.restriction_of(lot) else panic("the record has just made this lot")
}

// Call this last, if the record is a shipment's.
pub fn History.note_shipment(edit self, stock: Stock, shipment: Shipment, record: Record) {
  (lot, tank) = (shipment.lot, record.event.tank())
  progress = if tank is some(name) { @progress(lot, stock.tanks[name], record) } else { none }
  text = words.shipped(shipment.customer, shipment.amount, shipment.restriction, tank, progress)
  if shipment.is_to_recall() {
    @add_departure(lot, record, text)
  } else {
    @add_side_note(lot, record, text)
  }
}

pub fn History.latest(self, lot: Str) -> read Note {
  @lots[lot].notes.last() else panic("a lot's history begins with a note")
}

fn History.restriction(self, lot: Str) -> Restriction { @latest(lot).restriction }

fn History.last_of(self, past: Past) -> read Note { @lots[past.lot].notes[past.note_count - 1] }

// Returns the lot's notes so far, for something else to refer to, and keeps a later restart from
// replacing the last of them.
fn History.pin_past(edit self, lot: Str) -> Past {
  edit own = @lots[lot]
  own.ends_with_restart = false
  Past { lot, note_count: own.notes.size }
}

// Begins a lot's history. This is the only note that's given its cause.
fn History.add_harvest(
  edit self,
  lot: Str,
  record: Record,
  restriction: Restriction,
  take cause: Cause?,
  take text: Text,
) {
  note = @new_note(record, restriction, cause, text, [])
  @lots[lot] = LotHistory { notes: [note] }
}

fn History.note(
  edit self,
  lot: Str,
  record: Record,
  restriction: Restriction,
  take text: Text,
  take sources: List<Past> = [],
) {
  cause = @cause_for(lot, restriction, sources)
  note = @new_note(record, restriction, cause, text, sources)
  edit own = @lots.get_or_insert(lot, LotHistory {})
  own.notes.push(note)
  own.ends_with_restart = false
}

// A restriction keeps the cause that it had in the first source that has it, or else in the lot.
fn History.cause_for(self, lot: Str, restriction: Restriction, sources: [Past]) -> Cause? {
  if restriction is :cleared { return none }

  for source in sources {
    note = @last_of(source)
    if note.restriction == restriction { return note.cause }
  }

  @latest(lot).cause
}

// Loading a tank restarts the clock once for each lot, and only the last time matters.
fn History.add_restart(edit self, lot: Str, record: Record, text: Str) {
  note = @unchanged_note(lot, record, text)
  edit own = @lots[lot]
  if own.ends_with_restart { _ = own.notes.pop() }
  own.notes.push(note)
  own.ends_with_restart = true
}

fn History.add_side_note(edit self, lot: Str, record: Record, take text: Text) {
  note = @unchanged_note(lot, record, text)
  @lots[lot].side_notes.push(note)
}

// Adds the side note of a shipment to recall, and keeps what's needed to trace it.
fn History.add_departure(edit self, lot: Str, record: Record, take text: Text) {
  note = @unchanged_note(lot, record, text)
  past = @pin_past(lot)
  @departures[record.line] = Departure { note, past }
  @lots[lot].side_notes.push(note)
}

// Returns a note that leaves the lot's restriction and its cause as they are.
fn History.unchanged_note(edit self, lot: Str, record: Record, take text: Text) -> Note {
  latest = @latest(lot)
  (restriction, cause) = (latest.restriction, latest.cause)
  @new_note(record, restriction, cause, text, [])
}

fn History.new_note(
  edit self,
  record: Record,
  restriction: Restriction,
  take cause: Cause?,
  take text: Text,
  take sources: List<Past>,
) -> Note {
  order = @next_order
  @next_order += 1
  Note { order, line: record.line, time: record.time, restriction, cause, text, sources }
}

fn History.note_harvest(
  edit self,
  lot: Str,
  bed: Str,
  restriction: Restriction,
  record: Record,
  closures: ByBed,
) {
  in_force = (closures.get(bed) else []).filter(closure => closure.covers(record.time))
  strictest = in_force.first_where(closure => closure.restriction() == restriction)
  cause = strictest.map(closure => Frozen.of(words.cause(lot, bed, closure)))
  @add_harvest(lot, record, restriction, cause, words.harvested(bed, in_force))
}

fn History.note_merge(
  edit self,
  lot: Str,
  sources: [Text],
  restriction: Restriction,
  record: Record,
) {
  text = words.merged_from(sources.map(source => (source[..], @restriction(source))))
  pasts = sources.map(source => @pin_past(source))
  @note(lot, record, restriction, text, pasts)
  for source in sources {
    if source == lot { continue }
    merged = @pin_past(lot)
    @note(source, record, restriction, words.merged_into(lot), [merged])
    @lots[lot].absorbed.push(source)
  }
}

fn History.note_entry(edit self, lot: Str, name: Str, tank: Tank, record: Record) {
  brings = @restriction(lot)
  is_running = tank.clock is not none
  if brings != tank.restriction {
    carrier = @carriers[name]
    text = words.entered(name, is_running, carrier.lot)
    @note(lot, record, tank.restriction, text, [carrier])
  } else {
    @note(lot, record, brings, words.entered(name, is_running, none))
  }

  if brings is not :cleared { @note_restricted_newcomer(lot, name, tank, record) }
}

// The oysters that have come are the newcomer, or a return to it.
fn History.note_restricted_newcomer(
  edit self,
  newcomer: Str,
  name: Str,
  tank: Tank,
  record: Record,
) {
  past = @pin_past(newcomer)
  carried = @carriers.get(name).map(carrier => @last_of(carrier).restriction)
  is_carrier = carried != tank.restriction
  if is_carrier { @carriers[name] = past }

  restarts = tank.restriction is :held(_) and tank.clock is not none
  if not is_carrier and not restarts { return }

  is_return = record.event is :return(_, _, _, _)
  text = words.joined(newcomer, is_return, name, is_carrier, restarts)
  for lot, _ in tank.entered {
    if lot == newcomer { continue }
    if is_carrier {
      @note(lot, record, tank.restriction, text, [past])
    } else {
      @add_restart(lot, record, text)
    }
  }
}

fn History.note_return(
  edit self,
  stock: Stock,
  lot: Text,
  tank: Text?,
  customer: Text,
  amount: Text?,
  record: Record,
) {
  shipment = stock.returnables.get(lot, customer) else panic("a return follows a shipment")
  restriction = restriction_in(stock, lot)
  is_stricter = restriction != @restriction(lot)
  restarts = restriction is :held(_) and stock.purifying_since(lot) is not none

  text = words.returned(customer, amount, tank, shipment, restarts)
  if is_stricter {
    @note(lot, record, restriction, text, [@departures[shipment.line].past])
  } else if restarts {
    @note(lot, record, restriction, text)
  } else {
    @add_side_note(lot, record, text)
  }

  if shipment.restriction is not :cleared and tank is some(name) {
    @note_restricted_newcomer(lot, name, stock.tanks[name], record)
  }
}

// A lot that has had its hours stays held if it's left in the water with one that hasn't.
fn History.note_stop(edit self, name: Str, tank: Tank, record: Record) {
  lots = tank.entered.keys()
  latest = lots.max_by(lot => tank.entered[lot]) else return
  for lot in lots {
    if @restriction(lot) is not :held(_) { continue }
    var text = words.stopped(name, @progress(lot, tank, record))
    if tank.is_finished_with(lot, record.time) {
      text.add(words.still_sharing(latest, record.time - tank.entered[latest]))
    }

    @note(lot, record, tank.restriction, text)
  }
}

// The lot that has just gone may have been the one that the others were waiting for.
fn History.note_left_behind(edit self, name: Str, tank: Tank, record: Record) {
  if tank.restriction is :cleared and @carriers.has(name) { @note_all_purified(name, tank, record) }
}

fn History.note_all_purified(edit self, name: Str, tank: Tank, record: Record) {
  for lot, _ in tank.entered { @note_purified(lot, name, tank, record) }
  @carriers.swap_remove(name)
}

fn History.note_purified(edit self, lot: Str, name: Str, tank: Tank, record: Record) {
  progress = @progress(lot, tank, record) else return
  @note(lot, record, :cleared, words.purified(name, progress))
}

// Returns none unless the lot is held, and its hours are counting.
fn History.progress(self, lot: Str, tank: Tank, record: Record) -> Progress? {
  :held(needed) = @restriction(lot) else return none
  Progress { had: record.time - try tank.purifying_since(lot), needed }
}
