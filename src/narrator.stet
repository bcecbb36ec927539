// Decides what each record meant for each lot, and adds that to the history. It only watches the
// stock, so it can't affect a verdict.
import ./closures { ByBed }
import ./history { History, Past }
import ./note_words as words { Progress }
import ./records_file { Record }
import ./restriction { Restriction }
import ./stock { Stock }
import ./tank { Tank }

// `carriers` has the lot that brought each tank its restriction, as it was then.
pub type Narrator { history: History = History(), carriers: Map<Text, Past> = Map() }

pub fn Narrator.new() -> Narrator { Narrator {} }

pub fn Narrator.into_history(take self) -> History { @history }

// Call this just before the stock applies the record, while its clocks show how long they ran.
pub fn Narrator.before(edit self, stock: Stock, record: Record) {
  name = record.event.tank() else return
  @history.add_tank_record(name, record)
  tank = stock.tanks.get(name) else return
  if tank.is_finished(record.time) { @note_all_purified(name, tank, record) }

  match record.event {
    :leave(lot, _) | :end(lot, _) if tank.entered.has(lot) => {
      if tank.is_finished_with(lot, record.time) { @note_purified(lot, name, tank, record) }
      @history.add_note(
        lot,
        record,
        @history.restriction(lot),
        words.left(name, @progress(lot, tank, record)),
      )
    }
    :stop(_) => @note_stop(name, tank, record)
    else => {}
  }
}

// Call this once the stock has applied the record.
pub fn Narrator.after(edit self, stock: Stock, record: Record, closures: ByBed) {
  match record.event {
    :harvest(lot, bed) => @note_harvest(lot, bed, restriction_in(stock, lot), record, closures)
    :split(lot, parent) => {
      past = @history.pin_past(parent)
      @history.add_note(lot, record, restriction_in(stock, lot), words.split_off(parent), [past])
    }
    :merge(lot, sources) => @note_merge(lot, sources, restriction_in(stock, lot), record)
    :enter(lot, name) => @note_entry(lot, name, stock.tanks[name], record)
    :leave(_, name) => @note_left_behind(name, stock.tanks[name], record)
    :start(name) => if stock.tanks[name].restriction is :held(hours) {
      for lot, _ in stock.tanks[name].entered {
        @history.add_note(lot, record, :held(hours), words.started(name))
      }
    }
    :stop(_) | :check(_) => {}
    :ship(lot, tank, customer, amount) => @note_shipment(stock, lot, tank, customer, amount, record)
    :end(lot, tank) => {
      @history.add_note(lot, record, @history.restriction(lot), words.ended())
      if tank is some(name) { @note_left_behind(name, stock.tanks[name], record) }
    }
    :return(lot, tank, customer, amount) => @note_return(stock, lot, tank, customer, amount, record)
  }
}

fn restriction_in(stock: Stock, lot: Str) -> Restriction {
  stock.restriction_of(lot) else panic("the record has just made this lot")
}

fn Narrator.note_harvest(
  edit self,
  lot: Str,
  bed: Str,
  restriction: Restriction,
  record: Record,
  closures: ByBed,
) {
  in_force = (closures.get(bed) else []).filter(closure => closure.covers(record.time))
  strictest = in_force.first_where(closure => closure.restriction() == restriction)
  cause = strictest.map(closure => Frozen.of(words.cause(lot, bed, closure)))
  @history.add_harvest(lot, record, restriction, cause, words.harvested(bed, in_force))
}

fn Narrator.note_merge(
  edit self,
  lot: Str,
  sources: [Text],
  restriction: Restriction,
  record: Record,
) {
  text = words.merged_from(sources.map(source => (source[..], @history.restriction(source))))
  pasts = sources.map(source => @history.pin_past(source))
  @history.add_note(lot, record, restriction, text, pasts)
  for source in sources {
    if source != lot {
      @history.add_absorbed(lot, source, record, words.merged_into(lot))
    }
  }
}

fn Narrator.note_entry(edit self, lot: Str, name: Str, tank: Tank, record: Record) {
  brings = @history.restriction(lot)
  is_running = tank.clock is not none
  if brings != tank.restriction {
    carrier = @carriers[name]
    text = words.entered(name, is_running, carrier.lot)
    @history.add_note(lot, record, tank.restriction, text, [carrier])
  } else {
    @history.add_note(lot, record, brings, words.entered(name, is_running, none))
  }

  if brings is not :cleared { @note_restricted_newcomer(lot, name, tank, record) }
}

// The oysters that have come are the newcomer, or a return to it.
fn Narrator.note_restricted_newcomer(
  edit self,
  newcomer: Str,
  name: Str,
  tank: Tank,
  record: Record,
) {
  past = @history.pin_past(newcomer)
  carried = @carriers.get(name).map(carrier => @history.last_of(carrier).restriction)
  is_carrier = carried != tank.restriction
  if is_carrier { @carriers[name] = past }

  restarts = tank.restriction is :held(_) and tank.clock is not none
  if not is_carrier and not restarts { return }

  is_return = record.event is :return(_, _, _, _)
  text = words.joined(newcomer, is_return, name, is_carrier, restarts)
  for lot, _ in tank.entered {
    if lot == newcomer { continue }
    if is_carrier {
      @history.add_note(lot, record, tank.restriction, text, [past])
    } else {
      @history.add_restart(lot, record, text)
    }
  }
}

fn Narrator.note_shipment(
  edit self,
  stock: Stock,
  lot: Text,
  tank: Text?,
  customer: Text,
  amount: Text?,
  record: Record,
) {
  leaves_with = stock.shipping_restriction(lot, record.time)
    else panic("the rest of a shipment's lot is still in stock")
  progress = if tank is some(name) { @progress(lot, stock.tanks[name], record) } else { none }
  text = words.shipped(customer, amount, leaves_with, tank, progress)
  if leaves_with is :cleared {
    @history.add_side_note(lot, record, text)
  } else {
    @history.add_departure(lot, record, text)
  }
}

fn Narrator.note_return(
  edit self,
  stock: Stock,
  lot: Text,
  tank: Text?,
  customer: Text,
  amount: Text?,
  record: Record,
) {
  shipment = stock.returnables.get(lot, customer) else panic("a return follows a shipment")
  restriction = restriction_in(stock, lot)
  is_stricter = restriction != @history.restriction(lot)
  restarts = restriction is :held(_) and stock.purifying_since(lot) is not none

  text = words.returned(customer, amount, tank, shipment, restarts)
  if is_stricter {
    @history.add_note(lot, record, restriction, text, [@history.departures[shipment.line].past])
  } else if restarts {
    @history.add_note(lot, record, restriction, text)
  } else {
    @history.add_side_note(lot, record, text)
  }

  if shipment.restriction is not :cleared and tank is some(name) {
    @note_restricted_newcomer(lot, name, stock.tanks[name], record)
  }
}

// A lot that has had its hours stays held if it's left in the water with one that hasn't.
fn Narrator.note_stop(edit self, name: Str, tank: Tank, record: Record) {
  lots = tank.entered.keys()
  latest = lots.max_by(lot => tank.entered[lot]) else return
  for lot in lots {
    if @history.restriction(lot) is not :held(_) { continue }
    var text = words.stopped(name, @progress(lot, tank, record))
    if tank.is_finished_with(lot, record.time) {
      text.add(words.still_sharing(latest, record.time - tank.entered[latest]))
    }

    @history.add_note(lot, record, tank.restriction, text)
  }
}

// The lot that has just gone may have been the one that the others were waiting for.
fn Narrator.note_left_behind(edit self, name: Str, tank: Tank, record: Record) {
  if tank.restriction is :cleared and @carriers.has(name) { @note_all_purified(name, tank, record) }
}

fn Narrator.note_all_purified(edit self, name: Str, tank: Tank, record: Record) {
  for lot, _ in tank.entered { @note_purified(lot, name, tank, record) }
  @carriers.swap_remove(name)
}

fn Narrator.note_purified(edit self, lot: Str, name: Str, tank: Tank, record: Record) {
  progress = @progress(lot, tank, record) else return
  @history.add_note(lot, record, :cleared, words.purified(name, progress))
}

// Returns none unless the lot is held, and its hours are counting.
fn Narrator.progress(self, lot: Str, tank: Tank, record: Record) -> Progress? {
  :held(needed) = @history.restriction(lot) else return none
  Progress { had: record.time - try tank.purifying_since(lot), needed }
}
