// A slow model of the rules, which makes up random records and says what they should come to. It
// lives through each hour, and keeps a restriction and a count of hours for each lot.
import random
import ./fixtures { closures_text, padded_row, records_text }

// A level is 0 for cleared, the hours needed for held, or this.
pub const barred_level = 1000

pub data ModelClosure { bed: Int, first_hour: Int, last_hour: Int, level: Int }

pub data ModelLot {
  level: Int,
  tank: Int? = none,
  clean_hours: Int = 0,
  merged_into: Int? = none,
  has_ended: Bool = false,
}

// `number` counts the shipments before it, and is written as its amount.
pub data ModelShipment { number: Int, hour: Int, lot: Int, customer: Int, level: Int }

// `last_named` is the hour of each tank's latest row.
pub data Model {
  closures: List<ModelClosure>,
  lots: List<ModelLot> = [],
  shipments: List<ModelShipment> = [],
  running: [Bool; 2] = [false, false],
  last_named: [Int; 2] = [0, 0],
  hour: Int = 0,
}

fn Model.pass_hour(edit self) {
  @hour += 1
  for edit lot in @lots {
    if lot.tank is some(tank) and @running[tank] { lot.clean_hours += 1 }
  }
}

fn ModelLot.has_had_its_hours(self) -> Bool { @level < barred_level and @clean_hours >= @level }

fn Model.see_tank(edit self, tank: Int) {
  @last_named[tank] = @hour
  if @lots.any(lot => lot.tank == tank and not lot.has_had_its_hours()) { return }
  for edit lot in @lots {
    if lot.tank == tank { lot.level = 0 }
  }
}

fn Model.restart_clocks(edit self, tank: Int) {
  for edit lot in @lots {
    if lot.tank == tank { lot.clean_hours = 0 }
  }
}

// Each of these returns its row, after the time.

fn Model.harvest(edit self, bed: Int) -> Text {
  in_force = @closures.filter(it => it.bed == bed and it.first_hour <= @hour <= it.last_hour)
  @lots.push(ModelLot { level: in_force.map(it => it.level).max() else 0 })
  "harvest,L{@lots.size - 1},B{bed},"
}

fn Model.split(edit self, parent: Int) -> Text {
  @lots.push(@lots[parent])
  "split,L{@lots.size - 1},L{parent},"
}

fn Model.merge(edit self, sources: [Int], keeps_name: Bool) -> Text {
  lot = if keeps_name { sources[1] } else { @lots.size }
  var merged = @lots[sources[0]]
  for source in sources {
    merged.level = max(merged.level, @lots[source].level)
    merged.clean_hours = min(merged.clean_hours, @lots[source].clean_hours)
    @lots[source] = ModelLot { level: 0, merged_into: lot }
  }

  if keeps_name { @lots[lot] = merged } else { @lots.push(merged) }
  "merge,L{lot},{sources.map(source => "L{source}").join(";")},"
}

fn Model.enter(edit self, newcomer: Int, tank: Int) -> Text {
  @see_tank(tank)
  if @lots[newcomer].level > 0 { @restart_clocks(tank) }
  @lots[newcomer].tank = tank
  level = @lots.filter(lot => lot.tank == tank).map(lot => lot.level).max() else 0
  for edit lot in @lots {
    if lot.tank == tank { lot.level = level }
  }

  "enter,L{newcomer},,T{tank}"
}

fn Model.leave(edit self, lot: Int, tank: Int) -> Text {
  @lots[lot] = ModelLot { level: if @lots[lot].has_had_its_hours() { 0 } else { @lots[lot].level } }
  @see_tank(tank)
  "leave,L{lot},,T{tank}"
}

fn tank_cell(tank: Int?) -> Text {
  if tank is some(number) { "T{number}" } else { "" }
}

// A part is split off, leaves any tank, and is then forgotten.
fn Model.ship(edit self, lot: Int, customer: Int) -> Text {
  (part, tank, number) = (@lots.size, @lots[lot].tank, @shipments.size)
  _ = @split(lot)
  if tank is some(its_tank) { _ = @leave(part, its_tank) }
  @shipments.push(ModelShipment { number, hour: @hour, lot, customer, level: @lots[part].level })
  @lots.truncate(part)
  "ship,L{lot},,{tank_cell(tank)},C{customer},{number}"
}

// The lot that this one is in now, after any merges.
fn Model.now_in(self, lot: Int) -> Int {
  if @lots[lot].merged_into is some(into) { @now_in(into) } else { lot }
}

// The strictest that the customer has had comes back as a lot of its own, which enters any tank, is
// merged into this one, and is then forgotten.
fn Model.take_back(edit self, lot: Int, customer: Int) -> Text {
  (part, tank) = (@lots.size, @lots[lot].tank)
  had = @shipments.filter(it => @now_in(it.lot) == lot and it.customer == customer)
  @lots.push(ModelLot { level: had.map(it => it.level).max() else panic("it had a shipment") })
  if tank is some(its_tank) { _ = @enter(part, its_tank) }
  _ = @merge([part, lot], true)
  @lots.truncate(part)
  "return,L{lot},,{tank_cell(tank)},C{customer}"
}

fn Model.end(edit self, lot: Int) -> Text {
  tank = @lots[lot].tank
  if tank is some(number) { _ = @leave(lot, number) }
  @lots[lot].has_ended = true
  "end,L{lot},,{tank_cell(tank)}"
}

fn Model.tend(edit self, tank: Int, may_stop: Bool) -> Text {
  if not @running[tank] {
    @running[tank] = true
    @last_named[tank] = @hour
    return "start,,,T{tank}"
  }

  @see_tank(tank)
  if not may_stop { return "check,,,T{tank}" }
  @running[tank] = false
  @restart_clocks(tank)
  "stop,,,T{tank}"
}

fn Model.random_step(edit self, edit rng: random.Rng) -> Text {
  present = @all_lots().filter(at => @has(at))
  lot = rng.choice(present) else return @harvest(rng.below(3))
  var beside = present.filter(other => @lots[other].tank == @lots[lot].tank)
  rng.shuffle(edit beside)
  returnable = rng.choice(@shipments.filter(it => @has(@now_in(it.lot))))
  match rng.below(15) {
    0 => @harvest(rng.below(3))
    1 => @split(lot)
    2 | 3 if beside.size >= 2 => @merge(beside.first_items(2 + rng.below(2)), rng.below(2) == 0)
    4 | 5 => @tend(rng.below(2), rng.below(3) == 0)
    6 if rng.below(2) == 0 => @end(lot)
    7 | 8 => @ship(lot, rng.below(3))
    9 | 10 if returnable is some(shipment) => @take_back(@now_in(shipment.lot), shipment.customer)
    else => if @lots[lot].tank is some(tank) {
      @leave(lot, tank)
    } else {
      @enter(lot, rng.below(2))
    }
  }
}

pub fn Model.has(self, lot: Int) -> Bool {
  lot < @lots.size and @lots[lot].merged_into is none and not @lots[lot].has_ended
}

// This is usually a lot that's present, so that a row often has only one thing wrong with it.
fn Model.any_name(self, edit rng: random.Rng) -> Int {
  if rng.below(5) == 0 { return rng.below(@lots.size + 1) }
  present = @all_lots().filter(at => @has(at))
  rng.choice(present) else 0
}

// Returns a row that's made up with no regard for what has happened, and whether it could be true.
pub fn Model.wild_row(self, edit rng: random.Rng) -> (Text, Bool) {
  lot = if rng.below(2) == 0 { @lots.size } else { @any_name(edit rng) }
  (a, b, c) = (@any_name(edit rng), @any_name(edit rng), @any_name(edit rng))
  tank = rng.below(3)  // The third has never been recorded.
  (is_new, is_running) = (lot >= @lots.size, @running.get(tank) == true)
  place: Int? = if rng.below(2) == 0 { tank } else { none }
  customer = rng.below(3)
  match rng.below(13) {
    0 => ("harvest,L{lot},B0,", is_new)
    1 => ("split,L{lot},L{a},", is_new and @has(a))
    2 | 3 => {
      sources = [a, b, c].first_items(2 + rng.below(2))
      could_be = (is_new or sources.has(lot))
        and sources.all(it => sources.count(other => other == it) == 1 and @has(it))
        and sources.all(it => @lots[it].tank == @lots[a].tank)
      ("merge,L{lot},{sources.map(it => "L{it}").join(";")},", could_be)
    }
    4 => ("enter,L{a},,T{tank}", @has(a) and @lots[a].tank is none)
    5 => ("leave,L{a},,T{tank}", @has(a) and @lots[a].tank == tank)
    6 => ("start,,,T{tank}", not is_running)
    7 => ("stop,,,T{tank}", is_running)
    8 => ("end,L{a},,{tank_cell(place)}", @has(a) and @lots[a].tank == place)
    9 => ("ship,L{a},,{tank_cell(place)},C0", @has(a) and @lots[a].tank == place)
    10 | 11 => {
      was_shipped = @shipments.any(it => @now_in(it.lot) == a and it.customer == customer)
      could_be = @has(a) and @lots[a].tank == place and was_shipped
      ("return,L{a},,{tank_cell(place)},C{customer}", could_be)
    }
    else => ("check,,,T{tank}", is_running)
  }
}

pub fn time_text(hour: Int) -> Text {
  "1970-01-{(1 + hour / 24).zero_pad(2)} {(hour % 24).zero_pad(2)}:00"
}

pub fn random_closure(edit rng: random.Rng) -> ModelClosure {
  first_hour = rng.below(30)
  level = if rng.below(10) == 0 { barred_level } else { 1 + rng.below(9) }
  ModelClosure { bed: rng.below(3), first_hour, last_hour: first_hour + rng.below(40), level }
}

// For each hour, its rows and the model at its end.
pub data Story { closures: List<ModelClosure>, hours: List<Text> = [], models: List<Model> = [] }

pub fn random_story(edit rng: random.Rng) -> Story {
  var story = Story { closures: [] }
  for _ in 0..rng.below(6) { story.closures.push(random_closure(edit rng)) }

  var model = Model { closures: story.closures }
  for _ in 0..60 {
    var rows = ""
    for _ in 0..rng.below(4) {
      rows.add(padded_row("{time_text(model.hour)},{model.random_step(edit rng)}"))
    }

    story.hours.push(rows)
    story.models.push(model)
    model.pass_hour()
  }

  story
}

pub fn ModelClosure.row(self) -> Text {
  remedy = if @level == barred_level { "" } else { "{@level}" }

  // A closure can't end at 00:00. Records are on the hour, so a minute more changes nothing.
  through = time_text(@last_hour).replace(" 00:00", " 00:01")
  "B{@bed},{time_text(@first_hour)},{through},{remedy}\n"
}

// Returns the text of the records file and of the closures file.
pub fn files(hours: [Text], closures: [ModelClosure]) -> (Text, Text) {
  closure_rows = closures.map(closure => closure.row())
  (records_text(hours.join("")), closures_text(closure_rows.join("")))
}

// These say what the report should print, with one space between columns.

pub fn ModelLot.verdict(self) -> Str {
  if @level == 0 { "cleared" } else if @level == barred_level { "barred" } else { "held" }
}

fn Model.needs(self, lot: ModelLot) -> Text {
  if lot.tank is some(tank) and @running[tank] {
    shown = lot.clean_hours - (@hour - @last_named[tank])
    if shown >= lot.level {
      return "to leave the lots that haven't had their {lot.level} h"
    }

    return "{lot.level} h of purification, with {shown} h on record so far"
  }

  "{lot.level} h of purification"
}

fn Model.summary_line(self, at: Int) -> Text {
  lot = @lots[at]
  if lot.merged_into is some(into) { return "L{at} - - merged into L{into}" }
  if lot.has_ended { return "L{at} - - ended" }

  tank = if lot.tank is some(number) { "T{number}" } else { "-" }
  note = if lot.verdict() == "held" { " needs {@needs(lot)}" } else { "" }
  "L{at} {lot.verdict()} {tank}{note}"
}

pub fn Model.all_lots(self) -> List<Int> { List.filled_by(@lots.size, at => at) }

fn Model.is_gone(self, at: Int) -> Bool { @lots[@now_in(at)].has_ended }

pub fn Model.reported_lots(self) -> List<Int> { @all_lots().filter(at => not @is_gone(at)) }

pub fn Model.summary(self, lots: [Int]) -> List<Text> {
  totals = ["cleared", "held", "barred"].map(verdict => {
    count = lots.count(at => @has(at) and @lots[at].verdict() == verdict)
    "{count} {verdict}"
  })

  var lines: List<Text> = ["LOT VERDICT TANK NOTE"]
  lines.append(lots.map(at => @summary_line(at)))
  lines + ["", totals.join(", ")]
}

pub fn Model.recall_list(self) -> List<Text> {
  recalled = @shipments.filter(it => it.level > 0)
  var lines: List<Text> = ["CUSTOMER SHIPPED LOT VERDICT AMOUNT"]
  for customer, own in recalled.group_by(it => it.customer) {
    for it in own {
      verdict = if it.level == barred_level { "barred" } else { "held" }
      lines.push("C{customer} {time_text(it.hour)} UTC L{it.lot} {verdict} {it.number}")
    }
  }

  lines + ["", "{recalled.size} of {@shipments.size} shipments to recall"]
}

// The start of the line above the lot's history.
pub fn Model.heading(self, at: Int) -> Text {
  if @lots[at].merged_into is some(into) { return "L{at} was merged into L{into}." }
  if @lots[at].has_ended { return "L{at} has ended." }
  "L{at} is {@lots[at].verdict()}{if @lots[at].level == 0 { "." } else { "," }}"
}

// Returns a report's lines as far as its totals, with one space between columns.
pub fn printed_summary(report: Str) -> List<Text> {
  lines = report.lines()
  blank = lines.find_where(line => line == "") else panic("a blank line comes before the totals")
  lines[..blank + 2].map(line => line.words().list().join(" "))
}
