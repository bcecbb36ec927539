// A slow model of the rules, which makes up random records and says what they should come to. It
// lives through each hour, and keeps a restriction and a count of hours for each lot.
import random

// A level is 0 for cleared, the hours needed for held, or this.
pub const barred_level = 1000

pub data ModelClosure { bed: Int, first_hour: Int, last_hour: Int, level: Int }
pub data ModelLot { level: Int, tank: Int? = none, clean_hours: Int = 0, is_gone: Bool = false }

pub data Model {
  closures: List<ModelClosure>,
  lots: List<ModelLot> = [],
  running: [Bool; 2] = [false, false],
  hour: Int = 0,
}

fn Model.pass_hour(edit self) {
  @hour += 1
  for edit lot in @lots {
    if lot.tank is some(tank) and @running[tank] { lot.clean_hours += 1 }
  }
}

fn ModelLot.has_had_its_hours(self) -> Bool { @level < barred_level and @clean_hours >= @level }

fn Model.see_tank(edit self, tank: Int) {
  if @lots.any(lot => lot.tank == tank and not lot.has_had_its_hours()) { return }
  for edit lot in @lots {
    if lot.tank == tank { lot.level = 0 }
  }
}

fn Model.restart_clocks(edit self, tank: Int) {
  for edit lot in @lots {
    if lot.tank == tank { lot.clean_hours = 0 }
  }
}

// Each of these returns its row, after the time.

fn Model.harvest(edit self, bed: Int) -> Text {
  in_force = @closures.filter(it => it.bed == bed and it.first_hour <= @hour <= it.last_hour)
  @lots.push(ModelLot { level: in_force.map(it => it.level).max() else 0 })
  "harvest,L{@lots.size - 1},B{bed},"
}

fn Model.split(edit self, parent: Int) -> Text {
  @lots.push(@lots[parent])
  "split,L{@lots.size - 1},L{parent},"
}

fn Model.merge(edit self, sources: [Int], keeps_name: Bool) -> Text {
  var merged = @lots[sources[0]]
  for source in sources {
    merged.level = max(merged.level, @lots[source].level)
    merged.clean_hours = min(merged.clean_hours, @lots[source].clean_hours)
    @lots[source] = ModelLot { level: 0, is_gone: true }
  }

  lot = if keeps_name { sources[1] } else { @lots.size }
  if keeps_name { @lots[lot] = merged } else { @lots.push(merged) }
  "merge,L{lot},{sources.map(source => "L{source}").join(";")},"
}

fn Model.enter(edit self, newcomer: Int, tank: Int) -> Text {
  @see_tank(tank)
  if @lots[newcomer].level > 0 { @restart_clocks(tank) }
  @lots[newcomer].tank = tank
  level = @lots.filter(lot => lot.tank == tank).map(lot => lot.level).max() else 0
  for edit lot in @lots {
    if lot.tank == tank { lot.level = level }
  }

  "enter,L{newcomer},,T{tank}"
}

fn Model.leave(edit self, lot: Int, tank: Int) -> Text {
  @lots[lot] = ModelLot { level: if @lots[lot].has_had_its_hours() { 0 } else { @lots[lot].level } }
  @see_tank(tank)
  "leave,L{lot},,T{tank}"
}

fn Model.tend(edit self, tank: Int, may_stop: Bool) -> Text {
  if not @running[tank] {
    @running[tank] = true
    return "start,,,T{tank}"
  }

  @see_tank(tank)
  if not may_stop { return "check,,,T{tank}" }
  @running[tank] = false
  @restart_clocks(tank)
  "stop,,,T{tank}"
}

fn Model.random_step(edit self, edit rng: random.Rng) -> Text {
  present = List.filled_by(@lots.size, at => at).filter(at => not @lots[at].is_gone)
  lot = rng.choice(present) else return @harvest(rng.below(3))
  var beside = present.filter(other => @lots[other].tank == @lots[lot].tank)
  rng.shuffle(edit beside)
  match rng.below(10) {
    0 => @harvest(rng.below(3))
    1 => @split(lot)
    2 | 3 if beside.size >= 2 => @merge(beside.first_items(2 + rng.below(2)), rng.below(2) == 0)
    4 | 5 => @tend(rng.below(2), rng.below(3) == 0)
    else => if @lots[lot].tank is some(tank) {
      @leave(lot, tank)
    } else {
      @enter(lot, rng.below(2))
    }
  }
}

pub fn time_text(hour: Int) -> Text {
  "1970-01-{(1 + hour / 24).zero_pad(2)} {(hour % 24).zero_pad(2)}:00"
}

pub fn random_closure(edit rng: random.Rng) -> ModelClosure {
  first_hour = rng.below(30)
  level = if rng.below(10) == 0 { barred_level } else { 1 + rng.below(9) }
  ModelClosure { bed: rng.below(3), first_hour, last_hour: first_hour + rng.below(40), level }
}

// For each hour, its rows and the model at its end.
pub data Story { closures: List<ModelClosure>, hours: List<Text> = [], models: List<Model> = [] }

pub fn random_story(edit rng: random.Rng) -> Story {
  var story = Story { closures: [] }
  for _ in 0..rng.below(6) { story.closures.push(random_closure(edit rng)) }

  var model = Model { closures: story.closures }
  for _ in 0..60 {
    var rows = ""
    for _ in 0..rng.below(4) {
      rows.add("{time_text(model.hour)},{model.random_step(edit rng)}\n")
    }

    story.hours.push(rows)
    story.models.push(model)
    model.pass_hour()
  }

  story
}

pub fn records_text(hours: [Text]) -> Text { "time,event,lot,from,tank\n{hours.join("")}" }

pub fn closures_text(closures: [ModelClosure]) -> Text {
  var text = "bed,from,through,purify_hours\n"
  for it in closures {
    remedy = if it.level == barred_level { "" } else { "{it.level}" }
    text.add("B{it.bed},{time_text(it.first_hour)},{time_text(it.last_hour)},{remedy}\n")
  }

  text
}
