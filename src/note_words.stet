// The words of each note in a lot's history.
import ./closures { Closure }
import ./restriction { Hours, Restriction }
import ./returnables { Returnable }

// How far a held lot's purification had got.
pub data Progress { had: Duration, needed: Hours }

pub fn harvested(bed: Str, in_force: [Closure]) -> Text {
  if in_force.is_empty() { return "harvested from {bed}, open" }
  "harvested from {bed}, {in_force.map(closure => closure.description).join(" and ")}"
}

pub fn cause(lot: Str, bed: Str, closure: Closure) -> Text {
  "lot {lot} was harvested from {bed}, {closure.description}"
}

pub fn split_off(parent: Str) -> Text { "split off from {parent}" }

pub fn merged_from(sources: [(Str, Restriction)]) -> Text {
  parts = sources.map(((source, restriction)) => "{source} ({restriction.verdict()})")
  "merged from {parts.join(", ")}"
}

pub fn merged_into(lot: Str) -> Text { "merged into {lot}" }

// `carrier` is the lot whose restriction it took on there, if any.
pub fn entered(tank: Str, is_running: Bool, carrier: Str?) -> Text {
  var text = "entered tank {tank} {if is_running { "on clean water" } else { "for wet storage" }}"
  if carrier is some(lot) {
    text.add(", and took on the restriction that {lot} brought there")
  }

  text
}

// Tells a lot of restricted oysters that have come, which are the newcomer or a return to it.
pub fn joined(newcomer: Str, is_return: Bool, tank: Str, is_carrier: Bool, restarts: Bool) -> Text {
  what = if is_return { "a restricted return to lot" } else { "restricted lot" }
  var text = "{what} {newcomer} joined it in tank {tank}"
  if is_carrier { text.add(", and passed on its restriction") }
  if restarts { text.add(", so the clock restarted") }
  text
}

pub fn left(tank: Str, progress: Progress?) -> Text { "left tank {tank}{shortfall(progress)}" }

pub fn started(tank: Str) -> Text { "tank {tank} started running on clean water" }

pub fn stopped(tank: Str, progress: Progress?) -> Text {
  "tank {tank} stopped running on clean water{shortfall(progress)}"
}

// Follows `stopped`, for a lot that has had its own hours.
pub fn still_sharing(mate: Str, had: Duration) -> Text {
  ", but it still shares the water with held lot {mate}, which has had only {elapsed(had)}"
}

pub fn purified(tank: Str, progress: Progress) -> Text {
  "purified by {elapsed(progress.had)} unbroken in tank {tank}, of the {progress.needed} h needed"
}

pub fn shipped(
  customer: Str,
  amount: Text?,
  restriction: Restriction,
  tank: Text?,
  progress: Progress?,
) -> Text {
  var text = "shipped {amount else "a part"} to {customer} ({restriction.verdict()})"
  if tank is some(name) { text.add(", from tank {name}{shortfall(progress)}") }
  text
}

pub fn ended() -> Text { "ended, with nothing left" }

pub fn returned(
  customer: Str,
  amount: Text?,
  tank: Text?,
  counted_as: Returnable,
  restarts: Bool,
) -> Text {
  var text = "{customer} returned {amount else "a part"}"
  if tank is some(name) { text.add(" to tank {name}") }
  if counted_as.restriction is not :cleared {
    verdict = counted_as.restriction.verdict()
    text.add(", counted as {verdict} like the shipment on line {counted_as.line}")
  }

  if restarts { text.add(", so the lot's hours count from now") }
  text
}

fn shortfall(progress: Progress?) -> Text {
  so_far = progress else return ""
  " after {elapsed(so_far.had)}, of the {so_far.needed} h needed"
}

// Rounds down, so that a purification that fell short never looks complete.
pub fn elapsed(time: Duration) -> Text {
  minutes = time / 1m
  if minutes % 60 == 0 { "{minutes / 60} h" } else { "{minutes / 60} h {minutes % 60} min" }
}
