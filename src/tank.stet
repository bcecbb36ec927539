// One tank of seawater, and the clock that times its purification.
//
// The lots in a tank share its water, so they have one restriction between them. Each method that
// takes `now` stands for a record of the tank at that time, which shows that it ran until then.
import ./restriction { Restriction, at_least, strictest }

// `clock` is none unless the tank is running on clean water. It's then the time when it started, or
// when restricted oysters last joined. `entered` has each lot in the tank, and when it came.
pub type Tank {
  pub readonly restriction: Restriction = :cleared,
  pub readonly clock: Moment? = none,
  pub readonly entered: Map<Text, Moment> = Map(),
}
  claim if @entered.is_empty() { @restriction is :cleared }

pub fn Tank.new() -> Tank { Tank {} }

const micros_per_hour = 3_600_000_000

// The lot is held, and has had all of its hours since it came and since the clock last started.
pub spec fn Tank.has_purified(self, lot: Str, now: Moment) -> Bool {
  @restriction is :held(hours)
    and @clock is some(started)
    and @entered.get(lot) is some(came)
    and now.micros() - started.micros() >= hours * micros_per_hour
    and now.micros() - came.micros() >= hours * micros_per_hour
}

pub spec fn Tank.has_purified_all(self, now: Moment) -> Bool {
  every lot, _ in @entered { @has_purified(lot, now) }
}

pub spec fn Tank.has_nothing_after(self, time: Moment) -> Bool {
  (if @clock is some(started) { started <= time }) and every _, came in @entered { came <= time }
}

// Returns the time from which the lot's hours count, or none if they aren't counting.
pub fn Tank.purifying_since(self, lot: Str) -> Moment? {
  claim (result is none) == (@clock is none or not @entered.has(lot))
  claim if result is some(since) and @clock is some(started) and @entered.get(lot) is some(came) {
    since >= started and since >= came and (since == started or since == came)
  }

  max(try @clock, try @entered.get(lot))
}

pub fn Tank.is_finished_with(self, lot: Str, now: Moment) -> Bool {
  claim result == @has_purified(lot, now)

  :held(hours) = @restriction else return false
  since = @purifying_since(lot) else return false
  (now - since) / 1h >= hours
}

pub fn Tank.is_finished(self, now: Moment) -> Bool {
  @entered.all((lot, _) => @is_finished_with(lot, now))
}

// Lifts the restriction if every lot in the tank has had its hours.
pub fn Tank.check(edit self, now: Moment) {
  claim @restriction == if (old self).has_purified_all(now) { :cleared } else { old @restriction }
  claim @clock == old @clock and identical(@entered, old @entered)

  if @is_finished(now) { @restriction = :cleared }
}

pub fn Tank.start(edit self, now: Moment) { @clock = now }

pub fn Tank.stop(edit self, now: Moment) {
  @check(now)
  @clock = none
}

// If the lot is here already, more of its oysters are joining it, so its own hours start again.
pub fn Tank.admit(edit self, lot: Str, brings: Restriction, now: Moment) {
  claim at_least(@restriction, brings)
  claim at_least(@restriction, old @restriction) or (old self).has_purified_all(now)

  @check(now)
  @restriction = strictest(@restriction, brings)
  if brings is not :cleared and @clock is not none { @clock = now }
  @entered[lot] = now
}

// Returns the restriction on any of the lot's oysters that are taken out now.
pub fn Tank.leaving_restriction(self, lot: Str, now: Moment) -> Restriction {
  if @is_finished_with(lot, now) { :cleared } else { @restriction }
}

// Takes the lot out, and returns the restriction that it leaves with.
pub fn Tank.release(edit self, lot: Str, now: Moment) -> Restriction {
  claim result == if (old self).has_purified(lot, now) { :cleared } else { old @restriction }

  leaves_with = @leaving_restriction(lot, now)
  @entered.swap_remove(lot)
  if @entered.is_empty() { @restriction = :cleared }

  // This may have been the one lot that the others were waiting for.
  @check(now)
  leaves_with
}

// The part has been in the water for as long as its parent has.
pub fn Tank.split(edit self, part: Str, parent: Str) {
  require @entered.has(parent)

  @entered[part] = @entered[parent]
}

// The merged lot has only had the hours of whichever came later.
pub fn Tank.merge(edit self, lot: Str, absorbed: Str) {
  require @entered.has(lot), @entered.has(absorbed)

  came = max(@entered[lot], @entered[absorbed])
  @entered.swap_remove(absorbed)
  @entered[lot] = came
}
