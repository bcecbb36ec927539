// The closures of growing beds, and what they mean for a harvest.
import ./restriction { Hours, Restriction, at_least, strictest }
import ./times { Boundary }

// The bed is closed from `from` up to, but not including, `reopens`, which is none while the
// closure lasts. `purify_hours` is none if purification can't remedy it.
pub data Closure {
  line: Size,
  from: Boundary,
  reopens: Boundary?,
  purify_hours: Hours?,
  description: Text = "",
}

pub type ByBed = Map<Text, List<Closure>>

pub fn Closure.covers(self, time: Moment) -> Bool {
  claim result == not (time < @from.moment or (@reopens is some(end) and end.moment <= time))

  @from.moment <= time and (if @reopens is some(end) { time < end.moment } else { true })
}

// Like `covers`, but reads its dates, and its times that have no offset, at this offset from UTC.
pub fn Closure.covers_at_offset(self, time: Moment, offset: Duration) -> Bool {
  @from.at_offset(offset) <= time
    and (if @reopens is some(end) { time < end.at_offset(offset) } else { true })
}

pub fn Closure.restriction(self) -> Restriction {
  claim if @purify_hours is some(hours) { result == :held(hours) } else { result is :barred }

  if @purify_hours is some(hours) { :held(hours) } else { :barred }
}

// Returns the restriction on oysters harvested at `time` from a bed that has these closures.
pub fn harvest_restriction(closures: [Closure], time: Moment) -> Restriction {
  // Nothing from a closed bed is cleared, and nothing from an open one is restricted.
  claim (result is :cleared) == not closures.any(closure => closure.covers(time))

  // It's the strictest of the closures in force, whatever their order.
  claim every closure in closures {
    if closure.covers(time) { at_least(result, closure.restriction()) }
  }

  claim result is :cleared
    or any closure in closures { closure.covers(time) and result == closure.restriction() }

  var found = Restriction.cleared
  for closure in closures {
    if closure.covers(time) { found = strictest(found, closure.restriction()) }
  }

  found
}
