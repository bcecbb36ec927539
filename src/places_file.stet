// Reads the dealer's list of beds and tanks, which settles which names are real.
import ./names { Names }
import ./sheet { Row }
import ./stock { Event }

pub type Kind = bed | tank

pub type Places { beds: Names = Names(), tanks: Names = Names() }

pub fn read(text: Str) -> Places {
  var places = Places {}
  for row in sheet.rows(text, ["kind", "name"]) {
    _ = match read_kind(row) {
      :bed => places.beds.add(row.name("name"))
      :tank => places.tanks.add(row.name("name"))
    }
  }

  places
}

fn read_kind(row: Row) -> Kind {
  word = row.required("kind")
  Kind.from_name(word.lower_ascii())
    else fail row.problem("\"{word}\" isn't a kind of place, which is bed or tank")
}

pub fn Places.has(self, kind: Kind, name: Str) -> Bool {
  match kind {
    :bed => @beds.find(name) is not none
    :tank => @tanks.find(name) is not none
  }
}

// The list has any bed or tank that the event names.
pub spec fn Places.has_all_in(self, event: Event) -> Bool {
  match event {
    :harvest(_, bed) => @has(:bed, bed)
    :enter(_, tank) | :leave(_, tank) | :start(tank) | :stop(tank) | :check(tank) =>
      @has(:tank, tank)
    :split(_, _) | :merge(_, _) => true
  }
}

// Without a list, any name is accepted.
pub fn expect_listed(places: Places?, kind: Kind, name: Str, row: Row) {
  if places is some(listed) and not listed.has(kind, name) {
    fail row.problem("the list of places has no {kind.name} named {name}")
  }
}
