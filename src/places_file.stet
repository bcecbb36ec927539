// Reads the dealer's list of beds and tanks, which settles which names are real.
import ./names { Names, is_same_name }
import ./sheet { Row }
import ./stock { Event }

pub type Kind = bed | tank

pub type Places { beds: Names = Names(), tanks: Names = Names() }

pub fn read(text: Str) -> Places {
  // The list has just the names in its rows, and a bed never passes for a tank or a tank for a bed.
  claim if succeeds {
    last sheet.rows returned found and result.is_listed_by(found)
  }

  var places = Places {}
  rows = sheet.rows(text, ["kind", "name"])
  for at, row in rows {
    invariant places.is_listed_by(rows[..at])

    places.add(row)
  }

  places
}

spec fn Places.is_listed_by(self, rows: [Row]) -> Bool {
  every kind: Kind, name: Text {
    if @has(kind, name) returns _ {
      @has(kind, name) == any row in rows { lists(row, kind, name) }
    }
  }
}

spec fn lists(row: Row, kind: Kind, name: Str) -> Bool {
  row.cells.get("kind") is some(word)
    and word.lower_ascii() == kind.name
    and row.cells.get("name") is some(given)
    and is_same_name(given, name)
}

fn Places.add(edit self, row: Row) {
  claim if succeeds {
    every kind: Kind, name: Text {
      @has(kind, name) == ((old self).has(kind, name) or lists(row, kind, name))
    }
  }

  _ = match read_kind(row) {
    :bed => @beds.add(row.name("name"))
    :tank => @tanks.add(row.name("name"))
  }
}

fn read_kind(row: Row) -> Kind {
  word = row.required("kind")
  Kind.from_name(word.lower_ascii())
    else fail row.problem("\"{word}\" isn't a kind of place, which is bed or tank")
}

pub fn Places.has(self, kind: Kind, name: Str) -> Bool {
  match kind {
    :bed => @beds.find(name) is not none
    :tank => @tanks.find(name) is not none
  }
}

// The list has any bed or tank that the event names.
pub spec fn Places.has_all_in(self, event: Event) -> Bool {
  match event {
    :harvest(_, bed) => @has(:bed, bed)
    :enter(_, tank) | :leave(_, tank) | :start(tank) | :stop(tank) | :check(tank) =>
      @has(:tank, tank)
    :ship(_, tank, _, _) | :end(_, tank) | :return(_, tank, _, _) => if tank is some(name) {
      @has(:tank, name)
    } else {
      true
    }
    :split(_, _) | :merge(_, _) => true
  }
}

// Without a list, any name is accepted.
pub fn expect_listed(places: Places?, kind: Kind, name: Str, row: Row) {
  if places is some(listed) and not listed.has(kind, name) {
    fail row.problem("the list of places has no {kind.name} named {name}")
  }
}
