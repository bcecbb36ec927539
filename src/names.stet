// Gives each name one spelling, so that a closure of "north cove" reaches "North Cove".
import unicode

pub type Names { by_key: Map<Text, Text> = Map() }

pub fn Names.new() -> Names { Names {} }

// Returns the name as it was first spelled.
pub fn Names.add(edit self, name: Str) -> Text {
  @by_key.get_or_insert(unicode.name_key(name), name)
}

pub fn Names.find(self, name: Str) -> Str? { @by_key.get(unicode.name_key(name)) }

test "a name keeps its first spelling" {
  var names = Names()
  expect names.add("Baie Sainte-Hélène") == "Baie Sainte-Hélène"
  expect names.add("BAIE SAINTE-HE\u{301}LÈNE") == "Baie Sainte-Hélène"
  expect names.add("Cove") == "Cove"
  expect names.find("cove") == "Cove" and names.find("Bar") is none
}
