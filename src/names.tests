test "a name keeps its first spelling" {
  var names = Names()
  expect names.add("Baie Sainte-Hélène") == "Baie Sainte-Hélène"
  expect names.add("BAIE SAINTE-HE\u{301}LÈNE") == "Baie Sainte-Hélène"
  expect names.add("Cove") == "Cove"
  expect names.find("cove") == "Cove" and names.find("Bar") is none
}

// The iota below ᾳ becomes a letter of its own. Decomposing first keeps any accent on the alpha.
fn capitals(name: Str) -> Text { unicode.nfc(unicode.upper(unicode.nfd(name))) }

test "a name is the same in capitals or small letters, whatever character it has" {
  accent = each("", "\u{301}", "\u{307}", "\u{323}")
  for code in 0..=0x10ffff {
    c = Char.of(u32(code)) else continue
    if unicode.upper("{c}") == unicode.lower("{c}") { continue }

    var names = Names()
    name = names.add(unicode.nfc("a{c}{accent}"))
    expect names.find(capitals(name)) == name and names.find(unicode.lower(name)) == name

    // Turkish pairs i with İ, and ı with I.
    expect names.find(capitals(name.replace("i", "İ"))) == name
    expect names.find(unicode.lower(name.replace("I", "ı").replace("İ", "i"))) == name
  }
}

test "I, i, İ and ı are one letter, but other accents still tell names apart" {
  var names = Names()
  expect ["i", "í", "ï", "iz", "iż"].all(name => names.add(name) == name)
  expect names.find(each("I", "İ", "ı", "I\u{307}")) == "i"
}

test "it doesn't matter which apostrophe, quotation mark or dash was typed" {
  var names = Names()
  first = names.add(`Tom's "Big" Cove-2`)
  (apostrophe, dash) = (each("'", "’", "‘", "ʼ", "`", "´"), each("-", "‑", "–", "—", "−"))
  typed = "Tom{apostrophe}s “Big” Cove{dash}2"
  expect names.find(typed) == first and names.add(typed) == first
}

test "names that differ in where a mark is stay apart" {
  var names = Names()
  expect ["1-12", "11-2", "1.12", "112"].all(name => names.add(name) == name)
}

test "a letter or digit may be in any alphabet, but no ditto mark is one" {
  for name in "a #8 Б ǅ 湾 \u{628} \u{663} ፩ 〇 Ⅳ ʻEwa".words() { expect has_letter_or_digit(name) }
  for mark in "\" '' ” \u{3003} \u{2ba} ʼʼ 々 -\"- — ? ↑ \u{301}".words() {
    expect not has_letter_or_digit(mark)
  }
}
