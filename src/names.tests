import server/scenarios { CommandResult, run_command }
import ./commands {
  rain_closure, refusal, with_example, write_closures, write_places, write_records,
}

test "a name keeps its first spelling" {
  var names = Names()
  expect names.add("Baie Sainte-Hélène") == "Baie Sainte-Hélène"
  expect names.add("BAIE SAINTE-HE\u{301}LÈNE") == "Baie Sainte-Hélène"
  expect names.add("Cove") == "Cove"
  expect names.find("cove") == "Cove" and names.find("Bar") is none
}

// The iota below ᾳ becomes a letter of its own. Decomposing first keeps any accent on the alpha.
fn capitals(name: Str) -> Text { unicode.nfc(unicode.upper(unicode.nfd(name))) }

test "a name is the same in capitals or small letters, whatever character it has" {
  accent = each("", "\u{301}", "\u{307}", "\u{323}")
  for code in 0..=0x10ffff {
    c = Char.of(u32(code)) else continue
    if unicode.upper("{c}") == unicode.lower("{c}") { continue }

    var names = Names()
    name = names.add(unicode.nfc("a{c}{accent}"))
    expect names.find(capitals(name)) == name and names.find(unicode.lower(name)) == name

    // Turkish pairs i with İ, and ı with I.
    expect names.find(capitals(name.replace("i", "İ"))) == name
    expect names.find(unicode.lower(name.replace("I", "ı").replace("İ", "i"))) == name
  }
}

test "I, i, İ and ı are one letter, but other accents still tell names apart" {
  var names = Names()
  expect ["i", "í", "ï", "iz", "iż"].all(name => names.add(name) == name)
  expect names.find(each("I", "İ", "ı", "I\u{307}")) == "i"
}

test "it doesn't matter which apostrophe, quotation mark or dash was typed" {
  var names = Names()
  first = names.add(`Tom's "Big" Cove-2`)
  (apostrophe, dash) = (each("'", "’", "‘", "ʼ", "`", "´"), each("-", "‑", "–", "—", "−"))
  typed = "Tom{apostrophe}s “Big” Cove{dash}2"
  expect names.find(typed) == first and names.add(typed) == first
}

test "names that differ in where a mark is stay apart" {
  var names = Names()
  expect ["1-12", "11-2", "1.12", "112"].all(name => names.add(name) == name)
}

test "a letter or digit may be in any alphabet, but no ditto mark is one" {
  for name in "a #8 Б ǅ 湾 \u{628} \u{663} ፩ 〇 Ⅳ ʻEwa".words() { expect has_letter_or_digit(name) }
  for mark in "\" '' ” \u{3003} \u{2ba} ʼʼ 々 -\"- — ? ↑ \u{301}".words() {
    expect not has_letter_or_digit(mark)
  }
}

test "a closure reaches a harvest that's typed with a curly apostrophe" with scenarios {
  with_example(() => {
    write_closures("Tom's Cove,2020-01-01,,")
    write_records("2020-01-01 06:00,harvest,A,Tom's Cove,\n2020-01-01 06:00,harvest,B,Tom’s Cove,")
    expect run_command("records closures --brief").stdout.ends_with("0 cleared, 0 held, 2 barred\n")
  })
}

test "a closure reaches a Turkish name that's in capitals" with scenarios {
  summary = """
    LOT  VERDICT  TANK  NOTE
    A    barred   -
    B    barred   -
    C    barred   -
    D    barred   -
    E    cleared  -

    1 cleared, 0 held, 4 barred

    """

  with_example(() => {
    write_closures("Kızılkaya,2026-11-02,,\nİzmir,2026-11-02,,")
    write_records("""
      2026-11-03 06:00,harvest,A,Kızılkaya,
      2026-11-03 06:01,harvest,B,KIZILKAYA,
      2026-11-03 06:02,harvest,C,İZMİR,
      2026-11-03 06:03,harvest,D,izmir,
      2026-11-03 06:04,harvest,E,East Bar,
      """)

    expect run_command("records closures --brief") == CommandResult { stdout: summary }
  })
}

test "a ditto mark isn't taken for a name" with scenarios {
  ditto = `""""`
  (cells, column) = each(("harvest,B,{ditto},,,", "from"), ("ship,A,,,{ditto},3 bags", "customer"))
  with_example(() => {
    write_closures(rain_closure)
    write_records("2026-11-03 06:00,harvest,A,North Cove,,,\n2026-11-03 06:30,{cells}")
    expect run_command("records closures --brief") == refusal(
      1,
      "records:3: the name \" in the {column} column has no letter or digit, so write it out",
    )
  })
}

test "every name in each file needs a letter or a digit" with scenarios {
  (file, cells) = each(
    ("records", "harvest,?,East Bar,,,"),
    ("records", "split,B,?,,,"),
    ("records", "merge,B,A; ?,,,"),
    ("records", "start,,,?,,"),
    ("records", "end,A,,?,,"),
    ("records", "return,A,,,?,"),
    ("closures", "?,2026-11-02,,"),
    ("places", "bed,?"),
    ("places", "tank,?"),
  )

  with_example(() => {
    match file {
      "records" => write_records("2026-11-03 06:00,{cells}")
      "closures" => write_closures(cells)
      else => write_places(cells)
    }

    outcome = run_command("records closures --places places")
    expect outcome.exit_code == 1 and outcome.stdout == ""
    expect outcome.stderr.starts_with("lot-tracer: {file}:2: the name ? in the ")
  })
}
