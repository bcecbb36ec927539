import random
import server/scenarios { CommandResult, run_command }
import ./commands { with_example, write_closures, write_records }

fn is_pointed_out(closed: Text, harvested: Text) -> Bool {
  lookalikes([closed], [closed, harvested]) == [Lookalike { name: closed, other: harvested }]
}

test "a slip in a bed's name is pointed out, whichever file has it" {
  (a, b) = each(
    ("Tom's Cove", "Toms Cove"),
    ("St. Mary's 2", "St Marys #2"),
    ("Baie Sainte-Hélène", "baie sainte helene"),
    ("North Cove", "NorthCove"),
    ("North Cove", "Nort Cove"),
    ("North Cove", "North Coves"),
    ("North Cove", "North Cvoe"),
    ("North Cove", "Morth Cove"),
    ("North Cove", "N\u{43e}rth Cove"),  // a Cyrillic o
    ("Kızılkaya", "KIZIL KAYA"),
    ("Area 12", "Aera 12"),
    ("East Bar", "East Br"),
    ("North Cove", "N0rth Cove"),
    ("Area12", "Aera12"),
    ("St.Marys", "St. Mary"),
  )

  expect is_pointed_out(a, b) and is_pointed_out(b, a)
}

test "beds that are plainly different aren't" {
  (a, b) = each(
    ("East Bar", "West Bar"),
    ("Area 12", "Area 13"),
    ("Area 120", "Area 102"),
    ("Lease A", "Lease B"),
    ("Cove", "Cove 2"),
    ("Cove", "Covers"),
    ("?", "Cove"),
  )

  expect lookalikes([a, b], [a, b]).is_empty()
}

const plain_words: List<Text> = ["bar", "bay", "hill", "lease", "north"]
const labels: List<Text> = ["b", "e", "l", "ne", "7", "12", "120", "12b"]

// Adds, drops, swaps or changes one letter. It adds no digit, since that would be a new label.
fn mistyped(word: Str, edit rng: random.Rng) -> Text {
  (at, key) = (rng.below(word.size), Char("aelz0"[rng.below(5)]))
  match rng.below(4) {
    0 if not key.is_digit() => "{word[..at]}{key}{word[at..]}"
    1 => "{word[..at]}{word[at + 1..]}"
    2 if at > 0 => "{word[..at - 1]}{word[at..at + 1]}{word[at - 1..at]}{word[at + 1..]}"
    else => "{word[..at]}{key}{word[at + 1..]}"
  }
}

test "any one slip outside a label is pointed out, however the names are spaced" (seed: u32) {
  var rng = random.new(seed)
  for _ in 0..20 {
    known = plain_words + labels
    var words = List.filled_by(rng.below(3), _ => known[rng.below(known.size)])
    at = rng.below(words.size + 1)
    words.insert(at, plain_words[rng.below(plain_words.size)])
    gaps = [" ", " ", "", "-", ". "]
    right = words.join(gaps[rng.below(gaps.size)])
    words[at] = mistyped(words[at], edit rng)
    wrong = words.join(gaps[rng.below(gaps.size)])
    expect wrong == right or (is_pointed_out(right, wrong) and is_pointed_out(wrong, right))
  }
}

test "names that differ only in a label aren't" {
  (a, b) = (each(labels), each(labels))
  expect lookalikes(["North {a}"], ["North {b}"]).is_empty()
}

expect lookalikes(["Cove", "Coves"], ["Cove", "Coves"]).size == 1

test "a closed bed that has no harvest is pointed out" with scenarios {
  with_example(() => {
    write_closures("Nort Cove,2026-11-02,,")
    expect run_command("records closures --brief").stdout
      .ends_with("how they're spelled: Nort Cove\n")
  })
}

test "a misspelled harvest is pointed out, even if another is spelled right" with scenarios {
  with_example(() => {
    write_closures("Tom's Cove,2020-01-01,,")
    write_records("2020-01-01 06:00,harvest,A,Tom's Cove,\n2020-01-01 06:00,harvest,B,Toms Cove,")
    expect run_command("records closures --brief").stdout.lines().last_items(2) == [
      "1 cleared, 0 held, 1 barred",
      "Closures of Tom's Cove don't reach harvests from Toms Cove, so check that these are two beds.",
    ]
  })
}

test "a tank that's spelled in two ways is pointed out" with scenarios {
  (right, wrong) = each(("T1", "T-1"), ("Tank 1", "Tank1"), ("North Tank", "Nroth Tank"))
  with_example(() => {
    write_closures("Flats,2020-01-01,,")
    write_records("""
      2020-01-01 06:00,harvest,A,Cove,
      2020-01-01 06:00,harvest,B,Flats,
      2020-01-01 07:00,enter,A,,{right}
      2020-01-01 07:00,enter,B,,{wrong}
      2020-01-01 07:00,start,,,T2
      """)

    expect run_command("records closures --brief").stdout.lines().last_items(2) == [
      "1 cleared, 0 held, 1 barred",
      "Lots in {right} don't share water with lots in {wrong}, so check that these are two tanks.",
    ]
  })
}

test "capitals that leave out accents are another bed, and are pointed out" with scenarios {
  printed = """
    LOT  VERDICT  TANK    NOTE
    A    barred   Tank 1
    B    cleared  Tank1

    1 cleared, 0 held, 1 barred
    Closures of Sainte-Hélène don't reach harvests from SAINTE-HELENE, so check that these are two beds.
    Lots in Tank 1 don't share water with lots in Tank1, so check that these are two tanks.

    """

  with_example(() => {
    write_closures("Sainte-Hélène,2026-11-02,,")
    write_records("""
      2026-11-03 06:00,harvest,A,Sainte-Hélène,,,
      2026-11-03 06:30,harvest,B,SAINTE-HELENE,,,
      2026-11-03 08:00,enter,A,,Tank 1,,
      2026-11-03 08:00,enter,B,,Tank1,,
      """)

    expect run_command("records closures --brief") == CommandResult { stdout: printed }
  })
}
