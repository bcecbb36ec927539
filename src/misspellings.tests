import random

fn is_pointed_out(closed: Text, harvested: Text) -> Bool {
  lookalikes([closed], [closed, harvested]) == [Lookalike { name: closed, other: harvested }]
}

test "a slip in a bed's name is pointed out, whichever file has it" {
  (a, b) = each(
    ("Tom's Cove", "Toms Cove"),
    ("St. Mary's 2", "St Marys #2"),
    ("Baie Sainte-Hélène", "baie sainte helene"),
    ("North Cove", "NorthCove"),
    ("North Cove", "Nort Cove"),
    ("North Cove", "North Coves"),
    ("North Cove", "North Cvoe"),
    ("North Cove", "Morth Cove"),
    ("North Cove", "N\u{43e}rth Cove"),  // a Cyrillic o
    ("Kızılkaya", "KIZIL KAYA"),
    ("Area 12", "Aera 12"),
    ("East Bar", "East Br"),
    ("North Cove", "N0rth Cove"),
    ("Area12", "Aera12"),
    ("St.Marys", "St. Mary"),
  )

  expect is_pointed_out(a, b) and is_pointed_out(b, a)
}

test "beds that are plainly different aren't" {
  (a, b) = each(
    ("East Bar", "West Bar"),
    ("Area 12", "Area 13"),
    ("Area 120", "Area 102"),
    ("Lease A", "Lease B"),
    ("Cove", "Cove 2"),
    ("Cove", "Covers"),
    ("?", "Cove"),
  )

  expect lookalikes([a, b], [a, b]).is_empty()
}

const plain_words: List<Text> = ["bar", "bay", "hill", "lease", "north"]
const labels: List<Text> = ["b", "e", "l", "ne", "7", "12", "120", "12b"]

// Adds, drops, swaps or changes one letter. It adds no digit, since that would be a new label.
fn mistyped(word: Str, edit rng: random.Rng) -> Text {
  (at, key) = (rng.below(word.size), Char("aelz0"[rng.below(5)]))
  match rng.below(4) {
    0 if not key.is_digit() => "{word[..at]}{key}{word[at..]}"
    1 => "{word[..at]}{word[at + 1..]}"
    2 if at > 0 => "{word[..at - 1]}{word[at..at + 1]}{word[at - 1..at]}{word[at + 1..]}"
    else => "{word[..at]}{key}{word[at + 1..]}"
  }
}

test "any one slip outside a label is pointed out, however the names are spaced" (seed: u32) {
  var rng = random.new(seed)
  for _ in 0..20 {
    known = plain_words + labels
    var words = List.filled_by(rng.below(3), _ => known[rng.below(known.size)])
    at = rng.below(words.size + 1)
    words.insert(at, plain_words[rng.below(plain_words.size)])
    gaps = [" ", " ", "", "-", ". "]
    right = words.join(gaps[rng.below(gaps.size)])
    words[at] = mistyped(words[at], edit rng)
    wrong = words.join(gaps[rng.below(gaps.size)])
    expect wrong == right or (is_pointed_out(right, wrong) and is_pointed_out(wrong, right))
  }
}

test "names that differ only in a label aren't" {
  (a, b) = (each(labels), each(labels))
  expect lookalikes(["North {a}"], ["North {b}"]).is_empty()
}

expect lookalikes(["Cove", "Coves"], ["Cove", "Coves"]).size == 1
