// Finds beds whose names may be misspelled, since a closure misses a harvest if either one is.
import unicode

// A bed that has a closure, and another that was harvested and may be the same one.
pub data Lookalike { closed: Text, harvested: Text }

// `letters` are the name's letters and digits, with no accents or capitals. `labels` are its words
// that are short or have a digit, as in Lease B or Area 12, where one letter makes another bed.
data Outline { letters: List<Char>, labels: List<Text> }

const longest_label = 2

fn outline(name: Str) -> Outline {
  var letters = List<Char>(), labels = List<Text>()
  for word in unicode.words(unicode.name_key(name)) {
    var kept = ""
    for c in unicode.nfkd(word).chars {
      if unicode.is_letter(c) or unicode.is_digit(c) { kept.push_char(c) }
    }

    letters.extend(kept.char_list())
    if 1 <= kept.char_count() <= longest_label or kept.chars.any(unicode.is_digit) {
      labels.push(kept)
    }
  }

  Outline { letters, labels }
}

// True if they differ by at most one letter that's added, dropped or changed, or two swapped.
fn is_within_one_slip(a: [Char], b: [Char]) -> Bool {
  var same = 0
  while same < a.size and same < b.size and a[same] == b[same] { same += 1 }
  if same == a.size or same == b.size { return (a.size - b.size).abs() <= 1 }

  (x, y) = (a[same..], b[same..])
  x[1..] == y
    or x == y[1..]
    or x[1..] == y[1..]
    or (x.get(1) == y[0] and y.get(1) == x[0] and x[2..] == y[2..])
}

fn Outline.resembles(self, other: Outline) -> Bool {
  @letters == other.letters
    or (@labels == other.labels and is_within_one_slip(@letters, other.letters))
}

// Returns each pair once. These are only pointed out, since they may really be two beds.
pub fn lookalikes(closed: [Text], harvested: [Text]) -> List<Lookalike> {
  outlines = harvested.map(bed => outline(bed))
  var found = List<Lookalike>(), done = Set<Text>()
  for bed in closed {
    done.add(bed)
    own = outline(bed)
    for at, other in harvested {
      if own.resembles(outlines[at]) and not done.has(other) {
        found.push(Lookalike { closed: bed, harvested: other })
      }
    }
  }

  found
}
