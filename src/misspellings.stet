// Finds beds and tanks whose names may be misspelled, since a restriction doesn't pass from one
// spelling to another.
import unicode
import ./closures { ByBed }
import ./names { without_case }
import ./records_file { Record }

// Two names that may be meant for the same place.
pub data Lookalike { name: Text, other: Text }

// `unharvested_beds` have a closure and no harvest, which may mean that a name is misspelled. So
// may the `bed_lookalikes` of the other closed beds, and the `tank_lookalikes`.
pub data SpellingDoubts {
  unharvested_beds: List<Text> = [],
  bed_lookalikes: List<Lookalike> = [],
  tank_lookalikes: List<Lookalike> = [],
}

pub fn doubts(records: [Record], closures: ByBed, tanks: [Text]) -> SpellingDoubts {
  var harvested_beds = Set<Text>()
  for record in records {
    if record.event is :harvest(_, bed) { harvested_beds.add(bed) }
  }

  SpellingDoubts {
    unharvested_beds: closures.keys().filter(bed => not harvested_beds.has(bed)),
    bed_lookalikes: lookalikes(
      closures.keys().filter(bed => harvested_beds.has(bed)),
      harvested_beds.keys(),
    ),
    tank_lookalikes: lookalikes(tanks, tanks),
  }
}

// `letters` are the name's letters and digits, with no accents or capitals. `in_label` says of each
// whether it's in a number or a short word, as in Area 12 or Lease B, where one letter makes
// another place.
data Outline { letters: List<Char> = [], in_label: List<Bool> = [] }

const longest_label = 2

fn outline(name: Str) -> Outline {
  var found = Outline {}
  for word in unicode.words(without_case(name)) {
    kept = unicode.nfkd(word).char_list().filter(c => unicode.is_letter(c) or unicode.is_digit(c))
    for run in kept.chunks_by(c => unicode.is_digit(c)) {
      found.letters.extend(run)
      found.in_label.grow_by(run.size, unicode.is_digit(run[0]) or run.size <= longest_label)
    }
  }

  found
}

// True if they differ by at most one letter that's added, dropped or changed, or two swapped, and
// not just in a label. A word that's a label in only one of them may be a longer one, mistyped.
fn Outline.resembles(self, other: Outline) -> Bool {
  (a, b) = (@letters, other.letters)
  var at = 0
  while at < a.size and at < b.size and a[at] == b[at] { at += 1 }
  if a.size > b.size { return a[at + 1..] == b[at..] and @could_be_extra(at) }
  if a.size < b.size { return a[at..] == b[at + 1..] and other.could_be_extra(at) }
  if at == a.size { return true }

  is_swap = a.get(at + 1) == b[at] and b.get(at + 1) == a[at]
  end = if is_swap { at + 2 } else { at + 1 }
  a[end..] == b[end..] and (@in_label[at..end].has(false) or other.in_label[at..end].has(false))
}

// Where a letter is repeated, as in Lease E, any of them may be the one that the other name lacks.
fn Outline.could_be_extra(self, last: Int) -> Bool {
  var first = last
  while first > 0 and @letters[first - 1] == @letters[last] { first -= 1 }
  @in_label[first..last + 1].has(false)
}

// Pairs each of `names` with the `others` that resemble it, and returns each pair once. These are
// only pointed out, since they may really be two places.
fn lookalikes(names: [Text], others: [Text]) -> List<Lookalike> {
  outlines = others.map(other => outline(other))
  var found = List<Lookalike>(), done = Set<Text>()
  for name in names {
    done.add(name)
    own = outline(name)
    for at, other in others {
      if own.resembles(outlines[at]) and not done.has(other) {
        found.push(Lookalike { name, other })
      }
    }
  }

  found
}
