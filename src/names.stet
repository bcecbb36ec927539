// Gives each name one spelling, so that a closure of "north cove" reaches "North Cove".
import unicode

pub type Names { by_key: Map<Text, Text> = Map() }

pub fn Names.new() -> Names { Names {} }

// Any alphabet's will do. Unicode counts some ditto marks and apostrophes as modifier letters, so
// one of those has to have a case.
pub fn has_letter_or_digit(name: Str) -> Bool {
  name.chars.any(c => match unicode.category(c) {
    :titlecase_letter | :other_letter | :decimal_number | :letter_number | :other_number => true
    else => unicode.is_upper(c) or unicode.is_lower(c)
  })
}

// Phones and word processors swap these marks for others that look the same, without asking.
fn plain_mark(c: Char) -> Char {
  match c {
    '\u{2018}'..='\u{201b}' => '\''                                          // curly apostrophes
    '`' | '\u{b4}' | '\u{2b9}' | '\u{2bb}' | '\u{2bc}' | '\u{2032}' => '\''  // accents and primes
    '\u{201c}'..='\u{201f}' | '\u{2033}' => '"'
    '\u{2212}' => '-'  // the minus sign
    else => if unicode.category(c) is :dash_punctuation { '-' } else { c }
  }
}

const dot_above: Char = '\u{307}'

// Turkish pairs I with ı and İ with i, while other languages pair I with i, so all four become i.
pub fn without_case(name: Str) -> Text {
  var folded = "", is_in_i = false
  for c in unicode.nfd(unicode.name_key(name)).chars {
    // A letter's accents come after it, and so does the dot of İ.
    if unicode.category(c) is not :nonspacing_mark { is_in_i = c is 'i' | 'ı' }
    if is_in_i and c == dot_above { continue }
    folded.push_char(if c == 'ı' { 'i' } else { c })
  }

  folded
}

// The marks come last, since changing case can make one: the capital of ŉ has an apostrophe.
fn key(name: Str) -> Text {
  var plain = ""
  for c in without_case(name).chars { plain.push_char(plain_mark(c)) }
  plain
}

pub spec fn is_same_name(a: Str, b: Str) -> Bool { key(a) == key(b) }

// Returns the name as it was first spelled.
pub fn Names.add(edit self, name: Str) -> Text {
  // Every name in the files comes through here, so none is just a mark, such as a ditto.
  proved require has_letter_or_digit(name)

  @by_key.get_or_insert(key(name), name)
}

pub fn Names.find(self, name: Str) -> Str? { @by_key.get(key(name)) }
