// Reads a CSV file that people keep, by the names in its header.
import csv
import unicode
import ./names { has_letter_or_digit }

// What's wrong with a file, in words for the person who keeps it.
pub data Problem { line: Size, message: Text }

pub data Row { line: Size, cells: Map<Text, Text> }

// Returns the rows that aren't blank. Columns other than the required ones may be present too.
pub fn rows(text: Str, required: [Str]) -> List<Row> {
  read_rows(text, required) catch csv.ParseError(e) {
    fail Problem { line: e.line, message: "{e.kind.message()}" }
  }
}

fn read_rows(text: Str, required: [Str]) -> List<Row> {
  var reader = csv.named_reader(text, ','), found = List<Row>()
  expect_one_row(reader.names, 1)
  reader.rename_columns(name => tidy(name).lower_ascii())
  if not required.all(column => reader.names.has(column)) {
    fail Problem { line: 1, message: "the header needs the columns {required.join(",")}" }
  }

  while reader.next() {
    expect_one_row(reader.row, reader.line)
    var cells = Map<Text, Text>()
    for at, cell in reader.row {
      tidied = tidy(cell)
      if tidied != "" { cells[reader.names[at]] = tidied }
    }

    if not cells.is_empty() { found.push(Row { line: reader.line, cells }) }
  }

  found
}

// To CSV, all that's between two stray quotes, such as ditto marks, is one cell with line breaks.
// That would lose the rows in between, so only one of a row's lines may have a row's commas.
fn expect_one_row(cells: [Text], line: Size) {
  if not cells.any(cell => cell.has('\n')) { return }
  if cells.join(",").lines().count(typed => typed.count(",") >= cells.size - 1) > 1 {
    fail Problem {
      line,
      message: "a quote here seems to take in the next row, so remove it or keep its cell on one line",
    }
  }
}

// Drops what can't be seen, and leaves one space between words. So two names that look alike
// aren't told apart by their spacing, and no cell can send commands to a terminal.
pub fn tidy(cell: Str) -> Text {
  var tidied = "", has_gap = false
  for c in cell.chars {
    if unicode.is_default_ignorable(c) { continue }
    if c.is_space() or c.is_unsafe_to_print() {
      has_gap = tidied != ""
      continue
    }

    if has_gap { tidied.push(' ') }
    has_gap = false
    tidied.push_char(c)
  }

  tidied
}

pub fn Row.problem(self, message: Str) -> Problem { Problem { line: @line, message } }

// Returns none if the cell is blank.
pub fn Row.optional(self, column: Str) -> Str? { @cells.get(column) }

pub fn Row.required(self, column: Str) -> Str {
  @optional(column) else fail @problem("the {column} column is blank")
}

// A semicolon separates the lots of a merge. Anywhere else, a list would pass for one new name.
pub fn Row.name(self, column: Str) -> Str {
  name = @required(column)
  if name.has(';') {
    fail @problem("the {column} column takes one name, with no semicolon")
  }

  @expect_name(column, name)
  name
}

// A ditto mark would pass for a place or a customer of its own.
pub fn Row.expect_name(self, column: Str, name: Str) {
  if not has_letter_or_digit(name) {
    fail @problem("the name {name} in the {column} column has no letter or digit, so write it out")
  }
}
