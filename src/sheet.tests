import random
import server/scenarios { run_command, write_file }
import ./commands { refusal, with_example }
import ./fixtures { closures_text }

test "columns are found by name, and blank rows are skipped" {
  found = rows("\u{feff}Note, B ,a\r\n\"x,\ny\",2,1\r\n\r\n , ,\r\n,,3\r\n", ["a", "b"])
  expect found.map(row => row.line) == [2, 6]
  expect found[0].required("a") == "1" and found[0].optional("note") == "x, y"
  expect found[1].required("b") fails Problem { line: 6, message: "the b column is blank" }
}

test "an empty file isn't taken for one with no rows" {
  expect rows("a,b\n", ["a", "b"]).is_empty()
  expect rows(each("", "a\n", "1,2\n"), ["a", "b"]) fails Problem {
    line: 1,
    message: "the header needs the columns a,b",
  }
}

test "malformed CSV is refused" {
  expect rows(each("a,b\n1\n", "a,b\n1,2,3\n", "a,b\n1,\"2\n"), ["a"]) fails Problem { line: 2, .. }
  expect rows("a,A\n", ["a"]) fails Problem { line: 1, .. }
}

// What a person may type in a cell: plain text, quoted text, ditto marks and half-quoted text.
const typed_cells: List<Text> = ["x", "x", "x", "", `"x, y"`, `"`, `"`, `"x`, `"x, y`, `3"`]

test "each line that was typed as a row is read as one, or else the file is refused" (seed: u32) {
  var rng = random.new(seed)
  for _ in 0..100 {
    (width, height) = (2 + rng.below(4), 1 + rng.below(4))
    var text = List.filled_by(width, at => "c{at}").join(",")
    for _ in 0..height {
      var cells = List.filled_by(width, _ => typed_cells[rng.below(typed_cells.size)])
      cells[rng.below(width)] = "x"  // so that the row isn't blank
      text.add("\n{cells.join(",")}")
    }

    found = rows(text, []) catch _ { continue }
    expect found.map(row => Int(row.line)) == List.filled_by(height, at => at + 2)
  }
}

expect rows("a,b,\"note\n1,2,3\"\n4,5,6\n", ["a", "b"]) fails Problem { line: 1, .. }

test "a note may have line breaks and commas" {
  note = each("rain\nwind", "rain, wind,\nand tide", "rain, wind, tide, ice\n\nsee Al, or Bo\n")
  expect rows("a,b,note\n1,2,\"{note}\"\n3,4,\n", ["a", "b"]).map(row => row.required("a"))
    == ["1", "3"]
}

expect tidy(" North\u{a0} Co\u{200b}ve\t") == "North Cove"
expect tidy("a\u{1b}[2J") == "a [2J"

test "ditto marks don't hide a closure" with scenarios {
  with_example(() => {
    rows = """
      North Cove,2026-11-02,,,a fuel spill
      South Flats,2026-11-02,,,"
      East Bar,2026-11-02,,,"
      """
    write_file("closures", closures_text(rows))

    expect run_command("records closures --brief") == refusal(
      1,
      "closures:3: a quote here seems to take in the next row, so remove it or keep its cell on one line",
    )
  })
}
