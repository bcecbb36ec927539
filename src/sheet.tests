test "columns are found by name, and blank rows are skipped" {
  found = rows("\u{feff}Note, B ,a\r\n\"x,\ny\",2,1\r\n\r\n , ,\r\n,,3\r\n", ["a", "b"])
  expect found.map(row => row.line) == [2, 6]
  expect found[0].required("a") == "1" and found[0].optional("note") == "x, y"
  expect found[1].required("b") fails Problem { line: 6, message: "the b column is blank" }
}

test "an empty file isn't taken for one with no rows" {
  expect rows("a,b\n", ["a", "b"]).is_empty()
  expect rows(each("", "a\n", "1,2\n"), ["a", "b"]) fails Problem {
    line: 1,
    message: "the header needs the columns a,b",
  }
}

test "malformed CSV is refused" {
  expect rows(each("a,b\n1\n", "a,b\n1,2,3\n", "a,b\n1,\"2\n"), ["a"]) fails Problem { line: 2, .. }
  expect rows("a,A\n", ["a"]) fails Problem { line: 1, .. }
}

expect tidy(" North\u{a0} Co\u{200b}ve\t") == "North Cove"
expect tidy("a\u{1b}[2J") == "a [2J"
