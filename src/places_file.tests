test "a name is listed only as the kind that its rows give" {
  places = read("kind,name\nbed,Cove\ntank,T1\nbed,Pound\ntank,Pound\n")
  listed = ["Cove", "T1", "Pound", "T01"].map(name => Kind.all.filter(it => places.has(it, name)))
  expect listed == [[:bed], [:tank], [:bed, :tank], []]
}

test "capitals, spacing, apostrophes, repeats and other columns don't matter" {
  places = read("Name,note,KIND\ntom’s  cove,leased,BED\n,,\nt1,, Tank\nt1,,tank\n")
  expect places.has(:bed, "Tom's Cove") and places.has(:tank, "T1")
  expect not places.has(:bed, "Toms Cove")
}

test "a place that can't be understood is refused" {
  row = each("pond,T1", "beds,Cove", ",Cove", "bed,", "tank, ", "bed,Cove;Flats", "tank,T1;T2")
  expect read("kind,name\nbed,Bar\n{row}\n") fails sheet.Problem { line: 3, .. }
}

expect read("") fails sheet.Problem { line: 1, message: "the header needs the columns kind,name" }
