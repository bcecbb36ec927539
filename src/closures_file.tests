import ./times { Boundary }

fn read_rows(rows: Str) -> ByBed {
  var beds = Names()
  read("bed,from,through,purify_hours,reason\n{rows}", none, Zone.new_utc(), edit beds)
}

test "closures are gathered by bed" {
  day = Moment.epoch() + 24h
  by_bed = read_rows("Cove,1970-01-02,1970-01-02,44,rain\ncove,1970-01-02 06:00,,,\n")
  expect by_bed.keys() == ["Cove"]
  expect by_bed["Cove"] == [
    Closure {
      line: 2,
      from: Boundary { moment: day, as_utc: day },
      reopens: Boundary { moment: day + 24h, as_utc: day + 24h },
      purify_hours: 44,
      description: "closed 1970-01-02 through 1970-01-02 for rain (closures line 2)",
    },
    Closure {
      line: 3,
      from: Boundary { moment: day + 6h, as_utc: day + 6h },
      reopens: none,
      purify_hours: none,
      description: "closed since 1970-01-02 06:00 (closures line 3)",
    },
  ]
}

test "a closure that can't be understood is refused" {
  row = each(
    ",2027-01-02,,44,",
    "Cove;Flats,2027-01-02,,44,",
    "Cove,,,44,",
    "Cove,2027-01-02,soon,44,",
    "Cove,2027-01-02,2027-01-01,44,",
    "Cove,2027-01-02,,0,",
    "Cove,2027-01-02,,-1,",
    "Cove,2027-01-02,,1.5,",
    "Cove,2027-01-02,,99999999999999999999,",
  )

  expect read_rows(row) fails sheet.Problem { line: 2, .. }
}
