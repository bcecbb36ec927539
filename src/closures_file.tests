import random
import ./fixtures { closures_text }
import ./times { Boundary }

fn read_rows(rows: Str) -> ByBed {
  var beds = Names()
  read(closures_text(rows), none, Zone.new_utc(), edit beds)
}

test "closures are gathered by bed" {
  day = Moment.epoch() + 24h
  by_bed = read_rows("Cove,1970-01-02,1970-01-02,44,rain\ncove,1970-01-02 06:00,,,\n")
  expect by_bed.keys() == ["Cove"]
  expect by_bed["Cove"] == [
    Closure {
      line: 2,
      from: Boundary { moment: day, as_utc: day },
      reopens: Boundary { moment: day + 24h, as_utc: day + 24h },
      purify_hours: 44,
      description: "closed 1970-01-02 through 1970-01-02 for rain (closures line 2)",
    },
    Closure {
      line: 3,
      from: Boundary { moment: day + 6h, as_utc: day + 6h },
      reopens: none,
      purify_hours: none,
      description: "closed since 1970-01-02 06:00 (closures line 3)",
    },
  ]
}

test "a closure that can't be understood is refused" {
  row = each(
    ",2027-01-02,,44,",
    "Cove;Flats,2027-01-02,,44,",
    "Cove,,,44,",
    "Cove,2027-01-02,soon,44,",
    "Cove,2027-01-02,2027-01-01,44,",
    "Cove,2027-01-02,,0,",
    "Cove,2027-01-02,,-1,",
    "Cove,2027-01-02,,1.5,",
    "Cove,2027-01-02,,99999999999999999999,",
  )

  expect read_rows(row) fails sheet.Problem { line: 2, .. }
}

// Someone who means a whole day may have had it saved as that day's first minute.
test "a closure ends just when its writer meant, or is refused if that's in doubt" (seed: u32) {
  var rng = random.new(seed)
  for _ in 0..50 {
    minute = [0, 1, 60, 23 * 60 + 59, rng.below(24 * 60)][rng.below(5)]
    clock = "{(minute / 60).zero_pad(2)}:{(minute % 60).zero_pad(2)}"
    date = ["1970-01-06 ", "1970-01-06T", "1970-01-06t", "1970-W02-2 "][rng.below(4)]
    seconds = ["", ":00", ":00.000", ":{rng.below(60).zero_pad(2)}"][rng.below(4)]
    (offset, ahead) =
      [("", 0h), ("Z", 0h), ("+00:00", 0h), (" -05:00", -5h), ("+1400", 14h)][rng.below(5)]

    row = "Cove,1970-01-02,{date}{clock}{seconds}{offset},,"
    if minute == 0 {
      expect read_rows(row) fails sheet.Problem { line: 2, message }
        and message.ends_with("the last closed day alone, or with 23:59")
    } else {
      day = Moment.epoch() + 24h * 5 - ahead
      expect read_rows(row)["Cove"][0].reopens?.moment == day + 1m * (minute + 1)
    }
  }
}
