import random
import server/scenarios { CommandResult, run_command, write_file }
import ./commands {
  expect_report, rain_closure, refusal, with_example, write_closures, write_places, write_records,
}
import ./stories

test "a name is listed only as the kind that its rows give" {
  places = read("kind,name\nbed,Cove\ntank,T1\nbed,Pound\ntank,Pound\n")
  listed = ["Cove", "T1", "Pound", "T01"].map(name => Kind.all.filter(it => places.has(it, name)))
  expect listed == [[:bed], [:tank], [:bed, :tank], []]
}

test "capitals, spacing, apostrophes, repeats and other columns don't matter" {
  places = read("Name,note,KIND\ntom’s  cove,leased,BED\n,,\nt1,, Tank\nt1,,tank\n")
  expect places.has(:bed, "Tom's Cove") and places.has(:tank, "T1")
  expect not places.has(:bed, "Toms Cove")
}

test "a place that can't be understood is refused" {
  row = each("pond,T1", "beds,Cove", ",Cove", "bed,", "tank, ", "bed,Cove;Flats", "tank,T1;T2")
  expect read("kind,name\nbed,Bar\n{row}\n") fails sheet.Problem { line: 3, .. }
}

expect read("") fails sheet.Problem { line: 1, message: "the header needs the columns kind,name" }

test "a harvest or a closure of a bed that isn't listed gives no verdicts" with scenarios {
  command = "records closures --places places {each("--brief", "--lot A")}"
  with_example(() => {
    write_closures("North Cove,2026-11-02,2026-11-06,")
    write_records("2026-11-03 06:00,harvest,A,North Cove,\n2026-11-03 07:00,harvest,B,N. Cove,")
    expect run_command(command)
      == refusal(1, "records:3: the list of places has no bed named N. Cove")

    write_closures("East Bar,2026-10-01,2026-10-03,44\nNo. Cove,2026-11-02,2026-11-06,")
    write_records("2026-11-03 06:00,harvest,A,North Cove,\n2026-11-03 07:00,harvest,B,East Bar,")
    expect run_command(command)
      == refusal(1, "closures:3: the list of places has no bed named No. Cove")

    write_places("")
    expect run_command(command)
      == refusal(1, "records:2: the list of places has no bed named North Cove")
  })
}

test "a tank that isn't listed as one gives no verdicts, even on a lot elsewhere" with scenarios {
  with_example(() => {
    write_places("bed,North Cove\nbed,East Bar\ntank,T1\nbed,T01")
    write_closures("North Cove,2026-11-02,2026-11-06,")
    write_records("""
      2026-11-03 06:00-05:00,harvest,A,North Cove,
      2026-11-03 07:00-05:00,harvest,B,East Bar,
      2026-11-03 08:00-05:00,enter,A,,T1
      2026-11-03 09:00-05:00,enter,B,,T01
      """)

    expect run_command("records closures --brief --lot A --places places")
      == refusal(1, "records:5: the list of places has no tank named T01")
  })
}

test "the tank of a shipment, an end or a return has to be listed" with scenarios {
  cells = each("ship,A,,T01,Pier 9,", "end,A,,T01,,", "return,A,,T01,Pier 9,")
  with_example(() => {
    write_records("2026-11-03 06:00,{cells}")
    expect run_command("records closures --recall --places places")
      == refusal(1, "records:2: the list of places has no tank named T01")
  })
}

test "a list of places takes away the warnings about spelling, and nothing else" with scenarios {
  summary = """
    LOT  VERDICT  TANK   NOTE
    A    barred   TankA
    B    cleared  TankB

    1 cleared, 0 held, 1 barred

    """

  with_example(() => {
    write_places(
      "BED,north  cove\nbed,East Bar\nbed,East Bar\nbed,West Reef\nbed,Forth Cove\nTank,TANKA\ntank,tankb\ntank,T9"
    )
    write_closures("North Cove,2026-11-02,2026-11-06,\nWest Reef,2026-11-02,,44")
    for (bed, warning_count) in [("East Bar", 2), ("Forth Cove", 3)] {
      write_records("""
        2026-11-03 06:00-05:00,harvest,A,North Cove,
        2026-11-03 07:00-05:00,harvest,B,{bed},
        2026-11-03 08:00-05:00,enter,A,,TankA
        2026-11-03 09:00-05:00,enter,B,,TankB
        """)

      expect run_command("records closures --brief --places places")
        == CommandResult { stdout: summary }

      unlisted = run_command("records closures").stdout
      rest = unlisted.lines().filter(line => not line.contains(", so check "))
      expect rest.size == unlisted.lines().size - warning_count
      expect run_command("records closures --places places").stdout.lines() == rest
    }
  })
}

test "a mistake in the list of places is reported before any in the other files" with scenarios {
  with_example(() => {
    write_records("soon,harvest,A,Cove,")
    write_closures("Cove,soon,,")
    write_places("bed,Cove\npond,T1")
    expect run_command("records closures --places places")
      == refusal(1, "places:3: \"pond\" isn't a kind of place, which is bed or tank")
  })
}

const story_places = "bed,b0\nbed,b1\nbed,b2\ntank,t0\ntank,t1"

// Changes the bed or tank on one line of a story's file, to a place of the other kind or to a name
// that isn't listed at all. Returns the file and its mistake, or none if that line names no place.
fn misname(text: Str, edit rng: random.Rng) -> (Text, Text)? {
  var rows: List<List<Text>> = text.lines().map(line => line.split(',').map(cell => "{cell}"))
  at = rng.below(rows.size)
  column = try rows[at].find_where(cell => cell.starts_with("B") or cell.starts_with("T"))
  (kind, other) = if rows[at][column].starts_with("B") { ("bed", "T1") } else { ("tank", "B1") }
  name: Text = if rng.below(2) == 0 { other } else { "{rows[at][column]}0" }
  rows[at][column] = name
  mistake = "{at + 1}: the list of places has no {kind} named {name}"
  (rows.map(cells => cells.join(",")).join("\n"), mistake)
}

test "listed places get the model's verdicts, and any other is refused by its line" (seed: u32)
    with scenarios {
  var rng = random.new(seed)
  story = stories.random_story(edit rng)
  hour = rng.below(story.hours.size)
  model = story.models[hour]
  (records, closures) = stories.files(story.hours[..hour + 1], story.closures)
  files = [("records", records), ("closures", closures)]

  command = "records closures --places places"
  (changed, original) = files[rng.below(2)]
  misnamed = misname(original, edit rng)
  with_example(() => {
    write_places(story_places)
    for (file, text) in files { write_file(file, text) }
    expect_report(command, model, model.reported_lots())

    (text, mistake) = misnamed else return
    write_file(changed, text)
    expect run_command(command) == refusal(1, "{changed}:{mistake}")
  })
}

test "a shipment from a tank that isn't listed gives no recall" with scenarios {
  with_example(() => {
    write_places("bed,North Cove\ntank,T1")
    write_closures(rain_closure)
    write_records("""
      2026-11-03 06:00,harvest,A,North Cove,,,
      2026-11-03 08:00,enter,A,,T1,,
      2026-11-03 10:00,ship,A,,T01,Pier 9,3 bags
      """)

    expect run_command("records closures --recall --places places")
      == refusal(1, "records:4: the list of places has no tank named T01")
  })
}
