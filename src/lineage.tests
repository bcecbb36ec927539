import server/scenarios { CommandResult, run_command }
import ./commands { with_example, write_closures, write_records }
import ./fixtures { findings_of }

test "one lot is traced back through its parents and its tank mates" with scenarios {
  with_example(() => {
    output = run_command("records closures --lot m2").stdout
    expect output.starts_with(
      "LOT  VERDICT  TANK  NOTE\nM2   barred   -\n\n0 cleared, 0 held, 1 barred\n"
    )

    // Each row gives its line in the records, and the lot that it's about.
    rows = output.lines()
      .filter(line => line.starts_with("  "))
      .map(line => line.words().list()[4..6].join(" "))
    expect rows
      == ["3 E1", "4 E2", "8 S1", "10 E2", "11 S1", "11 E2", "12 E2", "13 E3", "14 M1", "15 M2"]
  })
}

test "an ended lot is traced to the tank mate that barred its parent" with scenarios {
  printed = """
    LOT  VERDICT  TANK  NOTE
    C    -        -     ended

    0 cleared, 0 held, 0 barred

    C has ended.
      2026-11-03 06:00 UTC  line 2  S  barred   harvested from South Flats, closed since 2026-11-03 (closures line 2)
      2026-11-03 06:30 UTC  line 3  B  cleared  harvested from East Bar, open
      2026-11-03 08:00 UTC  line 5  S  barred   entered tank T1 for wet storage
      2026-11-03 09:00 UTC  line 6  B  barred   entered tank T1 for wet storage, and took on the restriction that S brought there
      2026-11-03 10:00 UTC  line 7  C  barred   split off from B
      2026-11-03 12:00 UTC  line 9  C  barred   left tank T1
      2026-11-03 12:00 UTC  line 9  C  barred   ended, with nothing left

    """

  with_example(() => {
    write_closures("South Flats,2026-11-03,,")
    write_records("""
      2026-11-03 06:00,harvest,S,South Flats,,,
      2026-11-03 06:30,harvest,B,East Bar,,,
      2026-11-03 07:00,ship,B,,,Pier 9,2 bags
      2026-11-03 08:00,enter,S,,T1,,
      2026-11-03 09:00,enter,B,,T1,,
      2026-11-03 10:00,split,C,B,,,
      2026-11-03 11:00,leave,B,,T1,,
      2026-11-03 12:00,end,C,,T1,,
      """)

    expect run_command("records closures --lot c") == CommandResult { stdout: printed }
  })
}

test "a lineage has its parent's past as it was at the split" {
  findings = findings_of([
    "01 00:00,start,,,T",
    "01 00:00,split,c,b,",
    "01 00:00,enter,a,,T",
    "01 01:00,enter,b,,T",
    "01 02:00,split,part,a,",
    "01 03:00,leave,part,,T",
    "01 04:00,enter,c,,T",
  ])

  expect of_lot(findings.history, "part").map(((lot, note)) => "{lot}: {note.text}")[1..] == [
    "a: entered tank T on clean water",
    "a: restricted lot b joined it in tank T, so the clock restarted",
    "part: split off from a",
    "part: left tank T after 2 h, of the 44 h needed",
  ]
}

test "a lineage has the shipments of the lots that were merged in, but not a parent's" {
  findings = findings_of([
    "01 01:00,ship,a,,,Inn",
    "01 02:00,split,part,a,",
    "01 03:00,ship,good,,,Pier",
    "01 04:00,merge,part,part;good,",
    "01 05:00,ship,part,,,Cafe",
  ])

  notes = of_lot(findings.history, "part").map(((lot, note)) => "{lot}: {note.text}")
  expect notes.filter(note => note.contains("shipped"))
    == ["good: shipped a part to Pier (cleared)", "part: shipped a part to Cafe (held)"]
}
