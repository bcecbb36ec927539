// Which notes a trace has.
import server/scenarios { CommandResult, run_command }
import ./commands { with_example, write_closures, write_records }

test "one lot is traced back through its parents and its tank mates" with scenarios {
  with_example(() => {
    output = run_command("records closures --lot m2").stdout
    expect output.starts_with(
      "LOT  VERDICT  TANK  NOTE\nM2   barred   -\n\n0 cleared, 0 held, 1 barred\n"
    )

    // Each row gives its line in the records, and the lot that it's about.
    rows = output.lines()
      .filter(line => line.starts_with("  "))
      .map(line => line.words().list()[4..6].join(" "))
    expect rows
      == ["3 E1", "4 E2", "8 S1", "10 E2", "11 S1", "11 E2", "12 E2", "13 E3", "14 M1", "15 M2"]
  })
}

test "an ended lot is traced to the tank mate that barred its parent" with scenarios {
  printed = """
    LOT  VERDICT  TANK  NOTE
    C    -        -     ended

    0 cleared, 0 held, 0 barred

    C has ended.
      2026-11-03 06:00 UTC  line 2  S  barred   harvested from South Flats, closed since 2026-11-03 (closures line 2)
      2026-11-03 06:30 UTC  line 3  B  cleared  harvested from East Bar, open
      2026-11-03 08:00 UTC  line 5  S  barred   entered tank T1 for wet storage
      2026-11-03 09:00 UTC  line 6  B  barred   entered tank T1 for wet storage, and took on the restriction that S brought there
      2026-11-03 10:00 UTC  line 7  C  barred   split off from B
      2026-11-03 12:00 UTC  line 9  C  barred   left tank T1
      2026-11-03 12:00 UTC  line 9  C  barred   ended, with nothing left

    """

  with_example(() => {
    write_closures("South Flats,2026-11-03,,")
    write_records("""
      2026-11-03 06:00,harvest,S,South Flats,,,
      2026-11-03 06:30,harvest,B,East Bar,,,
      2026-11-03 07:00,ship,B,,,Pier 9,2 bags
      2026-11-03 08:00,enter,S,,T1,,
      2026-11-03 09:00,enter,B,,T1,,
      2026-11-03 10:00,split,C,B,,,
      2026-11-03 11:00,leave,B,,T1,,
      2026-11-03 12:00,end,C,,T1,,
      """)

    expect run_command("records closures --lot c") == CommandResult { stdout: printed }
  })
}
