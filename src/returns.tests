// When a return is accepted, and what it brings back.
import server/scenarios { CommandResult, run_command }
import ./commands { rain_closure, refusal, with_example, write_closures, write_records }

test "a lot carries on after each return, and its history shows them" with scenarios {
  summary = "LOT  VERDICT  TANK  NOTE\nB    cleared  -\n\n1 cleared, 0 held, 0 barred\n"
  history = """
    B is cleared.
      2026-11-03 06:00 UTC  line 3  cleared  harvested from East Bar, open
      2026-11-03 10:00 UTC  line 4  cleared  shipped 3 bags to pier 9 (cleared)
      2026-11-04 09:00 UTC  line 2  cleared  pier 9 returned 1 bag
      2026-11-04 15:00 UTC  line 5  cleared  pier 9 returned a part

    """

  with_example(() => {
    write_closures("")
    write_records("""
      2026-11-04 09:00,return,B,,,pier 9,1 bag
      2026-11-03 06:00,harvest,B,East Bar,,,
      2026-11-03 10:00,ship,B,,,Pier 9,3 bags
      2026-11-04 15:00,return,B,,,Pier 9,
      """)

    expect run_command("records closures --brief") == CommandResult { stdout: summary }
    expect run_command("records closures") == CommandResult { stdout: "{summary}\n{history}" }
  })
}

test "a shipment that came back is still counted and recalled" with scenarios {
  listed = """
    CUSTOMER  SHIPPED               LOT  VERDICT  AMOUNT
    Pier 9    2026-11-03 10:00 UTC  S    barred   3 bags

    1 of 2 shipments to recall

    """
  usual = """
    LOT  VERDICT  TANK  NOTE
    S    barred   T1

    0 cleared, 0 held, 1 barred
    Shipments to recall: 1. List them with --recall.

    """

  with_example(() => {
    write_closures("South Flats,2026-11-03,,")
    write_records("""
      2026-11-03 06:00,harvest,S,South Flats,,,
      2026-11-03 06:30,harvest,B,East Bar,,,
      2026-11-03 10:00,ship,S,,,Pier 9,3 bags
      2026-11-03 11:00,ship,B,,,Anchor Inn,5 bags
      2026-11-04 09:00,return,S,,,Pier 9,3 bags
      2026-11-04 10:00,return,B,,,Anchor Inn,1 bag
      2026-11-04 11:00,end,S,,,,
      """)
    expect run_command("records closures --recall --brief") == CommandResult { stdout: listed }

    write_records("""
      2026-11-03 06:00,harvest,S,South Flats,,,
      2026-11-03 08:00,enter,S,,T1,,
      2026-11-03 10:00,ship,S,,T1,Pier 9,3 bags
      2026-11-04 09:00,return,S,,T1,Pier 9,3 bags
      """)
    expect run_command("records closures --brief") == CommandResult { stdout: usual }
  })
}

test "a return is a record of its tank" with scenarios {
  summary = """
    LOT  VERDICT  TANK  NOTE
    A    cleared  T1
    B    cleared  T1

    2 cleared, 0 held, 0 barred

    """

  with_example(() => {
    write_closures(rain_closure)
    write_records("""
      2026-11-03 06:00,harvest,A,North Cove,,,
      2026-11-03 06:30,harvest,B,East Bar,,,
      2026-11-03 07:00,ship,B,,,Anchor Inn,5 bags
      2026-11-03 08:00,start,,,T1,,
      2026-11-03 08:00,enter,A,,T1,,
      2026-11-03 08:00,enter,B,,T1,,
      2026-11-05 09:00,return,B,,T1,Anchor Inn,1 bag
      """)

    expect run_command("records closures --brief") == CommandResult { stdout: summary }
  })
}

// Part of A goes to Pier 9 while it's held. The rest is purified, and merged into B.
fn write_sales_after_merge(rows: Str) {
  write_closures(rain_closure)
  write_records("""
    2026-11-03 06:00,harvest,A,North Cove,,,
    2026-11-03 07:00,ship,A,,,Pier 9,3 bags
    2026-11-03 08:00,start,,,T1,,
    2026-11-03 08:00,enter,A,,T1,,
    2026-11-05 08:00,leave,A,,T1,,
    2026-11-05 08:30,harvest,B,East Bar,,,
    2026-11-05 09:00,merge,B,A;B,,,
    {rows}
    """)
}

test "held oysters that come back hold the lot that theirs was merged into" with scenarios {
  listed = """
    CUSTOMER    SHIPPED               LOT  VERDICT  AMOUNT
    Pier 9      2026-11-03 07:00 UTC  A    held     3 bags
    Anchor Inn  2026-11-05 11:00 UTC  B    held     5 bags

    2 of 3 shipments to recall

    """

  with_example(() => {
    write_sales_after_merge("""
      2026-11-05 09:30,ship,B,,,Pier 9,2 bags
      2026-11-05 10:00,return,B,,,Pier 9,1 bag
      2026-11-05 11:00,ship,B,,,Anchor Inn,5 bags
      """)
    expect run_command("records closures --recall --brief") == CommandResult { stdout: listed }

    traced = run_command("records closures --lot B").stdout
    expect traced.contains("B is held, because lot A was harvested from North Cove")
    expect traced.contains("A  held 44 h  harvested from North Cove")
    expect traced.contains("Pier 9 returned 1 bag, counted as held like the shipment on line 3")
  })
}

test "each customer's shipments follow a lot through several merges" with scenarios {
  listed = """
    CUSTOMER    SHIPPED               LOT  VERDICT  AMOUNT
    Pier 9      2026-11-03 07:00 UTC  A    held     3 bags
    Anchor Inn  2026-11-06 11:00 UTC  M    held     5 bags

    2 of 4 shipments to recall

    """

  with_example(() => {
    write_sales_after_merge("""
      2026-11-05 09:30,ship,B,,,Anchor Inn,2 bags
      2026-11-06 06:00,harvest,C,East Bar,,,
      2026-11-06 07:00,merge,M,B;C,,,
      2026-11-06 08:00,return,M,,,Anchor Inn,1 bag
      2026-11-06 09:00,ship,M,,,Anchor Inn,4 bags
      2026-11-06 10:00,return,M,,,Pier 9,1 bag
      2026-11-06 11:00,ship,M,,,Anchor Inn,5 bags
      """)
    expect run_command("records closures --recall --brief") == CommandResult { stdout: listed }
  })
}

test "a return that couldn't have happened is refused by its line" with scenarios {
  (shipped, returned) = ("03 10:00,ship,B,,,Pier 9,3 bags", "04 09:00,return,B,,,Pier 9,1 bag")
  (rows, message): (List<Text>, Text) = each(
    (
      [
        "03 07:00,split,C,B,,,",
        shipped,
        "03 11:00,ship,C,,,Anchor Inn,5 bags",
        returned,
        "04 10:00,return,C,,,Pier 9,1 bag",
      ],
      "7: Pier 9 had no earlier shipment from lot C",
    ),
    (["03 10:00,return,B,,,Pier 9,1 bag", shipped], "3: Pier 9 had no earlier shipment from lot B"),
    (
      [shipped, "03 12:00,return,B,,,Pier 9,1 bag", "03 13:00,end,B,,,,", returned],
      "6: lot B has already ended",
    ),
    (
      [
        shipped,
        "03 11:00,enter,B,,T1,,",
        "04 09:00,return,B,,T1,Pier 9,1 bag",
        "04 10:00,return,B,,,Pier 9,1 bag",
      ],
      "6: lot B is in tank T1, but the tank column is blank",
    ),
    ([shipped, "04 09:00,return,B,,T1,Pier 9,"], "4: lot B isn't in tank T1"),
    (
      [shipped, "03 11:00,split,C,B,,,", "03 12:00,merge,C,B;C,,,", returned],
      "6: lot B has already been merged into C",
    ),
    (
      [shipped, "03 11:00,split,C,B,,,", "03 12:00,return,C,,,Pier 9,", "03 12:00,merge,C,B;C,,,"],
      "5: Pier 9 had no earlier shipment from lot C",
    ),
    (
      [
        shipped,
        "03 11:00,split,C,B,,,",
        "03 12:00,merge,C,B;C,,,",
        "03 13:00,split,D,C,,,",
        "04 09:00,return,C,,,Pier 9,",
        "04 09:00,return,D,,,Pier 9,",
      ],
      "8: Pier 9 had no earlier shipment from lot D",
    ),
  )

  with_example(() => {
    write_closures("")
    later = rows.map(row => "2026-11-{row}\n").join("")
    write_records("2026-11-03 06:00,harvest,B,East Bar,,,\n{later}")
    expect run_command("records closures --brief") == refusal(1, "records:{message}")
  })
}

test "a full recall traces a shipment through a merge, and the return that held it" with scenarios {
  printed = """
    CUSTOMER    SHIPPED               LOT  VERDICT  AMOUNT
    Pier 9      2026-11-03 07:00 UTC  A    held     3 bags
    Anchor Inn  2026-11-05 11:00 UTC  M    held     -

    2 of 2 shipments to recall

    The shipment from A to Pier 9 at 2026-11-03 07:00 UTC was held, because lot A was harvested from North Cove, closed 2026-11-02 through 2026-11-06 (closures line 2).
      2026-11-03 06:00 UTC  line 2  A  held 44 h  harvested from North Cove, closed 2026-11-02 through 2026-11-06 (closures line 2)
      2026-11-03 07:00 UTC  line 3  A  held 44 h  shipped 3 bags to Pier 9 (held)

    The shipment from M to Anchor Inn at 2026-11-05 11:00 UTC was held, because lot A was harvested from North Cove, closed 2026-11-02 through 2026-11-06 (closures line 2).
      2026-11-03 06:00 UTC  line 2   A  held 44 h  harvested from North Cove, closed 2026-11-02 through 2026-11-06 (closures line 2)
      2026-11-03 08:00 UTC  line 5   A  held 44 h  entered tank T1 on clean water
      2026-11-05 08:00 UTC  line 6   A  cleared    purified by 48 h unbroken in tank T1, of the 44 h needed
      2026-11-05 08:00 UTC  line 6   A  cleared    left tank T1
      2026-11-05 08:30 UTC  line 7   B  cleared    harvested from East Bar, open
      2026-11-05 09:00 UTC  line 8   M  cleared    merged from A (cleared), B (cleared)
      2026-11-05 10:00 UTC  line 9   M  held 44 h  Pier 9 returned 1 bag, counted as held like the shipment on line 3
      2026-11-05 11:00 UTC  line 11  M  held 44 h  shipped a part to Anchor Inn (held)

    """

  with_example(() => {
    write_closures(rain_closure)
    write_records("""
      2026-11-03 06:00,harvest,A,North Cove,,,
      2026-11-03 07:00,ship,A,,,Pier 9,3 bags
      2026-11-03 08:00,start,,,T1,,
      2026-11-03 08:00,enter,A,,T1,,
      2026-11-05 08:00,leave,A,,T1,,
      2026-11-05 08:30,harvest,B,East Bar,,,
      2026-11-05 09:00,merge,M,A;B,,,
      2026-11-05 10:00,return,M,,,Pier 9,1 bag
      2026-11-05 10:30,return,M,,,Pier 9,2 bags
      2026-11-05 11:00,ship,M,,,Anchor Inn,
      """)

    expect run_command("records closures --recall") == CommandResult { stdout: printed }
  })
}

test "the histories show a held return to a running tank, by the latest shipment's line"
    with scenarios {
  printed = """
    LOT  VERDICT  TANK  NOTE
    A    held     T1    needs 44 h of purification, with 10 h on record so far
    B    held     T1    needs 44 h of purification, with 10 h on record so far

    0 cleared, 2 held, 0 barred
    Shipments to recall: 2. List them with --recall.

    A is held, because lot A was harvested from North Cove, closed 2026-11-02 through 2026-11-06 (closures line 2).
    It needs 44 h of purification, with 10 h on record so far.
      2026-11-03 06:00 UTC  line 3  held 44 h  harvested from North Cove, closed 2026-11-02 through 2026-11-06 (closures line 2)
      2026-11-03 07:00 UTC  line 5  held 44 h  shipped 3 bags to Pier 9 (held)
      2026-11-03 07:30 UTC  line 4  held 44 h  shipped 2 bags to Pier 9 (held)
      2026-11-03 08:00 UTC  line 7  held 44 h  entered tank T1 on clean water
      2026-11-05 08:00 UTC  line 9  cleared    purified by 48 h unbroken in tank T1, of the 44 h needed
      2026-11-05 10:00 UTC  line 2  held 44 h  Pier 9 returned 1 bag to tank T1, counted as held like the shipment on line 4, so the lot's hours count from now

    B is held, because lot A was harvested from North Cove, closed 2026-11-02 through 2026-11-06 (closures line 2).
    It needs 44 h of purification, with 10 h on record so far.
      2026-11-05 06:00 UTC  line 8  cleared    harvested from East Bar, open
      2026-11-05 08:00 UTC  line 9  cleared    entered tank T1 on clean water
      2026-11-05 10:00 UTC  line 2  held 44 h  a restricted return to lot A joined it in tank T1, and passed on its restriction, so the clock restarted

    """

  with_example(() => {
    write_closures(rain_closure)
    write_records("""
      2026-11-05 10:00,return,A,,T1,Pier 9,1 bag
      2026-11-03 06:00,harvest,A,North Cove,,,
      2026-11-03 07:30,ship,A,,,Pier 9,2 bags
      2026-11-03 07:00,ship,A,,,Pier 9,3 bags
      2026-11-03 08:00,start,,,T1,,
      2026-11-03 08:00,enter,A,,T1,,
      2026-11-05 06:00,harvest,B,East Bar,,,
      2026-11-05 08:00,enter,B,,T1,,
      2026-11-05 20:00,check,,,T1,,
      """)

    expect run_command("records closures") == CommandResult { stdout: printed }
  })
}

test "a cleared return to a running tank keeps its tank mate waiting" with scenarios {
  printed = """
    LOT  VERDICT  TANK  NOTE
    A    held     T1    needs to leave the lots that haven't had their 44 h
    B    held     T1    needs 44 h of purification, with 19 h 45 min on record so far

    0 cleared, 2 held, 0 barred

    """

  with_example(() => {
    write_closures(rain_closure)
    write_records("""
      2026-11-03 06:00,harvest,A,North Cove,,,
      2026-11-03 06:30,harvest,B,East Bar,,,
      2026-11-03 07:00,ship,B,,,Anchor Inn,5 bags
      2026-11-03 08:00,start,,,T1,,
      2026-11-03 08:00,enter,A,,T1,,
      2026-11-03 08:00,enter,B,,T1,,
      2026-11-04 08:15,return,B,,T1,Anchor Inn,1 bag
      2026-11-05 04:00,check,,,T1,,
      """)

    expect run_command("records closures --brief") == CommandResult { stdout: printed }
  })
}
